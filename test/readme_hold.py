#!/usr/bin/env python3
"""Places a hold by README.md's own command, however the holds file ends."""
import itertools
import os
import pathlib
import shutil
import subprocess
import sys

sys.dont_write_bytecode = True
import office

if shutil.which("flock") is None:
    with open(os.environ["SKIP_FILE"], "w") as skip:
        skip.write("it needs flock")
    sys.exit(0)

readme = (pathlib.Path(__file__).parent.parent / "README.md").read_text()
[command] = [line for line in readme.splitlines() if line.startswith("flock ")]
for extra_column, ending in itertools.product((",note", ""), ("", "\n", "\r\n")):
    office.build(1)
    pathlib.Path("records/holds.csv").write_text(f"hold,scope,value{extra_column}{ending}")
    subprocess.run(command.replace(",Bo", f",Ann{extra_column}"), shell=True, check=True)
    office.finish()
    office.check(1, kept=office.family_paths(0))

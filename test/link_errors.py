#!/usr/bin/env python3
"""Makes the disk fail as the real program follows a held document's link."""
import os
import pathlib
import subprocess
import sys

sys.dont_write_bytecode = True
import office

office.need_strace()


def build(due, links):
    """Makes a due file, and a held row l, which these links lead from."""
    office.build(0)
    os.makedirs(os.path.dirname(f"store/{due}"), exist_ok=True)
    pathlib.Path(f"store/{due}").write_text("evidence")
    for link, target in links.items():
        os.symlink(target, f"store/{link}")
    with open("records/catalog.csv", "a") as catalog:
        catalog.write(f"T,{due},mail,2001-01-01,Ann,\nL,l,mail,2001-01-01,Bo,\n")
    with open("records/holds.csv", "a") as holds:
        holds.write("H,custodian,Bo\n")


def run_under(*options):
    strace = ["strace", "-f", "-o", "/dev/null", *options]
    return subprocess.run(strace + office.RUN, capture_output=True).returncode


for due, target in (("t", "t"), ("case/t", "case")):
    for error in ("EIO", "ESTALE", "ETIMEDOUT", "ENOTCONN", "EACCES"):
        build(due, {"l": target})
        code = run_under("-P", "store/l", "-e", f"inject=readlinkat:error={error}")
        assert code == 2 and os.path.exists(f"store/{due}"), (due, error, code)

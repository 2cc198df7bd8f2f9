#!/usr/bin/env python3
"""Runs README.md's examples, each section's on a new store, and compares the output that it shows."""
import os
import pathlib
import re
import subprocess

readme = (pathlib.Path(__file__).parent.parent / "README.md").read_text()
os.mkdir("bin")
os.symlink(os.environ["PROGRAM"], "bin/dispose")
os.environ["PATH"] = os.path.abspath("bin") + os.pathsep + os.environ["PATH"]


def shell(script, folder):
    return subprocess.check_output(["sh", "-ec", script], cwd=folder, text=True)


sections = [text for text in readme.split("\n## ") if text.startswith("Destroying")]
examples = [re.findall(r"```(sh|console)\n(.*?)```", text, re.DOTALL) for text in sections]
_, make_store = examples[0].pop(0)
assert len(examples) == 3 and all(examples), examples

for number, blocks in enumerate(examples):
    folder = f"example-{number}"
    os.mkdir(folder)
    shell(make_store, folder)
    for kind, block in blocks:
        if kind == "sh":
            shell(block, folder)
        else:
            command, shown = block.removeprefix("$ ").split("\n", 1)
            assert shell(command, folder) == shown, command

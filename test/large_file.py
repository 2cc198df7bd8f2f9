#!/usr/bin/env python3
"""Checks the certificate's size and SHA-256 of a large file against Python's."""
import hashlib
import random
import subprocess
import sys

sys.dont_write_bytecode = True
import office

office.build(1)
path = office.family_paths(0)[1]
contents = random.Random(1).randbytes(50_000_001)
with open(f"store/{path}", "wb") as file:
    file.write(contents)

office.finish()
certificate = subprocess.check_output([office.PROGRAM, "certificate", "store"], text=True)
[line] = [line for line in certificate.splitlines() if line.startswith(f"  {path} ")]
assert f" bytes={len(contents)} sha256={hashlib.sha256(contents).hexdigest()} " in line, line

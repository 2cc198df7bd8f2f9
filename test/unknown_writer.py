#!/usr/bin/env python3
"""Writes a hold a second after its header, while Linux won't say that the file is being written."""
import os
import subprocess
import sys
import time

sys.dont_write_bytecode = True
import office

office.need_strace()

# The program asks by taking a lease, which is refused like this on another user's file.
refusing = ["strace", "-f", "-o", "/dev/null", "-e", "inject=fcntl:error=EACCES"]
refusing += ["-P", os.path.abspath("records/holds.csv")]

office.build(2)
with open("records/holds.csv", "w", buffering=1) as holds:
    holds.write("hold,scope,value\n")
    run = subprocess.Popen(refusing + office.RUN, stdout=subprocess.DEVNULL)
    time.sleep(1)
    holds.write("H1,document,D0-2\n")

assert run.wait() == 0
office.check(2, kept=office.family_paths(0))

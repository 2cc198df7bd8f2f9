#!/usr/bin/env python3
"""Kills the real program at each system call that changes the disk, and then adds a hold."""
import itertools
import os
import subprocess
import sys

sys.dont_write_bytecode = True
import office

office.need_strace()

missing = office.family_paths(1)[1]
sizes_seen = set()
for call in ("/^rename", "renameat2", "unlinkat", "fsync", "pwrite64"):
    for count in itertools.count(1):
        office.build(2)
        os.remove(f"store/{missing}")
        strace = ["strace", "-f", "-o", "/dev/null", "-e", f"inject={call}:signal=KILL:when={count}"]
        code = subprocess.run(strace + office.RUN, stdout=subprocess.DEVNULL).returncode
        if code == 0:
            assert count > 1, f"it never called {call}"
            break
        assert code == -9, code

        left = [path for path in office.family_paths(0) if path in office.survivors()]
        sizes_seen.add(len(left))
        office.hold(0)
        office.finish()
        office.check(2, kept=left, missing=[missing])

assert sizes_seen == {0, 1, 2, 3}, sizes_seen

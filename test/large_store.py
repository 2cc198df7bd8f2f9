#!/usr/bin/env python3
"""Runs many batches, with a hold that arrives under flock partway through, and then a kill."""
import fcntl
import os
import subprocess
import sys
import time

sys.dont_write_bytecode = True
import office

FAMILIES = 5000


def wait_for_batch(number, run):
    while not os.path.exists(f"store/.dispose/journal/{number:06}.json"):
        assert run.poll() is None, "the run ended early"
        time.sleep(0.001)


def next_families(count):
    """Returns the first families that survive. It looks aside last, since files are moving there."""
    left = {n for n in range(FAMILIES) if os.path.exists(f"store/{office.family_paths(n)[2]}")}
    for slot in os.scandir("store/.dispose/aside"):
        with open(slot) as file:
            left.add(int(os.path.basename(file.read())))
    return sorted(left)[:count]


office.build(FAMILIES)
run = subprocess.Popen(office.RUN, stdout=subprocess.DEVNULL)
try:
    wait_for_batch(2, run)
    folder = os.open("records", os.O_RDONLY)
    fcntl.flock(folder, fcntl.LOCK_EX)

    assert subprocess.run(office.RUN, capture_output=True).returncode == 2, "two runs at once"

    # While we have the lock, the run can move files aside but can't delete any.
    held = next_families(10)
    assert len(held) == 10
    for family in held:
        office.hold(family)
    os.close(folder)

    wait_for_batch(8, run)
finally:
    run.kill()
    run.wait()

office.finish()
office.check(FAMILIES, kept=[path for family in held for path in office.family_paths(family)])

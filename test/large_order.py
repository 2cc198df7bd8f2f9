#!/usr/bin/env python3
"""Signs a large proposal with Python's csv, and withdraws approvals partway through its run."""
import csv
import fcntl
import hashlib
import io
import os
import subprocess
import sys
import time

sys.dont_write_bytecode = True
import office

FAMILIES = 3000
UNSIGNED, EDITED, WITHDRAWN = 5, 6, FAMILIES - 1
RUN = office.RUN + ["--order", "q1.csv"]


def write_order(rows):
    """Writes it as a spreadsheet would, with a byte-order mark and CR LF."""
    with open("q1.csv", "w", encoding="utf-8-sig", newline="") as file:
        writer = csv.DictWriter(file, rows[0].keys())
        writer.writeheader()
        writer.writerows(rows)


office.build(FAMILIES)
proposal = subprocess.check_output([office.PROGRAM, "propose", "store", "records"], text=True)
rows = sorted(csv.DictReader(io.StringIO(proposal)), key=lambda row: row["sha256"])
assert len(rows) == 3 * FAMILIES
for row in rows:
    assert row["sha256"] == hashlib.sha256(row["path"].encode()).hexdigest(), row
    if row["family"] != f"D{UNSIGNED}-0":
        row["approver"] = f"Lee, {row['id']}"
    if row["id"] == f"D{EDITED}-1":
        row["sha256"] = hashlib.sha256(b"an earlier draft").hexdigest()
write_order(rows)

run = subprocess.Popen(RUN, stdout=subprocess.DEVNULL)
try:
    while not os.path.exists("store/.dispose/journal/000001.json"):
        assert run.poll() is None, "the run ended early"
        time.sleep(0.001)
    folder = os.open("records", os.O_RDONLY)
    fcntl.flock(folder, fcntl.LOCK_EX)
    write_order([row for row in rows if row["id"] != f"D{WITHDRAWN}-2"])
    os.close(folder)
    assert run.wait() == 1
finally:
    run.kill()
    run.wait()

os.remove("q1.csv")
assert subprocess.run(office.RUN, capture_output=True).returncode == 2
kept = [path for family in (UNSIGNED, EDITED, WITHDRAWN) for path in office.family_paths(family)]
office.check(FAMILIES, kept)
command = [office.PROGRAM, "certificate", "store", "--order", "q1.csv"]
lines = [line for line in subprocess.check_output(command, text=True).splitlines() if " id=" in line]
assert len(lines) == len(rows) - len(kept)
for line in lines:
    assert line.endswith(f' order=q1.csv approver="Lee, {line.split()[1].removeprefix("id=")}"'), line

#!/usr/bin/env python3
"""Disposes of one custodian's documents at a time, from a store of many batches."""
import csv
import io
import subprocess
import sys

sys.dont_write_bytecode = True
import office

FAMILIES = 4000

# The custodians of each family's three members, by the family's number modulo 4.
ANNS, BOS, MIXED, NOBODYS = range(4)
CUSTODIANS = [("Ann Lee", "Bo;ann  lee", "Ann Lee"), ("Bo",) * 3, ("Ann Lee", "Ann Lee", "Bo"), ("",) * 3]


def paths_of(*kinds):
    return [path for family in range(FAMILIES) if family % 4 in kinds for path in office.family_paths(family)]


def dispose(command, names, exit_code):
    arguments = [office.PROGRAM, command, "store", "records", "--custodian", names]
    outcome = subprocess.run(arguments, capture_output=True, text=True)
    assert outcome.returncode == exit_code, outcome.stderr
    return outcome.stdout


office.build(FAMILIES)
with open("records/catalog.csv") as file:
    rows = list(csv.DictReader(file))
for at, row in enumerate(rows):
    row["custodian"] = CUSTODIANS[at // 3 % 4][at % 3]
with open("records/catalog.csv", "w", newline="") as file:
    writer = csv.DictWriter(file, rows[0].keys())
    writer.writeheader()
    writer.writerows(rows)

proposal = csv.DictReader(io.StringIO(dispose("propose", "ANN LEE", exit_code=1)))
assert [row["path"] for row in proposal] == paths_of(ANNS)

assert dispose("run", "Ann Lee", exit_code=1).endswith(f" {FAMILIES // 4} needing attention.\n")
office.check(FAMILIES, kept=paths_of(BOS, MIXED, NOBODYS))

dispose("run", "Ann Lee;Bo", exit_code=0)
office.check(FAMILIES, kept=paths_of(NOBODYS))

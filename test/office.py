"""Builds a store and its records in the working folder, for the scripts that run $PROGRAM."""
import hashlib
import os
import shutil
import subprocess
import sys

PROGRAM = os.environ["PROGRAM"]
RUN = [PROGRAM, "run", "store", "records"]


def need_strace():
    if subprocess.run("strace -o /dev/null true", shell=True, capture_output=True).returncode != 0:
        with open(os.environ["SKIP_FILE"], "w") as skip:
            skip.write("it needs strace")
        sys.exit(0)


def family_paths(family):
    return [f"{kind}/{family % 100}/{family}" for kind in ("mail", "files", "images")]


def build(families):
    """Makes expired families of three files, each of which holds its own path."""
    for folder in ("store", "records"):
        shutil.rmtree(folder, ignore_errors=True)
        os.mkdir(folder)
    with open("records/catalog.csv", "w") as catalog:
        catalog.write("id,path,class,date,custodian,parent\n")
        for family in range(families):
            for member, path in enumerate(family_paths(family)):
                parent = f"D{family}-0" if member else ""
                catalog.write(f"D{family}-{member},{path},mail,2001-01-01,Ann,{parent}\n")
                os.makedirs(os.path.dirname(f"store/{path}"), exist_ok=True)
                with open(f"store/{path}", "w") as file:
                    file.write(path)
    with open("records/retention.csv", "w") as schedule:
        schedule.write("class,keep\nmail,7 years\n")
    with open("records/holds.csv", "w") as holds:
        holds.write("hold,scope,value\n")


def hold(family):
    with open("records/holds.csv", "a") as holds:
        holds.write(f"H1,document,D{family}-2\n")


def survivors():
    """Maps each surviving file's first path to where it is now, even if that's aside."""
    found = {}
    for folder, _, names in os.walk("store"):
        if folder != "store/.dispose/journal":
            for name in names:
                with open(f"{folder}/{name}") as file:
                    found[file.read()] = os.path.relpath(file.name, "store")
    return found


def finish():
    subprocess.run(RUN, check=True, stdout=subprocess.DEVNULL)


def check(families, kept, missing=()):
    """Just `kept` is left, where it was, and the certificate accounts for all the rest, once."""
    assert survivors() == {path: path for path in kept}
    text = subprocess.check_output([PROGRAM, "certificate", "store"], text=True)
    destroyed_lines, missing_lines = (
        [line.split() for line in part.splitlines() if line.startswith("  ")]
        for part in text.split("\nAlready missing")
    )
    everything = {path for family in range(families) for path in family_paths(family)}
    assert sorted(line[0] for line in destroyed_lines) == sorted(everything - {*kept, *missing})
    assert sorted(line[0] for line in missing_lines) == sorted(missing)
    for line in destroyed_lines:
        assert f"sha256={hashlib.sha256(line[0].encode()).hexdigest()}" in line

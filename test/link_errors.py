#!/usr/bin/env python3
"""Makes the disk fail as the real program follows a held document's link, or its path into a file."""
import os
import pathlib
import shutil
import subprocess
import sys

sys.dont_write_bytecode = True
import office

office.need_strace()

# The store is given as this link in one layout.
SHORTCUT = "elsewhere/deep/shortcut"


def build(due, links, held="l"):
    """Makes a due file, and a held row that these links lead from."""
    office.build(0)
    shutil.rmtree("elsewhere", ignore_errors=True)
    os.makedirs("elsewhere/deep")
    os.symlink("../../store", SHORTCUT)
    os.makedirs("store/case/old")
    pathlib.Path(f"store/{due}").write_text("evidence")
    for link, target in links.items():
        os.symlink(target, f"store/{link}")
    with open("records/catalog.csv", "a") as catalog:
        catalog.write(f"T,{due},mail,2001-01-01,Ann,\nL,{held},mail,2001-01-01,Bo,\n")
    with open("records/holds.csv", "a") as holds:
        holds.write("H,custodian,Bo\n")


def run_under(*options, store="store"):
    command = ["strace", "-f", "-o", "trace", *options, office.PROGRAM, "run", store, "records"]
    return subprocess.run(command, capture_output=True).returncode


for due, target in (("t", "t"), ("case/t", "case")):
    for error in ("EIO", "ESTALE", "ETIMEDOUT", "ENOTCONN", "EACCES"):
        build(due, {"l": target})
        code = run_under("-P", "store/l", "-e", f"inject=readlinkat:error={error}")
        assert code == 2 and os.path.exists(f"store/{due}"), (due, error, code)


def fail_each_call(due, links, held="l", store="store"):
    """Whichever call fails, once or from then on, the held contents stay."""
    build(due, links, held)
    assert run_under(store=store) == 1
    calls = pathlib.Path("trace").read_text()
    for call in ("readlinkat", "openat2", "newfstatat", "fstat"):
        for count in range(1, calls.count(f" {call}(") + 1):
            for when in (f"{count}", f"{count}+"):
                code = run_under("-e", f"inject={call}:error=EIO:when={when}", store=store)
                assert code != 0 and os.path.exists(f"store/{due}"), (links, call, when, code)


fail_each_call("t", {"l": "m", "m": os.path.abspath("store/t")})
fail_each_call("case/t", {"l": "../store/case"})
fail_each_call("case/t", {"l": "case"}, held="l/t")
fail_each_call("case/t", {"l": "m/../t", "m": "case/old"})
fail_each_call("case/t", {"l": "case/t/old/c.pdf"})
fail_each_call("case/t", {}, held="case/t/old/c.pdf")
fail_each_call("t", {"l": ".."}, store=SHORTCUT)

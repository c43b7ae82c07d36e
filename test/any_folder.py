#!/usr/bin/env python3
"""Tests that a prune or a removal gives the same answer from any folder."""
import glob
import os
import re
import subprocess

from helpers import publish_versions, reset_store, run, space_of, succeed, write

TOP = os.getcwd()
STORE = f"{TOP}/store"


def answer(command, store, enter):
    """Returns what a command says about a new copy of the store, and what it leaves there."""
    reset_store()
    enter()
    result = run(*[store if word == "STORE" else word for word in command.split()])
    os.chdir(TOP)
    said = result.returncode, result.stdout, result.stderr
    return said, sorted(subprocess.check_output(["find", "store"], text=True).splitlines())


def enter_deleted(parent):
    os.mkdir(f"{parent}/deleted")
    os.chdir(f"{parent}/deleted")
    os.rmdir(f"{parent}/deleted")


def enter_deep(parent):
    """Its path is too long for Linux to give."""
    os.chdir(parent)
    for _ in range(20):
        os.mkdir("d" * 250)
        os.chdir("d" * 250)


def check_from(folder, arguments, expected):
    """Compares the output, leaving out the times in names and the bytes."""
    result = run(*arguments, cwd=folder)
    assert (result.returncode, result.stderr) == (0, ""), result
    lines = re.sub(r"-\d+T\d+Z|,? (freeing )?\d+ bytes.*", "", result.stdout).splitlines()
    assert lines == expected, result


def test_the_version_that_it_is_run_from_can_go():
    publish_versions(STORE, 3)
    first, second, third = sorted(glob.glob(f"{STORE}/versions/*"))
    prune = ["prune", STORE, "--max-size", str(space_of([second, third]))]
    reasons = ["000001: over the size limit", "000002: within the limits", "000003: current"]
    for options, (removed, kept, freed) in [
        (["--dry-run"], ["would remove", "would keep", "would free"]),
        ([], ["removed", "kept", "freed"]),
    ]:
        lines = [f"{removed} {reasons[0]}", f"{kept} {reasons[1]}", f"{kept} {reasons[2]}", freed]
        check_from(f"{first}/maps", prune + options, lines)

    # Someone looks around in a bad version, rolls back, and removes it.
    check_from(third, ["rollback", STORE, "2"], ["published 000004"])
    check_from(third, ["remove", STORE, "3"], ["removed 000003: by request"])
    check_from(TOP, ["list", STORE], ["000002", "000004 current"])
    assert os.listdir(f"{STORE}/.pinprune") == []

    # The store's name needn't be UTF-8.
    odd = os.fsdecode(b"caf\xe9")
    os.rename(STORE, odd)
    inside = second.replace(STORE, odd)
    check_from(inside, ["remove", f"../../../{odd}", "2"], ["removed 000002: by request"])


os.makedirs("source/maps/north")
write("source/maps/south", "hills\n")
test_the_version_that_it_is_run_from_can_go()

# Now each command is run from every folder, and compared with a run from outside the store.
# Version 1 was left by an interrupted removal, 3 is held, and 5 is current.
publish_versions("original", 5)
succeed("hold", "original", "3", "audit")
names = sorted(os.listdir("original/versions"))
os.rename(f"original/versions/{names[0]}", f"original/.pinprune/{names[0]}")
os.symlink("store", "link")

fits_three = space_of(glob.glob("original/versions/00000[345]-*"))
prunes = ["prune STORE", f"prune --max-size {fits_three} STORE", "prune STORE --max-size 0"]
commands = prunes + [f"{prune} --dry-run" for prune in prunes]
commands += [f"remove STORE {version}" for version in ["2", "4", "audit", "current"]]
folders = [folder.replace("original", STORE, 1) for folder, _, _ in os.walk("original")]

for command in commands:
    expected = answer(command, STORE, lambda: None)
    for folder in ["/", *folders]:
        for store in [f"{TOP}/link", os.path.relpath(STORE, folder)]:
            found = answer(command, store, lambda: os.chdir(folder))
            assert found == expected, (command, folder, store, found[0], expected[0])

    for parent in [TOP, f"{STORE}/versions/{names[1]}"]:
        found = answer(command, STORE, lambda: enter_deleted(parent))
        assert found == expected, (command, parent, found[0], expected[0])

    # From there, the runtime adds a line of its own on standard error.
    deep = lambda: enter_deep(f"{STORE}/versions/{names[1]}")
    (code, output, errors), left = answer(command, STORE, deep)
    errors = "".join(line for line in errors.splitlines(True) if "folder has no path" not in line)
    expected = answer(command, STORE, lambda: (deep(), os.chdir(TOP)))
    assert ((code, output, errors), left) == expected, (command, output, errors, expected[0])

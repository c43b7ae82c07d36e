#!/usr/bin/env python3
"""Tests that a prune or a removal gives the same answer from any folder."""
import glob
import os
import subprocess

from helpers import publish_versions, reset_store, run, space_of, succeed

TOP = os.getcwd()
STORE = f"{TOP}/store"


def answer(command, store, enter):
    """Returns what a command says about a new copy of the store, and what it leaves there."""
    reset_store()
    enter()
    result = run(*[store if word == "STORE" else word for word in command.split()])
    os.chdir(TOP)
    said = result.returncode, result.stdout, result.stderr
    return said, sorted(subprocess.check_output(["find", "store"], text=True).splitlines())


def enter_deleted(parent):
    os.mkdir(f"{parent}/deleted")
    os.chdir(f"{parent}/deleted")
    os.rmdir(f"{parent}/deleted")


def enter_deep(parent):
    """Its path is too long for Linux to give."""
    os.chdir(parent)
    for _ in range(20):
        os.mkdir("d" * 250)
        os.chdir("d" * 250)


# Version 1 was left by an interrupted removal, 3 is held, and 5 is current.
os.makedirs("source/maps/north")
publish_versions("original", 5)
succeed("hold", "original", "3", "audit")
names = sorted(os.listdir("original/versions"))
os.rename(f"original/versions/{names[0]}", f"original/.pinprune/{names[0]}")
os.symlink("store", "link")

fits_three = space_of(glob.glob("original/versions/00000[345]-*"))
prunes = ["prune STORE", f"prune --max-size {fits_three} STORE", "prune STORE --max-size 0"]
commands = prunes + [f"{prune} --dry-run" for prune in prunes]
commands += [f"remove STORE {version}" for version in ["2", "4", "audit", "current"]]
folders = [folder.replace("original", STORE, 1) for folder, _, _ in os.walk("original")]

for command in commands:
    expected = answer(command, STORE, lambda: None)
    for folder in ["/", *folders]:
        for store in [f"{TOP}/link", os.path.relpath(STORE, folder)]:
            found = answer(command, store, lambda: os.chdir(folder))
            assert found == expected, (command, folder, store, found[0], expected[0])

    for parent in [TOP, f"{STORE}/versions/{names[1]}"]:
        found = answer(command, STORE, lambda: enter_deleted(parent))
        assert found == expected, (command, parent, found[0], expected[0])

    # From there, the runtime adds a line of its own on standard error.
    deep = lambda: enter_deep(f"{STORE}/versions/{names[1]}")
    (code, output, errors), left = answer(command, STORE, deep)
    errors = "".join(line for line in errors.splitlines(True) if "folder has no path" not in line)
    expected = answer(command, STORE, lambda: (deep(), os.chdir(TOP)))
    assert ((code, output, errors), left) == expected, (command, output, errors, expected[0])

#!/usr/bin/env python3
"""Tests that only a real prune's removals wait for their reader while the store is locked."""
import fcntl
import os
import subprocess
import time

from helpers import PROGRAM, publish_versions, reset_store, succeed


def start(command, damage, output):
    reset_store()
    subprocess.run(damage, shell=True, check=True)
    return subprocess.Popen([PROGRAM, *command.split()], stdout=output, stderr=output)


def start_unread(command, damage):
    """Both of its streams go to a full pipe. Returns that too, once the command is stuck."""
    reading, writing = os.pipe()
    os.write(writing, bytes(fcntl.fcntl(writing, fcntl.F_GETPIPE_SZ)))
    process = start(command, damage, writing)
    os.close(writing)
    for _ in range(200):
        with open(f"/proc/{process.pid}/wchan") as file:
            if file.read().endswith(("pipe_write", "do_sys_poll")):
                break
        time.sleep(0.005)
    return process, open(reading, "rb")


def check_others_go_on(command, damage):
    process, pipe = start_unread(command, damage)
    with pipe:
        succeed("hold", "store", "audit", "audit", timeout=20)
        for name in os.listdir("store/versions"):
            succeed("read", "--version", name, "store", "true", timeout=20)
        output = pipe.read().lstrip(b"\0")
    assert output, (command, damage)
    process.wait()
    return [line.split()[0] for line in output.decode().splitlines()]


def test_a_report_that_outgrows_a_pipe():
    publish_versions("long", 1)
    for number in range(2, 1501):
        os.mkdir(f"long/versions/{number:06}-20200101T000000Z")
    succeed("publish", "long", "source")

    def start_prune(*options):
        command = [PROGRAM, "prune", "long", *options]
        return subprocess.Popen(command, stdout=subprocess.PIPE, text=True)

    # A script asks what a prune would take, and holds a version that it wants to save.
    with start_prune("--max-age", "0s", "--dry-run") as prune:
        line = next(line for line in prune.stdout if line.startswith("would remove 000002-"))
        name = line.split()[2].rstrip(":")
        assert succeed("hold", "long", name, "early", timeout=20) == f"held {name} as early\n"

    with start_prune() as prune:
        prune.stdout.readline()
        succeed("publish", "long", "source", timeout=20)
        assert sum(line.startswith("kept") for line in prune.stdout) == 1500


test_a_report_that_outgrows_a_pipe()

# Now each command's output is left unread from its first byte.
publish_versions("original", 5)
succeed("hold", "original", "2", "audit")
succeed("hold", "original", "2", "spare")

NONE = "true"
LEFTOVER = "mkdir store/.pinprune/draft"
BAD_HISTORY = "echo > store/history.json"

for damage in [NONE, BAD_HISTORY]:
    for command in ["publish store source", "list store", "release store spare", "release store no"]:
        check_others_go_on(command, damage)
    for version in ["1", "2", "current", "9"]:
        for command in ["remove store {}", "rollback store {}", "hold store {} spare"]:
            check_others_go_on(command.format(version), damage)

for damage in [NONE, LEFTOVER, BAD_HISTORY]:
    for limits in ["", "--max-age 1d", "--max-size 0"]:
        check_others_go_on(f"prune store --dry-run {limits}", damage)

# Its errors keep their place among its other lines.
kept = ["kept", "kept", "held", "held", "kept", "kept", "kept", "freed"]
for limits in ["", "--max-age 1d"]:
    assert check_others_go_on(f"prune store {limits}", NONE) == kept
    assert check_others_go_on(f"prune store {limits}", BAD_HISTORY) == ["pinprune:", *kept]

# A real prune still prints each removal as it happens, so it gets no further while that's unread.
process, pipe = start_unread("prune store --max-size 0", NONE)
with pipe:
    assert len(os.listdir("store/versions")) >= 4
    assert pipe.read().count(b"removed ") == 3 and process.wait() == 3

#!/usr/bin/env python3
"""Runs real publishers, pruners and readers against one store, and kills some of the writers."""
import os
import random
import subprocess
import time
from concurrent.futures import ThreadPoolExecutor

PROGRAM = os.environ["PROGRAM"]
FILE_COUNT = 20
READ_TWICE = 'cat "$PINPRUNE_DATA"/*/*; sleep "$1"; cat "$PINPRUNE_DATA"/*/*'


def write_source(folder, edition):
    """Half of the files never change, so every version shares them."""
    for kind, text in [("changing", edition), ("constant", "same")]:
        os.makedirs(f"{folder}/{kind}", exist_ok=True)
        for number in range(FILE_COUNT):
            with open(f"{folder}/{kind}/{number}", "w") as file:
                print(text, file=file)


def run_writer(*arguments, may_kill=True):
    process = subprocess.Popen([PROGRAM, *arguments], stdout=subprocess.DEVNULL)
    if may_kill and random.random() < 0.3:
        time.sleep(random.uniform(0, 0.02))
        process.kill()
        assert process.wait() in (0, -9), arguments
    else:
        assert process.wait() == 0, arguments


def publish(source):
    write_source(source, time.monotonic_ns())
    run_writer("publish", "store", source)


def prune():
    run_writer("prune", "store", "--max-age", "0s")


def read(seconds):
    command = [PROGRAM, "read", "store", "sh", "-ec", READ_TWICE, "sh", seconds]
    lines = subprocess.check_output(command, text=True).splitlines()
    assert lines == ([lines[0]] * FILE_COUNT + ["same"] * FILE_COUNT) * 2, lines


def repeat(job):
    rounds = 0
    while time.monotonic() < deadline or rounds < 5:
        job()
        rounds += 1
    return rounds


write_source("first", "first")
run_writer("publish", "store", "first", may_kill=False)

jobs = [lambda: publish("a"), lambda: publish("b"), prune, prune]
jobs += [lambda: read("0"), lambda: read("0"), lambda: read("0.1"), lambda: read("0.5")]
deadline = time.monotonic() + 8
with ThreadPoolExecutor(len(jobs)) as pool:
    print("rounds of each job:", list(pool.map(repeat, jobs)))

run_writer("prune", "store", "--max-age", "0s", may_kill=False)
assert os.listdir("store/versions") == [os.path.basename(os.readlink("store/current"))]
assert os.listdir("store/.pinprune") == []
read("0")

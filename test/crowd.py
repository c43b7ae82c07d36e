#!/usr/bin/env python3
"""Runs every command at once against one store, and kills some of the writers."""
import os
import random
import subprocess
import time
from concurrent.futures import ThreadPoolExecutor

from helpers import PROGRAM, run, succeed, write

FILE_COUNT = 20
READ_TWICE = 'cat "$PINPRUNE_DATA"/*/*; sleep "$1"; cat "$PINPRUNE_DATA"/*/*'
SHOW_ONE = 'cat "$PINPRUNE_DATA"/changing/0'


def write_source(folder, edition):
    """Half of the files never change, so every version shares them."""
    for kind, text in [("changing", edition), ("constant", "same")]:
        os.makedirs(f"{folder}/{kind}", exist_ok=True)
        for number in range(FILE_COUNT):
            write(f"{folder}/{kind}/{number}", f"{text}\n")


def run_or_kill(*arguments):
    if random.random() >= 0.3:
        succeed(*arguments)
        return

    process = subprocess.Popen([PROGRAM, *arguments], stdout=subprocess.DEVNULL)
    time.sleep(random.uniform(0, 0.02))
    process.kill()
    assert process.wait() in (0, -9), arguments


def publish(source):
    write_source(source, time.monotonic_ns())
    run_or_kill("publish", "store", source)


def prune():
    run_or_kill("prune", "store", "--max-age", "0s")


def read(seconds):
    lines = succeed("read", "store", "sh", "-ec", READ_TWICE, "sh", seconds).splitlines()
    assert lines == ([lines[0]] * FILE_COUNT + ["same"] * FILE_COUNT) * 2, lines


def hold_and_go_back():
    """A held version stays as it was, by any name, while the others come and go."""
    name = succeed("hold", "store", "current", "audit").split()[1]
    show = ["store", "sh", "-ec", READ_TWICE, "sh", "0"]
    contents = succeed("read", "--version", "audit", *show)
    run_or_kill("rollback", "store", "audit")
    assert succeed("read", "--version", name, *show) == contents
    listing = succeed("list", "store")
    assert listing.count(" current") == 1 and listing.count(" audit") == 1, listing
    succeed("release", "store", "audit")


def remove_any():
    """A prune may get there first, and a version that's in use is refused."""
    name = random.choice(succeed("list", "store").splitlines()).split()[0]
    result = run("remove", "store", name)
    if result.returncode == 0:
        assert result.stdout.startswith(f"removed {name}: by request"), result
    else:
        assert result.returncode == 1, result
        assert "no such version" in result.stderr or "can't remove" in result.stderr, result


def read_at_first():
    """The first version is held, and no other has its second."""
    assert succeed("read", "--at", first_time, "store", "sh", "-c", SHOW_ONE) == "first\n"


def repeat(job):
    rounds = 0
    while time.monotonic() < deadline or rounds < 5:
        job()
        rounds += 1
    return rounds


write_source("first", "first")
succeed("publish", "store", "first")
succeed("hold", "store", "1", "first")
first_time = time.strftime("%Y-%m-%dT%H:%M:%SZ", time.gmtime(time.time()))
time.sleep(1.1)

jobs = [lambda: publish("a"), lambda: publish("b"), prune, prune, hold_and_go_back, read_at_first]
jobs += [lambda: read("0"), lambda: read("0"), lambda: read("0.1"), lambda: read("0.5")]
jobs += [remove_any]
deadline = time.monotonic() + 8
with ThreadPoolExecutor(len(jobs)) as pool:
    print("rounds of each job:", list(pool.map(repeat, jobs)))

succeed("release", "store", "first")
succeed("prune", "store", "--max-age", "0s")
assert os.listdir("store/versions") == [os.path.basename(os.readlink("store/current"))]
assert os.listdir("store/.pinprune") == []
read("0")

#!/usr/bin/env python3
"""Tests that a version is pinned just as long as its command runs, however `read` is killed."""
import collections
import fcntl
import itertools
import os
import re
import select
import shutil
import subprocess
import sys
import time
from signal import SIGKILL, SIGTERM

from helpers import PROGRAM, adopt_orphans, publish_versions, skip

# Sheds what its arguments name, says so, and runs until its input ends.
COMMAND = """
import ctypes, os, signal, sys, threading
libc = ctypes.CDLL(None)
signal.signal(signal.SIGTERM, signal.SIG_IGN)
if "death-signal" in sys.argv: libc.prctl(1, 0)  # PR_SET_PDEATHSIG
if "descriptors" in sys.argv: os.closerange(3, 1024)
if "session" in sys.argv: os.setsid()
if "visibility" in sys.argv: libc.prctl(4, 0)  # PR_SET_DUMPABLE, as a change of user does
threading.Thread(target=lambda: (os.read(0, 1), os._exit(0))).start()
print("ready", flush=True)
if "main-thread" in sys.argv: libc.pthread_exit(0)
"""
TIES = ["death-signal", "descriptors", "session", "visibility", "main-thread"]


def is_pinned():
    folder = os.open("store/current", os.O_RDONLY)
    try:
        fcntl.flock(folder, fcntl.LOCK_EX | fcntl.LOCK_NB)
        return False
    except BlockingIOError:
        return True
    finally:
        os.close(folder)


def start(shed, tracer=()):
    command = [*tracer, PROGRAM, "read", "store", sys.executable, "-ISc", COMMAND, *shed]
    pipe = subprocess.PIPE
    return subprocess.Popen(command, stdin=pipe, stdout=pipe, start_new_session=True)


def has_ended(output, seconds):
    while select.select([output], [], [], seconds)[0]:
        if not os.read(output.fileno(), 100):
            return True
    return False


def check_pin(reader, case):
    """Call this once `read` has died. Only the command can still have its output open."""
    time.sleep(0.1)
    assert is_pinned() or has_ended(reader.stdout, 5), f"it runs with no pin: {case}"

    reader.stdin.close()
    assert has_ended(reader.stdout, 60), case
    reader.stdout.close()
    deadline = time.monotonic() + 60
    while is_pinned():
        assert time.monotonic() < deadline, f"the pin outlasts the command: {case}"
        time.sleep(0.01)


def time_out(pid):
    """Does as `timeout --kill-after` does."""
    os.killpg(pid, SIGTERM)
    os.killpg(pid, SIGKILL)


# Orphans come here and stay as zombies, as they do in a container that has no init.
adopt_orphans()
publish_versions("store", 1)

for count in range(len(TIES) + 1):
    for shed in itertools.combinations(TIES, count):
        for kill in [lambda pid: os.kill(pid, SIGKILL), time_out]:
            reader = start(shed)
            assert reader.stdout.readline()
            kill(reader.pid)
            reader.wait()
            check_pin(reader, shed)

if not shutil.which("strace"):
    skip("it takes strace to stop a reader at each of its calls")

# Now `read` is stopped at each call from its first child's start, and killed once the command has
# had time to get away.
with start(TIES, ["strace", "-o", "calls"]) as reader:
    assert reader.stdout.readline()
with open("calls") as file:
    calls = re.findall(r"^(\w+)\(", file.read(), re.MULTILINE)

counts = collections.Counter(calls[: calls.index("vfork")])
for call in calls[calls.index("vfork") :]:
    counts[call] += 1
    stall = f"inject={call}:delay_enter=60s:when={counts[call]}"
    reader = start(TIES, ["strace", "-D", "-o", "/dev/null", "-e", stall])
    select.select([reader.stdout], [], [], 0.3)
    with open(f"/proc/{reader.pid}/status") as file:
        tracer = int(re.search(r"TracerPid:\s*(\d+)", file.read())[1])
    reader.kill()
    if tracer:
        os.kill(tracer, SIGKILL)
    reader.wait()
    check_pin(reader, stall)

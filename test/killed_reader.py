#!/usr/bin/env python3
"""Tests that a version is pinned just as long as its command runs, however `read` is killed."""
import collections
import fcntl
import itertools
import os
import re
import select
import shutil
import subprocess
import sys
import time
from signal import SIGKILL, SIGTERM

from helpers import PROGRAM, adopt_orphans, publish_versions, run, skip, succeed, wait_until

# Sheds what its arguments name, says so, and runs until its input ends.
COMMAND = """
import ctypes, os, signal, sys, threading
libc = ctypes.CDLL(None)
signal.signal(signal.SIGTERM, signal.SIG_IGN)
if "death-signal" in sys.argv: libc.prctl(1, 0)  # PR_SET_PDEATHSIG
if "descriptors" in sys.argv: os.closerange(3, 1024)
if "session" in sys.argv: os.setsid()
if "visibility" in sys.argv: libc.prctl(4, 0)  # PR_SET_DUMPABLE, as a change of user does
threading.Thread(target=lambda: (os.read(0, 1), os._exit(0))).start()
print("ready", flush=True)
if "main-thread" in sys.argv: libc.pthread_exit(0)
"""
TIES = ["death-signal", "descriptors", "session", "visibility", "main-thread"]


def is_pinned(version="store/current"):
    folder = os.open(version, os.O_RDONLY)
    try:
        fcntl.flock(folder, fcntl.LOCK_EX | fcntl.LOCK_NB)
        return False
    except BlockingIOError:
        return True
    finally:
        os.close(folder)


def start_reader(*command, under=()):
    reader = [*under, PROGRAM, "read", "store", *command]
    pipe = subprocess.PIPE
    return subprocess.Popen(reader, stdin=pipe, stdout=pipe, start_new_session=True)


def start(shed, tracer=()):
    return start_reader(sys.executable, "-ISc", COMMAND, *shed, under=tracer)


def has_ended(output, seconds):
    while select.select([output], [], [], seconds)[0]:
        if not os.read(output.fileno(), 100):
            return True
    return False


def check_pin(reader, case):
    """Call this once `read` has died. Only the command can still have its output open."""
    time.sleep(0.1)
    assert is_pinned() or has_ended(reader.stdout, 5), f"it runs with no pin: {case}"

    reader.stdin.close()
    assert has_ended(reader.stdout, 60), case
    reader.stdout.close()
    wait_until(lambda: not is_pinned(), f"the pin ends with the command: {case}")


def time_out(pid):
    """Does as `timeout --kill-after` does."""
    os.killpg(pid, SIGTERM)
    os.killpg(pid, SIGKILL)


def test_a_command_dies_with_its_reader(has_copy):
    # A device as descriptor 3 leaves no place for the command's copy of the lock.
    under = [] if has_copy else ["sh", "-c", 'exec "$@" 3> /dev/null', "sh"]
    with start_reader("sh", "-c", "echo $$; exec sleep 100", under=under) as reader:
        descriptors = f"/proc/{int(reader.stdout.readline())}/fd"
        opened = [os.path.realpath(f"{descriptors}/{fd}") for fd in os.listdir(descriptors)]
        assert (os.path.realpath("store/current") in opened) == has_copy and is_pinned()

        reader.kill()
        assert has_ended(reader.stdout, 60)
        wait_until(lambda: not is_pinned(), "the pin ends with the command")


def test_a_prune_keeps_and_names_a_command_that_outlives_its_reader():
    def prune():
        result = run("prune", "store", "--max-size", "0")
        assert result.returncode == 3, result
        return result.stdout

    version = os.path.realpath("store/current")
    name = os.path.basename(version)
    command = ["setpriv", "--pdeathsig", "clear", sys.executable, "-ISc", COMMAND, "descriptors"]
    with start_reader(*command) as reader:
        assert reader.stdout.readline()
        reader.kill()
        assert reader.wait() == -SIGKILL
        succeed("publish", "store", "source")
        lines = rf"kept {name}: pinned\n  pinned by pid .* setpriv .* descriptors\n"
        assert re.match(lines, prune())

    wait_until(lambda: not is_pinned(version), "the pin ends with the command")
    assert prune().startswith(f"removed {name}")


# Orphans come here and stay as zombies, as they do in a container that has no init.
adopt_orphans()
publish_versions("store", 1)
test_a_command_dies_with_its_reader(has_copy=True)
test_a_command_dies_with_its_reader(has_copy=False)
test_a_prune_keeps_and_names_a_command_that_outlives_its_reader()

# Now the command sheds each mix of its ties to `read`, which is killed alone or with its group.
for count in range(len(TIES) + 1):
    for shed in itertools.combinations(TIES, count):
        for kill in [lambda pid: os.kill(pid, SIGKILL), time_out]:
            reader = start(shed)
            assert reader.stdout.readline()
            kill(reader.pid)
            reader.wait()
            check_pin(reader, shed)

if not shutil.which("strace"):
    skip("it takes strace to stop a reader at each of its calls")

# Now `read` is stopped at each call from its first child's start, and killed once the command has
# had time to get away.
with start(TIES, ["strace", "-o", "calls"]) as reader:
    assert reader.stdout.readline()
with open("calls") as file:
    calls = re.findall(r"^(\w+)\(", file.read(), re.MULTILINE)

counts = collections.Counter(calls[: calls.index("vfork")])
for call in calls[calls.index("vfork") :]:
    counts[call] += 1
    stall = f"inject={call}:delay_enter=60s:when={counts[call]}"
    reader = start(TIES, ["strace", "-D", "-o", "/dev/null", "-e", stall])
    select.select([reader.stdout], [], [], 0.3)
    with open(f"/proc/{reader.pid}/status") as file:
        tracer = int(re.search(r"TracerPid:\s*(\d+)", file.read())[1])
    reader.kill()
    if tracer:
        os.kill(tracer, SIGKILL)
    reader.wait()
    check_pin(reader, stall)

#!/usr/bin/env python3
"""Plays a shell at a terminal, and counts how often each interrupt reaches a reader's command."""
import fcntl
import itertools
import multiprocessing
import os
import pty
import subprocess
import sys
import termios
import time
from signal import SIG_DFL, SIG_IGN, SIGCONT, SIGINT, SIGKILL, SIGQUIT, SIGSTOP, SIGTTOU, SIGUSR1
from signal import signal

from helpers import PROGRAM, adopt_orphans, publish_versions

KEYS = {SIGINT: b"\x03", SIGQUIT: b"\x1c"}

# Writes its parent's pid to a descriptor, and then the number of each signal, up to SIGUSR1.
LISTENER = """
import os, signal, sys
numbers = [signal.SIGINT, signal.SIGQUIT, signal.SIGUSR1]
signal.pthread_sigmask(signal.SIG_BLOCK, numbers)
if sys.argv[2] == "own group": os.setpgid(0, 0)
if sys.argv[2] == "own session": os.setsid()
with open(int(sys.argv[1]), "w", buffering=1) as log:
    print(os.getppid(), file=log)
    while (number := signal.sigtimedwait(numbers, 60).si_signo) != signal.SIGUSR1:
        print(number, file=log)
"""

# Takes a while to save its work after a Ctrl-C, and a second one would stop that.
REPORT = """
import time
try:
    open("ready", "w")
    time.sleep(60)
except KeyboardInterrupt:
    time.sleep(0.5)
    open("saved", "w")
"""

# A script that starts the reader, and dies of the same key.
WRAPPER = ["sh", "-c", 'ulimit -c 0; "$@"; exit', "sh"]


def check(number, on_terminal, place, job):
    keyboard, terminal = os.openpty()
    os.setsid()
    if job != "no terminal":
        fcntl.ioctl(terminal, termios.TIOCSCTTY, 0)
    signal(SIGTTOU, SIG_IGN)

    # Linux would hang up on a stopped reader whose script died, unless this process adopts it.
    adopt_orphans()

    def join_job():
        os.setpgid(0, 0)
        if job in ("foreground", "script"):
            os.tcsetpgrp(terminal, os.getpid())
        for each in [*KEYS, SIGUSR1]:
            signal(each, SIG_DFL)

    reading, writing = os.pipe()
    command = [PROGRAM, "read", "store", sys.executable, "-ISc", LISTENER, str(writing), place]
    stdin, stdout, stderr = [terminal if is_on else subprocess.DEVNULL for is_on in on_terminal]
    leader = subprocess.Popen(
        WRAPPER + command if job == "script" else command,
        stdin=stdin, stdout=stdout, stderr=stderr, pass_fds=[writing], preexec_fn=join_job)
    os.close(writing)
    log = open(reading)
    reader = int(log.readline())

    # The reader is held still, so that a second signal can't merge with the first.
    os.kill(reader, SIGSTOP)
    while not is_stopped(reader):
        time.sleep(0.001)
    if job == "brought to the foreground":
        os.tcsetpgrp(terminal, leader.pid)
    if job in ("background", "no terminal"):
        os.kill(reader, number)
    else:
        os.write(keyboard, KEYS[number])
        while not is_pending(reader, number):
            time.sleep(0.001)
        if place == "same group":
            assert int(log.readline()) == number
    if job == "script":
        os.kill(leader.pid, SIGKILL)  # Some shells would wait for the reader first.
        leader.wait()
        os.tcsetpgrp(terminal, os.getpgrp())

    os.kill(reader, SIGUSR1)
    os.kill(reader, SIGCONT)
    came_directly = place == "same group" and job not in ("background", "no terminal")
    assert log.read() == ("" if came_directly else f"{int(number)}\n")
    leader.wait()


def is_pending(pid, number):
    with open(f"/proc/{pid}/status") as file:
        masks = [int(line.split()[1], 16) for line in file if line.startswith("ShdPnd")]
    return masks[0] >> (number - 1) & 1


def is_stopped(pid):
    def state_of(thread):
        with open(f"/proc/{pid}/task/{thread}/stat") as file:
            return file.read().rpartition(")")[2].split()[0]

    return all(state_of(thread) == "T" for thread in os.listdir(f"/proc/{pid}/task"))


def test_one_ctrl_c_lets_a_redirected_report_clean_up():
    pid, keyboard = pty.fork()
    if pid == 0:
        signal(SIGINT, SIG_DFL)
        reader = [PROGRAM, "read", "store", sys.executable, "-c", REPORT]
        os.execlp("sh", "sh", "-c", 'exec "$@" < /dev/null > log 2>&1', "sh", *reader)

    while not os.path.exists("ready"):
        assert os.waitpid(pid, os.WNOHANG) == (0, 0)
        time.sleep(0.05)
    os.write(keyboard, KEYS[SIGINT])
    assert os.waitpid(pid, 0) == (pid, 0) and os.path.exists("saved")


publish_versions("store", 1)
test_one_ctrl_c_lets_a_redirected_report_clean_up()

# Now each key is tried with every mix of streams, process groups and kinds of job.
PLACES = ["same group", "own group", "own session"]
STREAMS = list(itertools.product([False, True], repeat=3))
typed = itertools.product(KEYS, STREAMS, PLACES, ["foreground", "brought to the foreground", "script"])
sent = itertools.product(KEYS, [(False, False, False)], PLACES, ["background", "no terminal"])
for case in [*typed, *sent]:
    shell = multiprocessing.get_context("fork").Process(target=check, args=case, daemon=True)
    shell.start()
    shell.join(60)
    assert shell.exitcode == 0, case

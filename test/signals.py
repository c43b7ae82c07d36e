#!/usr/bin/env python3
"""Tests which signals a reader passes on to its command. keyboard.py tests those that are typed."""
import os
import subprocess
import sys
from signal import SIG_DFL, SIGALRM, SIGHUP, SIGINT, SIGQUIT, SIGTERM, SIGUSR1, SIGUSR2, signal

from helpers import PROGRAM, publish_versions, run

KEYBOARD = [SIGINT, SIGQUIT]
OTHERS = [SIGTERM, SIGHUP, SIGUSR1, SIGUSR2, SIGALRM]

# Prints the number of each signal that it gets, and ends if a minute passes without one.
LISTENER = f"""
import signal
numbers = {[int(number) for number in KEYBOARD + OTHERS]}
signal.pthread_sigmask(signal.SIG_BLOCK, numbers)
print("ready", flush=True)
while received := signal.sigtimedwait(numbers, 60):
    print(received.si_signo, flush=True)
"""


def check_relaying(stdin, passed_on, held_back):
    command = [PROGRAM, "read", "store", sys.executable, "-c", LISTENER]
    options = {"stdin": stdin, "stdout": subprocess.PIPE, "stderr": subprocess.STDOUT}
    with subprocess.Popen(command, text=True, start_new_session=True, **options) as reader:
        try:
            assert reader.stdout.readline() == "ready\n"
            for number in held_back:
                reader.send_signal(number)
            for number in passed_on:
                reader.send_signal(number)
                assert reader.stdout.readline() == f"{int(number)}\n", number
        finally:
            reader.kill()


# Whatever started this script may have ignored some of them, as nohup does.
for number in KEYBOARD + OTHERS:
    signal(number, SIG_DFL)

publish_versions("store", 1)
check_relaying(subprocess.DEVNULL, passed_on=KEYBOARD + OTHERS, held_back=[])

# A terminal sends its own signals to the command itself, which mustn't get them twice.
_, terminal = os.openpty()
check_relaying(terminal, passed_on=OTHERS, held_back=KEYBOARD)

# A shell only stops its script at Ctrl-C if the program died of it.
reader = run("read", "store", "sh", "-c", "kill -INT $$")
assert reader.returncode == -SIGINT, reader.returncode

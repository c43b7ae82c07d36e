"""What the Python scripts share. Each runs in an empty folder, with the program in $PROGRAM."""
import ctypes
import os
import subprocess
import sys
import time

PROGRAM = os.environ["PROGRAM"]


def skip(reason):
    write(os.environ["SKIP_FILE"], f"{reason}\n")
    sys.exit()


def write(path, text):
    with open(path, "w") as file:
        file.write(text)


def run(*arguments, under=(), timeout=60, **options):
    """Runs the program to its end. `under` is a command that starts it, such as strace."""
    command = [*under, PROGRAM, *arguments]
    return subprocess.run(command, capture_output=True, text=True, timeout=timeout, **options)


def succeed(*arguments, **options):
    """Runs the program, which has to exit with 0, and returns what it printed."""
    result = run(*arguments, **options)
    assert result.returncode == 0, result
    return result.stdout


def wait_until(condition, what):
    deadline = time.monotonic() + 60
    while not condition():
        assert time.monotonic() < deadline, f"still not true after a minute: {what}"
        time.sleep(0.01)


def publish_versions(store, count):
    """Publishes the folder named source, with each version's number in its file named rates."""
    os.makedirs("source", exist_ok=True)
    for number in range(1, count + 1):
        write("source/rates", f"{number}\n")
        succeed("publish", store, "source")


def reset_store():
    """Makes the folder named store a new copy of the one named original."""
    subprocess.run("rm -rf store && cp -a original store", shell=True, check=True)


def space_of(paths):
    """Returns the bytes that these take up, with each file counted once."""
    command = ["du", "--summarize", "--total", "--block-size=1", *paths]
    return int(subprocess.check_output(command).split()[-2])


def adopt_orphans():
    """Makes this process the parent of any of its descendants that loses its own."""
    ctypes.CDLL(None).prctl(36, 1)  # PR_SET_CHILD_SUBREAPER

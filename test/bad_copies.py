#!/usr/bin/env python3
"""Tests that no trouble with a file's old copy stops a publish, and that any with its source does."""
import collections
import filecmp
import os
import re
import shutil
import subprocess

from helpers import reset_store, run, skip, succeed, write

# Without root's powers over files, the program can open only its own, as any other user can.
AS_USER = ["setpriv", "--bounding-set", "-dac_override,-dac_read_search,-fowner,-chown"]


def publish(tracer=()):
    return run("publish", "store", "source", under=tracer)


def start_again():
    """Returns the old copy's path."""
    reset_store()
    return os.path.realpath("store/current/maps/north")


def check_published(result, case):
    assert (result.returncode, result.stderr) == (0, ""), (case, result.stderr)
    assert filecmp.cmp("source/maps/north", "store/current/maps/north", shallow=False), case
    assert os.stat("store/current/rates").st_nlink == 2, case


def calls_on(*paths):
    """Returns the calls of a publish that name one of these, each with its number among its kind."""
    start_again()
    check_published(publish(["strace", "-y", "-s", "200", "-o", "calls"]), "no fault")
    counts, found = collections.Counter(), []
    with open("calls") as file:
        for line in file:
            call = re.match(r"\w*", line)[0]
            counts[call] += 1
            if call != "close" and any(path in line for path in paths):
                found.append((call, counts[call]))
    return found


def publish_failing(call, number, error):
    start_again()
    return publish(["strace", "-o", "/dev/null", "-e", f"inject={call}:error={error}:when={number}"])


def test_a_file_and_a_folder_that_another_user_left_closed():
    os.makedirs("payroll/staff")
    files = {"pay": "100\n", "staff/names": "ann\n", "rates": "1.09\n"}
    for name, text in files.items():
        write(f"payroll/{name}", text)
    os.chmod("payroll/pay", 0o600)
    os.chmod("payroll/staff", 0o700)
    succeed("publish", "mixed", "payroll")
    for name in ["pay", "staff"]:
        os.chown(f"mixed/current/{name}", 1, -1)

    succeed("publish", "mixed", "payroll", under=AS_USER)
    subprocess.run(["diff", "-r", "payroll", "mixed/current/"], check=True)
    published = [os.stat(f"mixed/current/{name}") for name in files]
    assert [(file.st_uid, file.st_nlink) for file in published] == [(0, 1), (0, 1), (0, 2)]


if os.geteuid() == 0:
    test_a_file_and_a_folder_that_another_user_left_closed()

# Now the old copy is broken in each way, and then each call on it is made to fail.
# The file is long enough to be compared in several pieces.
os.makedirs("source/maps")
for name, size in [("maps/north", 700_000), ("rates", 10)]:
    with open(f"source/{name}", "wb") as file:
        file.write(os.urandom(size))
succeed("publish", "original", "source")

for replace in [os.mkfifo, os.mkdir, lambda path: os.symlink("/dev/zero", path), lambda path: None]:
    for place in [lambda path: path, os.path.dirname]:
        path = place(start_again())
        subprocess.run(["rm", "-r", path], check=True)
        replace(path)
        check_published(publish(), (replace, path))

if not shutil.which("strace"):
    skip("it takes strace to make a call fail")

old_calls = calls_on(os.readlink("original/current") + "/maps")
reads = [call for call, _ in old_calls if "read" in call]
assert len(reads) >= 3, old_calls
for call, number in old_calls:
    for error in ["EIO", "EACCES", "ESTALE"]:
        check_published(publish_failing(call, number, error), (call, number, error))

source_reads = [found for found in calls_on("/source/maps/north>") if found[0] in reads]
assert len(source_reads) >= 3, source_reads
for call, number in source_reads:
    result = publish_failing(call, number, "EIO")
    assert result.returncode == 1 and "source/maps/north" in result.stderr, (call, number, result)
    assert os.readlink("store/current") == os.readlink("original/current")

if os.geteuid() != 0:
    skip("only root can give an old copy to another user")

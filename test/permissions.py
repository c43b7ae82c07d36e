#!/usr/bin/env python3
"""Compares who may use a source's files with who may use the published ones, on a real disk."""
import errno
import os
import struct
import subprocess
import sys

PROGRAM = os.environ["PROGRAM"]
ACCESS_ACL, DEFAULT_ACL = "system.posix_acl_access", "system.posix_acl_default"
OWNER, USER, OWNING_GROUP, GROUP, MASK, OTHERS = 1, 2, 4, 8, 16, 32
NO_ID = 0xFFFFFFFF


def skip(reason):
    with open(os.environ["SKIP_FILE"], "w") as file:
        print(reason, file=file)
    sys.exit()


def set_acl(path, mode, entries, kind=ACCESS_ACL):
    """Each entry is a tag, its rights and an id. The mode's group bits become the mask."""
    in_mode = [(OWNER, mode >> 6, NO_ID), (MASK, mode >> 3 & 7, NO_ID), (OTHERS, mode & 7, NO_ID)]
    ordered = sorted(entries + in_mode, key=lambda entry: (entry[0], entry[2])) if entries else []
    packed = b"".join(struct.pack("<HHI", *entry) for entry in ordered)
    os.setxattr(path, kind, struct.pack("<I", 2) + packed)


def acl_of(path):
    """Leaves out the entries that the mode shows."""
    if ACCESS_ACL not in os.listxattr(path):
        return []
    entries = struct.iter_unpack("<HHI", os.getxattr(path, ACCESS_ACL)[4:])
    return [entry for entry in entries if entry[0] in (USER, OWNING_GROUP, GROUP)]


def write(path, text):
    with open(path, "w") as file:
        file.write(text)


def test_a_file_for_one_more_user():
    os.mkdir("payroll")
    write("payroll/pay", "ann 100")
    entries = [(USER, 6, 2), (OWNING_GROUP, 0, NO_ID)]
    set_acl("payroll/pay", 0o660, entries)
    subprocess.run([PROGRAM, "publish", "paid", "payroll"], check=True, capture_output=True)
    assert acl_of("paid/current/pay") == entries
    assert os.stat("paid/current/pay").st_mode & 0o7777 == 0o440


try:
    set_acl(".", 0, [])
except OSError as error:
    if error.errno != errno.EOPNOTSUPP:
        raise
    skip("this disk has no ACLs")

test_a_file_for_one_more_user()

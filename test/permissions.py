#!/usr/bin/env python3
"""Compares who may use a source's files with who may use the published ones, on a real disk."""
import errno
import itertools
import os
import random
import struct
from collections import namedtuple

from helpers import run, skip, succeed, write

ACCESS_ACL, DEFAULT_ACL = "system.posix_acl_access", "system.posix_acl_default"
OWNER, USER, OWNING_GROUP, GROUP, MASK, OTHERS = 1, 2, 4, 8, 16, 32
NO_ID = 0xFFFFFFFF
READ, WRITE, EXECUTE = 4, 2, 1

# Root publishes. Without its power to chown, it can only give a file group 0, like any other user.
USERS, GROUPS = [1, 2, 3], [0, 4, 7]
WITHOUT_CHOWN = ["setpriv", "--bounding-set", "-chown"]
PEOPLE = [
    (user, groups)
    for user in USERS
    for count in range(len(GROUPS) + 1)
    for groups in itertools.combinations(GROUPS, count)
]

FOLDERS, FILES = [".", "staff"], ["rates", "staff/pay"]


def set_acl(path, mode, entries, kind=ACCESS_ACL):
    """Each entry is a tag, its rights and an id. The mode's group bits become the mask."""
    in_mode = [(OWNER, mode >> 6, NO_ID), (MASK, mode >> 3 & 7, NO_ID), (OTHERS, mode & 7, NO_ID)]
    ordered = sorted(entries + in_mode, key=lambda entry: (entry[0], entry[2])) if entries else []
    packed = b"".join(struct.pack("<HHI", *entry) for entry in ordered)
    os.setxattr(path, kind, struct.pack("<I", 2) + packed)


def acl_of(path):
    """Leaves out the entries that the mode shows."""
    if ACCESS_ACL not in os.listxattr(path):
        return []
    entries = struct.iter_unpack("<HHI", os.getxattr(path, ACCESS_ACL)[4:])
    return [entry for entry in entries if entry[0] in (USER, OWNING_GROUP, GROUP)]


Item = namedtuple("Item", "user group mode acl inode text")


def look_at(top):
    items = {}
    for name in FOLDERS + FILES:
        path = f"{top}/{name}"
        stat, text = os.stat(path), open(path).read() if name in FILES else None
        mode = stat.st_mode & 0o7777
        items[name] = Item(stat.st_uid, stat.st_gid, mode, acl_of(path), stat.st_ino, text)
    return items


def rights(item, user, groups):
    """Decides as Linux does, which ignores an ACL whose mask is empty."""
    mask, others = item.mode >> 3 & 7, item.mode & 7
    if user == item.user:
        return item.mode >> 6 & 7
    if not item.acl or not mask:
        return mask if item.group in groups else others

    matches = [bits for tag, bits, id in item.acl if tag == USER and id == user] or [
        bits
        for tag, bits, id in item.acl
        if tag != USER and (id if tag == GROUP else item.group) in groups
    ]
    if not matches:
        return others
    return mask & sum(bit for bit in (READ, WRITE, EXECUTE) if any(bits & bit for bits in matches))


def group_matters(item):
    return bool(item.acl) or item.mode >> 3 & 5 != item.mode & 5


def is_odd(item):
    """Its owner is kept out while others aren't, or its ACL's mask lets it only be written."""
    reading = READ if item.text else READ | EXECUTE
    shuts_owner_out = (item.mode >> 3 | item.mode) & ~(item.mode >> 6) & reading
    has_write_mask = item.acl and item.mode >> 3 & 7 == WRITE and item.mode & 5
    return bool((item.user != 0 and shuts_owner_out) or has_write_mask)


def draw_acl(rng):
    named = [(USER, id) for id in USERS] + [(GROUP, id) for id in GROUPS]
    chosen = rng.sample(named, rng.randrange(3)) + [(OWNING_GROUP, NO_ID)]
    return [(tag, rng.randrange(8), id) for tag, id in chosen]


def edit_at_random(rng, path):
    mode = rng.choice([0o755, 0o775, 0o664, 0o700 | rng.randrange(0o100), rng.randrange(0o1000)])
    edits = [
        lambda: os.chmod(path, mode),
        lambda: os.chown(path, rng.choice([0, 1]), -1),
        lambda: os.chown(path, -1, rng.choice(GROUPS)),
        lambda: set_acl(path, mode, draw_acl(rng)),
        lambda: set_acl(path, os.stat(path).st_mode & 0o777, rng.choice([[], draw_acl(rng)])),
    ]
    rng.choice(edits)()


def check_copy(original, published, previous, can_give_group):
    reading = READ if original.text else READ | EXECUTE
    for user, groups in PEOPLE:
        had, has = rights(original, user, groups), rights(published, user, groups)
        assert not has & ~had & reading, f"user {user} in {groups} has gained access"
        assert not has & WRITE, f"user {user} in {groups} may write"
        assert has == had & ~WRITE or user == original.user, f"user {user} in {groups} is shut out"

    assert (published.user, published.acl, published.text) == (0, original.acl, original.text)
    assert published.group == original.group or not can_give_group
    if original.text and previous:
        fits = (previous.mode, previous.acl) == (original.mode & 0o555 | 0o400, original.acl)
        is_shared = fits and (previous.group == original.group or not can_give_group)
        assert (published.inode == previous.inode) == is_shared, f"shared should be {is_shared}"


def test_random_permissions(seed):
    rng, source, store = random.Random(seed), f"source{seed}", f"store{seed}"
    os.makedirs(f"{source}/staff")
    for name in FILES:
        write(f"{source}/{name}", name)

    # What's made in a folder can inherit its group and its default ACL.
    os.mkdir(store)
    if rng.random() < 0.5:
        os.chown(store, -1, 7)
        os.chmod(store, 0o2755)
        set_acl(store, 0o777, draw_acl(rng), DEFAULT_ACL)

    versions = {}
    for _ in range(8):
        for name in rng.choices(FOLDERS + FILES, k=2):
            edit_at_random(rng, f"{source}/{name}")

        may_chown = rng.random() < 0.6
        originals, previous = look_at(source), next(reversed(versions.values()), {})
        result = run("publish", store, source, under=[] if may_chown else WITHOUT_CHOWN)
        context = f"seed {seed}: {result}, from {originals}, after {previous}"

        def can_have_group(name):
            return may_chown or originals[name].group == 0

        if result.returncode == 0:
            version = result.stdout.split()[1]
            versions[version] = look_at(f"{store}/current")
            for name, published in versions[version].items():
                try:
                    check_copy(originals[name], published, previous.get(name), can_have_group(name))
                except AssertionError as error:
                    raise AssertionError(f"{name}: {error}, as {published}. {context}") from error
        else:
            excuses = [
                f'pinprune: "{os.path.normpath(os.path.join(source, name))}" '
                for name, item in originals.items()
                if is_odd(item) or (group_matters(item) and not can_have_group(name))
            ]
            assert result.returncode == 1 and result.stderr.startswith(tuple(excuses)), context

        # No version has changed, and the latest that wasn't refused is current.
        listed = os.listdir(f"{store}/versions")
        assert {name: look_at(f"{store}/versions/{name}") for name in listed} == versions, context
        assert not versions or os.readlink(f"{store}/current") == f"versions/{max(versions)}"

    for name in rng.sample(sorted(versions), min(len(versions), 2)):
        check_rollback(rng, store, name)


def everything_about(top):
    """Only a folder's inode is left out."""
    items = look_at(top)
    for name in FOLDERS:
        path = f"{top}/{name}"
        attributes = {key: os.getxattr(path, key) for key in os.listxattr(path)}
        items[name] = (items[name]._replace(inode=None), attributes)
    return items


def check_rollback(rng, store, name):
    """Neither the umask nor what the store passes on by now may show in the new version."""
    set_acl(f"{store}/.pinprune", 0o777, rng.choice([[], draw_acl(rng)]), DEFAULT_ACL)
    os.chown(f"{store}/versions/{name}/{rng.choice(FOLDERS + FILES)}", rng.choice([0, 1]), -1)
    before = everything_about(f"{store}/versions/{name}")
    succeed("rollback", store, name, umask=rng.choice([0, 0o77]))
    assert everything_about(f"{store}/current") == before, (store, name)
    assert everything_about(f"{store}/versions/{name}") == before, (store, name)


def test_a_file_for_one_more_user():
    os.mkdir("payroll")
    write("payroll/pay", "ann 100")
    entries = [(USER, 6, 2), (OWNING_GROUP, 0, NO_ID)]
    set_acl("payroll/pay", 0o660, entries)
    succeed("publish", "paid", "payroll")
    assert acl_of("paid/current/pay") == entries
    assert os.stat("paid/current/pay").st_mode & 0o7777 == 0o440


try:
    set_acl(".", 0, [])
except OSError as error:
    if error.errno != errno.EOPNOTSUPP:
        raise
    skip("this disk has no ACLs")

test_a_file_for_one_more_user()
if os.geteuid() != 0:
    skip("only root can give files to other users and groups")

for seed in range(150):
    test_random_permissions(seed)

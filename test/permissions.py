#!/usr/bin/env python3
# Builds over folders with various permissions. This needs a real disk, since the simulated one
# doesn't pass access lists on to new folders.
import errno
import itertools
import os
import random
import stat
import struct
import subprocess
import sys
import tempfile

ACCESS, DEFAULT = "system.posix_acl_access", "system.posix_acl_default"
OWNER, USER, OWN_GROUP, GROUP, MASK, OTHERS = 1, 2, 4, 8, 16, 32
LOG = os.path.abspath("log")


def access_list(owner=7, users={}, own_group=5, groups={}, mask=5, others=5):
    entries = [(OWNER, owner, -1)]
    entries += [(USER, rights, user) for user, rights in sorted(users.items())]
    entries += [(OWN_GROUP, own_group, -1)]
    entries += [(GROUP, rights, group) for group, rights in sorted(groups.items())]
    entries += [(MASK, mask, -1)] if users or groups else []
    entries += [(OTHERS, others, -1)]
    return struct.pack("<I", 2) + b"".join(struct.pack("<HHi", *entry) for entry in entries)


def permissions(folder):
    found = os.stat(folder)
    lists = {name: os.getxattr(folder, name) for name in os.listxattr(folder)}
    return found.st_mode & 0o7777, found.st_gid, lists.get(ACCESS), lists.get(DEFAULT)


def build(folder, umask=0o022):
    command = [os.environ["PROGRAM"], "build", LOG, "--out", folder]
    return subprocess.run(command, capture_output=True, text=True, umask=umask)


def first_build(inherited=None):
    above = tempfile.mkdtemp(dir=".")
    if inherited:
        os.setxattr(above, DEFAULT, inherited)
    assert build(f"{above}/history").returncode == 0
    return f"{above}/history"


def expect_refusal(folder, reason):
    before = permissions(folder), os.stat(folder).st_ino
    result = build(folder)
    assert result.returncode == 3 and reason in result.stderr, result
    assert (permissions(folder), os.stat(folder).st_ino) == before
    assert os.listdir(os.path.dirname(folder)) == ["history"]
    os.chmod(folder, 0o700)


try:
    os.setxattr(tempfile.mkdtemp(dir="."), DEFAULT, access_list())
except (AttributeError, OSError) as error:
    if isinstance(error, OSError) and error.errno != errno.ENOTSUP:
        raise
    print("skipped, since this disk has no POSIX access lists")
    sys.exit()

with open(LOG, "w") as log:
    log.write("station RIM\n")

colleague_only = access_list(users={1234: 5}, own_group=0, others=0)
another_group = access_list(groups={50: 5}, own_group=0, others=0)
all_but_one = access_list(users={1234: 0})
for own_list in colleague_only, another_group, all_but_one:
    folder = first_build()
    os.setxattr(folder, ACCESS, own_list)
    expect_refusal(folder, "access list")

folder = first_build()
os.chmod(folder, 0o555)
expect_refusal(folder, "owner")

# A list that's only inherited is kept, even after a chmod has narrowed it.
folder = first_build(inherited=colleague_only)
for mode in 0o750, 0o710, 0o700:
    os.chmod(folder, mode)
    before = permissions(folder)
    assert build(folder).returncode == 0 and permissions(folder) == before


# What one person may do in the folder, by the system's rules.
def rights(found, user, groups):
    mode, group, own_list, _ = found
    if user == os.geteuid():
        return {mode >> 6 & 7}
    if not own_list or not mode & 0o070:
        return {mode >> 3 & 7 if group in groups else mode & 7}

    entries = list(struct.iter_unpack("<HHi", own_list[4:]))
    named = {bits for kind, bits, who in entries if kind == USER and who == user}
    as_member = {
        bits
        for kind, bits, who in entries
        if (kind == GROUP and who in groups) or (kind == OWN_GROUP and group in groups)
    }
    return {bits & mode >> 3 for bits in named or as_member} or {mode & 7}


def gives_no_more(before, after):
    if before[0] & stat.S_ISVTX and not after[0] & stat.S_ISVTX:
        return False
    groups = [os.getegid(), 50, 60]
    memberships = [some for size in range(4) for some in itertools.combinations(groups, size)]
    return all(
        any(new & ~old == 0 for old in rights(before, *person))
        for person in itertools.product([os.geteuid(), 1234, 1235, 1236], memberships)
        for new in rights(after, *person)
    )


def random_list():
    def bits():
        return random.choice([0, 1, 5, 5, 7])

    def some(names):
        return {name: bits() for name in names if random.randrange(3) == 0}

    return access_list(7, some([1234, 1235]), bits(), some([50, 60]), bits(), bits())


def remove_list(folder, name):
    if name in os.listxattr(folder):
        os.removexattr(folder, name)


def change_group(folder):
    os.chown(folder, -1, random.choice([50, 60] if os.geteuid() == 0 else [os.getegid()]))


def change_mode(folder):
    special = random.choice([0, 0, 0, 0, stat.S_ISVTX, stat.S_ISGID, stat.S_ISUID])
    owner = random.choice([0o700, 0o700, 0o700, 0o500])
    os.chmod(folder, special | owner | random.randrange(0o100))


def share_group(above):
    change_group(above)
    os.chmod(above, 0o2755)


def pass_on_list(folder):
    os.setxattr(folder, DEFAULT, random_list())


changes = [
    change_mode,
    change_group,
    pass_on_list,
    lambda folder: os.setxattr(folder, ACCESS, random_list()),
    lambda folder: remove_list(folder, ACCESS),
    lambda folder: remove_list(folder, DEFAULT),
    lambda folder: share_group(os.path.dirname(folder)),
    lambda folder: pass_on_list(os.path.dirname(folder)),
    lambda folder: remove_list(os.path.dirname(folder), DEFAULT),
]

# Whatever was done to the folder or to the one above, a build keeps its permissions or refuses, and
# nobody gains. If nothing was done, it doesn't refuse.
random.seed(1)
faults = []
for case in range(1000):
    above = tempfile.mkdtemp(dir=".")
    for prepare in pass_on_list, share_group:
        if random.randrange(2):
            prepare(above)

    folder = f"{above}/history"
    assert build(folder, umask=random.choice([0, 0o022])).returncode == 0
    chosen = random.choices(changes, k=random.randrange(3))
    for change in chosen:
        change(folder)

    before, inode, umask = permissions(folder), os.stat(folder).st_ino, random.choice([0, 0o027])
    code = build(folder, umask).returncode
    after = permissions(folder)
    if code != 0:
        is_right = code == 3 and chosen and (after, os.stat(folder).st_ino) == (before, inode)
    else:
        is_kept = before[0] & ~after[0] & ~umask == 0 and after[2:] == before[2:]
        is_right = is_kept and gives_no_more(before, after)
    if not is_right:
        faults.append((case, code, before, after))
    os.chmod(folder, 0o700)

assert not faults, f"{len(faults)} builds went wrong, first {faults[0]}"

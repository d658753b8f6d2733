#!/usr/bin/env python3
# Builds over folders with various permissions. This needs a real disk, since the simulated one
# doesn't pass access lists on to new folders.
import errno
import os
import struct
import subprocess
import sys
import tempfile

ACCESS, DEFAULT = "system.posix_acl_access", "system.posix_acl_default"
OWNER, USER, OWN_GROUP, GROUP, MASK, OTHERS = 1, 2, 4, 8, 16, 32
LOG = os.path.abspath("log")


def access_list(owner=7, users={}, own_group=5, groups={}, mask=5, others=5):
    entries = [(OWNER, owner, -1)]
    entries += [(USER, rights, user) for user, rights in sorted(users.items())]
    entries += [(OWN_GROUP, own_group, -1)]
    entries += [(GROUP, rights, group) for group, rights in sorted(groups.items())]
    entries += [(MASK, mask, -1)] if users or groups else []
    entries += [(OTHERS, others, -1)]
    return struct.pack("<I", 2) + b"".join(struct.pack("<HHi", *entry) for entry in entries)


def permissions(folder):
    stat = os.stat(folder)
    lists = {name: os.getxattr(folder, name) for name in os.listxattr(folder)}
    return stat.st_mode & 0o7777, stat.st_gid, lists.get(ACCESS), lists.get(DEFAULT)


def build(folder, umask=0o022):
    command = [os.environ["PROGRAM"], "build", LOG, "--out", folder]
    return subprocess.run(command, capture_output=True, text=True, umask=umask)


def first_build(inherited=None):
    above = tempfile.mkdtemp(dir=".")
    if inherited:
        os.setxattr(above, DEFAULT, inherited)
    assert build(f"{above}/history").returncode == 0
    return f"{above}/history"


def expect_refusal(folder, reason):
    before = permissions(folder), os.stat(folder).st_ino
    result = build(folder)
    assert result.returncode == 3 and reason in result.stderr, result
    assert (permissions(folder), os.stat(folder).st_ino) == before
    assert os.listdir(os.path.dirname(folder)) == ["history"]
    os.chmod(folder, 0o700)


try:
    os.setxattr(tempfile.mkdtemp(dir="."), DEFAULT, access_list())
except (AttributeError, OSError) as error:
    if isinstance(error, OSError) and error.errno != errno.ENOTSUP:
        raise
    print("skipped, since this disk has no POSIX access lists")
    sys.exit()

with open(LOG, "w") as log:
    log.write("station RIM\n")

colleague_only = access_list(users={1234: 5}, own_group=0, others=0)
another_group = access_list(groups={50: 5}, own_group=0, others=0)
all_but_one = access_list(users={1234: 0})
for own_list in colleague_only, another_group, all_but_one:
    folder = first_build()
    os.setxattr(folder, ACCESS, own_list)
    expect_refusal(folder, "access list")

folder = first_build()
os.chmod(folder, 0o555)
expect_refusal(folder, "owner")

# A list that's only inherited is kept, even after a chmod has narrowed it.
folder = first_build(inherited=colleague_only)
for mode in 0o750, 0o710, 0o700:
    os.chmod(folder, mode)
    before = permissions(folder)
    assert build(folder).returncode == 0 and permissions(folder) == before

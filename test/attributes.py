#!/usr/bin/env python3
# Gives copies real access lists and other attributes, and checks that each name keeps its own.
import errno
import os
import struct
import subprocess
import sys


# Lets one more user read the file. Whoever that is, the file's mode is 640.
def readable_by(user):
    nobody = 0xFFFFFFFF
    entries = [(1, 6, nobody), (2, 4, user), (4, 0, nobody), (16, 4, nobody), (32, 0, nobody)]
    value = struct.pack("<I", 2) + b"".join(struct.pack("<HHI", *entry) for entry in entries)
    return {"system.posix_acl_access": value}


KINDS = {
    "plain": {},
    "ann": readable_by(1001),
    "bob": readable_by(1002),
    "tagged": {"user.a": b"bc"},
    "other_value": {"user.a": b"bd"},
    # Its name and value run together as those of "tagged" do, so only the comparison parts them.
    "other_name": {"user.ab": b"c"},
    # Stet uses this character to stand for the byte ff in a file's name.
    "escape": {os.fsdecode("user.\U0010feff".encode()): b"1"},
    "not_utf8": {os.fsdecode(b"user.\xff"): b"1"},
    "not_utf8_other_value": {os.fsdecode(b"user.\xff"): b"2"},
}

os.mkdir("t")
names = {f"t/{kind}{copy}": kind for kind in KINDS for copy in (1, 2)}
try:
    for name, kind in names.items():
        with open(name, "w") as file:
            file.write("the same text\n")
        os.chmod(name, 0o640)
        for attribute, value in KINDS[kind].items():
            os.setxattr(name, attribute, value)
except OSError as error:
    assert error.errno == errno.ENOTSUP, error
    with open(os.environ["SKIP_FILE"], "w") as skip:
        skip.write("this file system has no access lists, or no user attributes")
    sys.exit(0)

left = [name for name in names if name.startswith("t/not_utf8")]
run = subprocess.run([os.environ["PROGRAM"], "t"], capture_output=True, text=True)
assert run.returncode == 1, run
assert run.stderr.splitlines() == [
    f"samefile: {name[2:]}: an attribute can't be compared, since its name isn't UTF-8"
    for name in left
], run.stderr

for name, kind in names.items():
    assert {each: os.getxattr(name, each) for each in os.listxattr(name)} == KINDS[kind], name
    assert os.stat(name).st_mode & 0o7777 == 0o640, name
    for other, other_kind in names.items():
        should_share = name == other or (kind == other_kind and name not in left)
        assert os.path.samefile(name, other) == should_share, (name, other)

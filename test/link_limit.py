#!/usr/bin/env python3
# Meets the real file system's limit on links, which is 65,000 on ext4.
import os
import subprocess
import sys

os.makedirs("t/many")
for name in "abcdef":
    with open(f"t/{name}", "w") as file:
        file.write("the same text\n")

try:
    for count in range(70_000):
        os.link("t/a", f"t/many/{count}")
    with open(os.environ["SKIP_FILE"], "w") as skip:
        skip.write("this file system allows more than 70,000 links")
    sys.exit(0)
except OSError as error:
    assert error.errno == 31, error

# Leave room for two of the five copies.
os.remove("t/many/0")
os.remove("t/many/1")
copy_bytes = os.stat("t/b").st_blocks * 512


def run():
    output = subprocess.check_output([os.environ["PROGRAM"], "t"], text=True)
    return [line for line in output.splitlines() if "many/" not in line]


lines = run()
assert [line[2:] for line in lines if line.startswith("  ")] == [
    "keep  a",
    "link  e",
    "link  f",
    "full: the file system refused more links to this file",
    "keep  b",
    "link  c",
    "link  d",
], lines
assert f"2 groups, 4 new links, freed {4 * copy_bytes:,} bytes" in lines[-1], lines
assert sorted(os.listdir("t")) == [*"abcdef", "many"]
assert os.stat("t/b").st_nlink == 3
assert run() == ["total: 2 files examined, 0 groups, 0 new links, freed 0 bytes"]

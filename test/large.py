#!/usr/bin/env python3
# Joins a large tree, with kills along the way, while another thread keeps looking up its names.
import os
import random
import subprocess
import threading

PROGRAM = os.environ["PROGRAM"]
FILES = 20_000
NEAR_COPIES = 2_000


def contents(index):
    if index < FILES:
        kind = index * 7919 % (FILES // 4)
        return b"%09d" % kind * (1 + kind % 400)

    # These all have the same samples. Comparing each with every other would take minutes.
    return bytes(5000) + b"%09d" % (index // 2) + bytes(15_000)


names = [f"t/{index // 100}/{index}" for index in range(FILES + NEAR_COPIES)]
for index, name in enumerate(names):
    os.makedirs(os.path.dirname(name), exist_ok=True)
    with open(name, "wb") as file:
        file.write(contents(index))

missing = []
is_over = threading.Event()


def watch():
    while not is_over.is_set():
        missing.extend(name for name in random.sample(names, 100) if not os.path.exists(name))


watcher = threading.Thread(target=watch)
watcher.start()
try:
    for _ in range(5):
        with subprocess.Popen([PROGRAM, "t"], stdout=subprocess.PIPE) as process:
            for _ in range(random.randrange(1, 1000)):
                process.stdout.readline()
            process.kill()

    subprocess.run([PROGRAM, "t"], stdout=subprocess.DEVNULL, check=True)
finally:
    is_over.set()
    watcher.join()

assert not missing, missing
assert sum(len(files) for _, _, files in os.walk("t")) == len(names)
assert len({os.stat(name).st_ino for name in names}) == FILES // 4 + NEAR_COPIES // 2
for index, name in enumerate(names):
    with open(name, "rb") as file:
        assert file.read() == contents(index), name

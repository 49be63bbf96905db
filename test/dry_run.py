#!/usr/bin/env python3
# A dry run has to list what the real run does, and refuse the names that it does. The kernel says
# which of the drawn names and link targets can be made.
import os
import random
import subprocess

GROWTH = len("RingModulator") - len("Plaits")


def padded(rng, size):
    """Returns a name that will take `size` bytes in the copy."""
    unit = rng.choice([b"x", "é".encode(), "波".encode(), b"\xff"])
    room = size - GROWTH - len("-Plaits")
    return (unit * (room // len(unit))).ljust(room, b"x") + b"-Plaits"


def can_make(target, name):
    try:
        os.symlink(target.replace(b"Plaits", b"RingModulator"), b"probe")
        os.rename(b"probe", name.replace(b"Plaits", b"RingModulator"))
    except OSError:
        return False
    return True


def run(copy, *flags):
    names = ["--from", "Plaits", "--to", "Ring Modulator", "--all"]
    done = subprocess.run([os.environ["PROGRAM"], "old", copy, *names, *flags], capture_output=True)
    return done.returncode, done.stdout, done.stderr.replace(b"would make", b"made")


def run_both(copy="new"):
    rehearsed, real = run(copy, "-n"), run(copy)
    assert rehearsed == real, (os.getcwd(), rehearsed[0], rehearsed[2], real[2])
    assert os.path.exists(copy) == (real[0] == 0)
    return real


def enter(folder):
    os.makedirs(f"{top}/{folder}/old/src")
    os.chdir(f"{top}/{folder}")


top = os.getcwd()
for seed in range(80):
    enter(seed)
    rng = random.Random(seed)
    kind = rng.choice(["file", "folder", "link", "pipe", "target"])
    name = b"link" if kind == "target" else padded(rng, rng.randint(254, 257))
    target = b"a/" * 2000 + padded(rng, rng.randint(94, 97)) if kind == "target" else b"a"
    path = rng.choice([b"old/", b"old/src/"]) + name
    make = {"file": os.mknod, "folder": os.mkdir, "pipe": os.mkfifo}
    make.get(kind, lambda at: os.symlink(target, at))(path)
    code, listed, message = run_both()
    if kind == "pipe" or can_make(target, name):
        assert code == 0, (seed, message)
    else:
        assert (code, listed) == (1, b"") and b"too long" in message, (seed, message)

# Only an unfinished copy may have such a name.
for number, name in enumerate([".partial-tree-of-a", ".Partial-Tree-Of-", ".partial-tree-a"]):
    enter(f"reserved{number}")
    refused = run_both(copy=name)[0]
    os.mkdir(f"old/src/{name}")
    assert run_both()[0] == refused == (number < 2), name

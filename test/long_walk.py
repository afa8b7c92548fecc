#!/usr/bin/env python3
"""Runs the built program on a day's walk, with a reading each second, in a park with 300 km of
trails and 200 places. It has to open, reach the last reading on each tab, and quit."""
import fcntl
import math
import os
import pty
import random
import re
import select
import struct
import subprocess
import termios

SIDE = 40
READINGS = 30_000

rng = random.Random(1)
junctions = {
    (i, j): (100 * i + rng.randint(-30, 30), 100 * j + rng.randint(-30, 30))
    for i in range(SIDE)
    for j in range(SIDE)
}


def corners(keys):
    return " ".join("%d,%d" % junctions[key] for key in keys)


with open("grid.park", "w") as park:
    for i in range(SIDE):
        print(f"trail Row {i}: {corners((j, i) for j in range(SIDE))}", file=park)
        print(f"trail Column {i}: {corners((i, j) for j in range(SIDE))}", file=park)
    for number, key in enumerate(rng.sample(sorted(junctions), 200)):
        print(f"place Sight {number}: {corners([key])}", file=park)


def positions():
    here = (SIDE // 2, SIDE // 2)
    while True:
        turns = [(here[0] + i, here[1] + j) for i, j in [(1, 0), (-1, 0), (0, 1), (0, -1)]]
        there = rng.choice([key for key in turns if key in junctions])
        start, end = junctions[here], junctions[there]
        seconds = round(math.dist(start, end) / 1.3)
        for second in range(seconds):
            yield [a + (b - a) * second / seconds + rng.gauss(0, 8) for a, b in zip(start, end)]
        here = there


with open("day.walk", "w") as walk:
    for second, (x, y) in zip(range(READINGS), positions()):
        print(f"{second} {x:.1f},{y:.1f}", file=walk)

ours, theirs = pty.openpty()
fcntl.ioctl(theirs, termios.TIOCSWINSZ, struct.pack("HHHH", 40, 140, 0, 0))
program = subprocess.Popen(
    [os.environ["PROGRAM"], "grid.park", "day.walk"],
    stdin=theirs,
    stdout=theirs,
    stderr=theirs,
    start_new_session=True,
    preexec_fn=lambda: fcntl.ioctl(0, termios.TIOCSCTTY, 0),
)


def expect(keys, text):
    """Types keys and then Ctrl-L, so that the whole screen is sent and not just what changed."""
    if keys:
        os.write(ours, keys + b"\x0c")
    output = b""
    while text.replace(" ", "").encode() not in re.sub(rb"\x1b\[[0-9;?]*[A-Za-z]| ", b"", output):
        assert select.select([ours], [], [], 45)[0], f"it didn't show {text!r}"
        output += os.read(ours, 1 << 16)


try:
    expect(b"", "Reading 1 of 30000")
    expect(b"\x1b[F", "Reading 30000 of 30000")
    expect(b"2", "live guesses held")
    expect(b"3" + b"]" * 12, "Wait 12")
    os.write(ours, b"q")

    # Keep reading, since it can't end while the terminal's buffer is full.
    for _ in range(300):
        if program.poll() is not None:
            break
        if select.select([ours], [], [], 0.1)[0]:
            os.read(ours, 1 << 16)
    assert program.wait(10) == 0
finally:
    program.kill()

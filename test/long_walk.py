#!/usr/bin/env python3
"""Runs the built program on a day's walk, with a reading each second, in a park with 300 km of
trails and 200 places. It has to open, reach the last reading on each tab, and quit. Then it's run
with a different wait in seconds at every place."""
import math
import random

from driver import Program

SIDE = 40
READINGS = 30_000

rng = random.Random(1)
junctions = {
    (i, j): (100 * i + rng.randint(-30, 30), 100 * j + rng.randint(-30, 30))
    for i in range(SIDE)
    for j in range(SIDE)
}


def corners(keys):
    return " ".join("%d,%d" % junctions[key] for key in keys)


with open("grid.park", "w") as park:
    for i in range(SIDE):
        print(f"trail Row {i}: {corners((j, i) for j in range(SIDE))}", file=park)
        print(f"trail Column {i}: {corners((i, j) for j in range(SIDE))}", file=park)
    for number, key in enumerate(rng.sample(sorted(junctions), 200)):
        print(f"place Sight {number}: {corners([key])}", file=park)


def positions():
    here = (SIDE // 2, SIDE // 2)
    while True:
        turns = [(here[0] + i, here[1] + j) for i, j in [(1, 0), (-1, 0), (0, 1), (0, -1)]]
        there = rng.choice([key for key in turns if key in junctions])
        start, end = junctions[here], junctions[there]
        seconds = round(math.dist(start, end) / 1.3)
        for second in range(seconds):
            yield [a + (b - a) * second / seconds + rng.gauss(0, 8) for a, b in zip(start, end)]
        here = there


with open("day.walk", "w") as walk:
    for second, (x, y) in zip(range(READINGS), positions()):
        print(f"{second} {x:.1f},{y:.1f}", file=walk)

with Program(["grid.park", "day.walk"], 140, 40) as program:
    program.expect(b"", "Reading 1 of 30000")
    program.expect(b"\x1b[F", "Reading 30000 of 30000")
    program.expect(b"2", "live guesses held")
    program.expect(b"3" + b"]" * 62, "Wait 62")
    program.expect(b"4bf", "Place Wait Best")
    assert program.finish(b"q")[0] == 0

with open("grid.park") as plain, open("timed.park", "w") as park:
    seconds = iter(range(30, READINGS, 150))
    for line in plain:
        wait = f" wait {next(seconds)}s" if line.startswith("place") else ""
        print(line.rstrip() + wait, file=park)

with Program(["timed.park", "day.walk"], 140, 40) as program:
    program.expect(b"", "Reading 1 of 30000")
    program.expect(b"4]", "Sight 0 31s")
    code, output = program.finish(b"q")
    assert code == 0 and output.endswith(b" wait 31s\r\n"), output

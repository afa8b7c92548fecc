#!/usr/bin/env python3
"""Runs the built program on a day's walk, with a reading each second, in a park with 300 km of
trails and 200 places. It has to open, reach the last reading on each tab, and quit. Then it's run
with a different wait in seconds at every place."""
import math
import random

import grid
from driver import Program

READINGS = 30_000

rng = random.Random(1)
junctions = grid.make_junctions(rng)

with open("grid.park", "w") as park:
    for name, corners in grid.trails(junctions):
        print(f"trail {name}:", *("%d,%d" % at for at in corners), file=park)
    for number, key in enumerate(rng.sample(sorted(junctions), 200)):
        print(f"place Sight {number}:", "%d,%d" % junctions[key], file=park)


def positions():
    here = (grid.SIDE // 2, grid.SIDE // 2)
    while True:
        turns = [(here[0] + i, here[1] + j) for i, j in [(1, 0), (-1, 0), (0, 1), (0, -1)]]
        there = rng.choice([key for key in turns if key in junctions])
        start, end = junctions[here], junctions[there]
        seconds = round(math.dist(start, end) / 1.3)
        for second in range(seconds):
            yield [a + (b - a) * second / seconds + rng.gauss(0, 8) for a, b in zip(start, end)]
        here = there


with open("day.walk", "w") as walk:
    for second, (x, y) in zip(range(READINGS), positions()):
        print(f"{second} {x:.1f},{y:.1f}", file=walk)

with Program(["grid.park", "day.walk"], 140, 40) as program:
    program.expect(b"", "Reading 1 of 30000")
    program.expect(b"\x1b[F", "Reading 30000 of 30000")
    program.expect(b"2", "live guesses held")
    program.expect(b"3" + b"]" * 62, "Wait 62")
    program.expect(b"4bf", "Place Wait Best")
    assert program.finish(b"q")[0] == 0

with open("grid.park") as plain, open("timed.park", "w") as park:
    seconds = iter(range(30, READINGS, 150))
    for line in plain:
        wait = f" wait {next(seconds)}s" if line.startswith("place") else ""
        print(line.rstrip() + wait, file=park)

with Program(["timed.park", "day.walk"], 140, 40) as program:
    program.expect(b"", "Reading 1 of 30000")
    program.expect(b"4]", "Sight 0 31s")
    code, output = program.finish(b"q")
    assert code == 0 and output.endswith(b" wait 31s\r\n"), output

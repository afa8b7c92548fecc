#!/usr/bin/env python3
"""Runs the built program on two readings an hour apart, in a park with 300 km of trails. If only
some trails have a corner every 1.3 m, it mustn't cost much more than if they all do."""
import math
import random
import resource

import grid
from driver import Program


def write_park(spacings):
    rng = random.Random(1)
    with open("grid.park", "w") as park:
        for name, line in grid.trails(grid.make_junctions(rng)):
            spacing, corners = rng.choice(spacings), [line[0]]
            for (a, b), (c, d) in zip(line, line[1:]):
                parts = max(1, round(math.dist((a, b), (c, d)) / spacing))
                for part in range(1, parts + 1):
                    corners.append((a + (c - a) * part / parts, b + (d - b) * part / parts))
            print(f"trail {name}:", *("%.2f,%.2f" % at for at in corners), file=park)


def run(spacings, leg):
    """Returns the processor time of all the runs so far, and the most memory that any took."""
    write_park(spacings)
    with Program(["grid.park", "hour.walk"], 80, 24) as program:
        program.expect(b"", "Reading 1 of 2")
        program.expect(b"\x1b[F", f"Walked {leg} m from Row 1.")
        assert program.finish(b"q")[0] == 0
    usage = resource.getrusage(resource.RUSAGE_CHILDREN)
    return usage.ru_utime, usage.ru_maxrss


with open("hour.walk", "w") as walk:
    walk.write("0 77,117\n3600 2521,2520\n")

close_time, close_memory = run([1.3], "4,296")
total_time, most_memory = run([1.3, 1000], "4,299")
assert total_time - close_time <= 1.5 * close_time, (close_time, total_time)
assert most_memory <= 1.25 * close_memory, (close_memory, most_memory)

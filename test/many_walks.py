#!/usr/bin/env python3
"""Runs the built program on the sample's park, with its walk named 100 times."""
import pathlib
import shutil
import time

from driver import Program

samples = pathlib.Path(__file__).resolve().parent.parent / "samples"
for name in ["alder-falls.park", "ridge.walk"]:
    shutil.copy(samples / name, name)

started = time.monotonic()
with Program(["alder-falls.park"] + ["ridge.walk"] * 100, 80, 24) as program:
    program.expect(b"", "Walk 1 of 100: ridge.walk")
    assert time.monotonic() - started < 10
    program.expect(b"3", "0 (0 s) 300 100 0 0 0")
    program.expect(b".", "3 (30 s) ★ 300 0 0 0 0")
    code, output = program.finish(b"4]q")
    assert code == 0 and output.endswith(b"place Waterfall: 188,8 wait 1\r\n"), output

pathlib.Path("bad.walk").write_text("0 0,0\noops\n")
with Program(["alder-falls.park"] + ["ridge.walk"] * 99 + ["bad.walk"], 80, 24) as program:
    code, output = program.finish()
    assert code == 1 and output.startswith(b"which-trail: bad.walk, line 2: "), output
    assert b"\x1b" not in output, "the screen opened"

"""Runs the built program on a terminal of its own, for the scripts in this folder."""
import fcntl
import os
import pty
import re
import select
import struct
import subprocess
import termios


class Program:
    def __init__(self, arguments, columns, rows):
        self.terminal, theirs = pty.openpty()
        fcntl.ioctl(theirs, termios.TIOCSWINSZ, struct.pack("HHHH", rows, columns, 0, 0))
        self.process = subprocess.Popen(
            [os.environ["PROGRAM"], *arguments],
            stdin=theirs,
            stdout=theirs,
            stderr=theirs,
            start_new_session=True,
            preexec_fn=lambda: fcntl.ioctl(0, termios.TIOCSCTTY, 0),
        )

    def __enter__(self):
        return self

    def __exit__(self, *_):
        self.process.kill()

    def expect(self, keys, text):
        """Types keys and then Ctrl-L, so that the whole screen is sent and not just what changed."""
        if keys:
            os.write(self.terminal, keys + b"\x0c")
        wanted, output = text.replace(" ", "").encode(), b""
        while wanted not in re.sub(rb"\x1b\[[0-9;?]*[A-Za-z]| ", b"", output):
            assert select.select([self.terminal], [], [], 45)[0], f"it didn't show {text!r}"
            output += os.read(self.terminal, 1 << 16)

    def finish(self, keys=b""):
        """Types keys, and returns the exit code and the rest of the output."""
        os.write(self.terminal, keys)
        output = b""

        # Keep reading, since it can't end while the terminal's buffer is full.
        for _ in range(300):
            has_ended = self.process.poll() is not None
            if select.select([self.terminal], [], [], 0.1)[0]:
                output += os.read(self.terminal, 1 << 16)
            elif has_ended:
                break
        return self.process.wait(10), output

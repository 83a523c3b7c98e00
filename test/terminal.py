"""Runs the built program on a terminal of its own, for the scripts in this folder."""
import os
import pty
import re
import subprocess
import termios

PROGRAM = os.path.abspath(os.environ["PROGRAM"])

RIGHT = "\x1b[C"
END = "\x1b[F"
CLEAR_LINE = "\x15"
ESCAPE = "\x1b"


def paste(text):
    return f"\x1b[200~{text}\x1b[201~"


def to_ticket(seats, key=" "):
    """Goes to a table of this size by `key`, and past all of its talk."""
    return key + " " * (seats + seats // 2 + 1)


def send_blank(seats):
    return "\r" * (seats + 1)


class Drill:
    """A drill at 80 by 24. Its `with` block starts at the welcome, and kills it if it's still running
    at the end. No wait has a limit, so a script sets an alarm."""

    def __init__(self, *arguments, cwd=None, stderr=None):
        self.ours, self.theirs = pty.openpty()
        termios.tcsetwinsize(self.theirs, (24, 80))
        self.process = subprocess.Popen(
            [PROGRAM, *arguments],
            cwd=cwd,
            stdin=self.theirs,
            stdout=self.theirs,
            stderr=stderr or self.theirs,
        )

    def __enter__(self):
        self.wait_for(r"(?s)Menu.*quit")
        return self

    def __exit__(self, *_):
        self.process.kill()
        self.process.wait()
        os.close(self.ours)
        os.close(self.theirs)

    def wait_for(self, pattern):
        """Returns what the drill writes from now until that matches `pattern`."""
        output = b""
        while not re.search(pattern.encode(), output):
            output += os.read(self.ours, 65536)
        return output.decode(errors="replace")

    def press(self, keys, until):
        with open(self.ours, "wb", closefd=False) as keyboard:
            keyboard.write(keys.encode())
        return self.wait_for(until)

    def is_terminal_put_back(self):
        return bool(termios.tcgetattr(self.theirs)[3] & termios.ECHO)

#!/usr/bin/env python3
"""Changes a record of 20,000 tickets under the built program, and then stops that by a signal."""
import json
import os
import pathlib
import signal
import subprocess
import tempfile

from terminal import Drill

signal.alarm(120)
folder = tempfile.TemporaryDirectory()
path = pathlib.Path(folder.name, "ana")

entry = dict(date="2027-01-07", seats=8, next_size=8, is_perfect=True, dietary_missed=0)
entry["remarks"] = [{"kind": "cancellation", "is_lost": False}] * 13
line = json.dumps(entry, separators=(",", ":")) + "\n"
mine = "table-order record 1\n" + line * 20_000
other = mine.replace("2027", "2026", 1)


def stop_after(change):
    """Returns what the drill said on standard error."""
    path.write_text(mine)
    with Drill("--record", "ana", cwd=folder.name, stderr=subprocess.PIPE) as drill:
        change()
        drill.process.terminate()
        assert drill.process.wait() == -signal.SIGTERM
        return drill.process.stderr.read().decode()


def overwrite_keeping_size_and_time():
    before = path.stat()
    path.write_text(other)
    os.utime(path, ns=(before.st_atime_ns, before.st_mtime_ns))


assert stop_after(path.unlink) == ""
assert path.read_text() == mine
assert stop_after(lambda: os.truncate(path, 100)) == ""
assert path.read_text() == mine

said = stop_after(overwrite_keeping_size_and_time)
assert said == "table-order: not every ticket was saved: something else has taken the place of ana\n", said
assert path.read_text() == other

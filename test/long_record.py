#!/usr/bin/env python3
"""Runs the built program on a record of 20,000 tickets, with a real lock, a real failed write and a
real kill."""
import datetime
import json
import os
import pty
import re
import resource
import signal
import subprocess
import tempfile
import termios

signal.alarm(60)
folder = tempfile.TemporaryDirectory()
path = os.path.join(folder.name, "r")
command = [os.path.abspath(os.environ["PROGRAM"]), "--record", path]

# Ten tickets a day, each of which lost a cancellation: the kind that takes longest to invent.
with open(path, "w") as record:
    record.write("table-order record 1\n")
    for number in range(20_000):
        date = datetime.date(2020, 1, 1) + datetime.timedelta(days=number // 10)
        remarks = [{"kind": "cancellation", "is_lost": at == 0} for at in range(13)]
        entry = dict(date=str(date), seats=8, next_size=8, is_perfect=False, dietary_missed=0)
        record.write(json.dumps(dict(entry, remarks=remarks)) + "\n")

ours, theirs = pty.openpty()
termios.tcsetwinsize(theirs, (24, 80))
drill = subprocess.Popen(command + ["--seed", "1"], stdin=theirs, stdout=theirs, stderr=theirs)


def press(keys, pattern):
    os.write(ours, keys)
    output = b""
    while not re.search(pattern, output):
        output += os.read(ours, 65536)


def expect_tickets(count):
    report = subprocess.run(command + ["--report"], capture_output=True, text=True, check=True)
    assert f"Perfect tickets: 0 of {count}\n" in report.stdout, report.stdout[:200]
    assert report.stdout.endswith("2020-01-01: dietary missed 0, perfect 0 of 10, largest perfect table none\n")


try:
    press(b"", rb"Menu")
    second = subprocess.run(command, capture_output=True, text=True)
    assert second.returncode == 1 and "in use" in second.stderr, second

    # Only Linux can limit a running program's files.
    can_limit = hasattr(resource, "prlimit")
    if can_limit:
        usual = resource.prlimit(drill.pid, resource.RLIMIT_FSIZE)
        resource.prlimit(drill.pid, resource.RLIMIT_FSIZE, (os.path.getsize(path) + 30, usual[1]))
    press(b" " * 14 + b"\r" * 9, rb"Not saved" if can_limit else rb"Replay")
    expect_tickets(20_000 if can_limit else 20_001)
    if can_limit:
        resource.prlimit(drill.pid, resource.RLIMIT_FSIZE, usual)

    press(b"p", rb"Remark 1 of 11")
    press(b" " * 11 + b"\r" * 8 + b"\x1b[C" * 3, rb"20002")
    press(b"\x1b[F", rb"2020-01-01")
finally:
    drill.kill()
    drill.wait()

expect_tickets(20_002)

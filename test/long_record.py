#!/usr/bin/env python3
"""Runs the built program on a record of 20,000 tickets, with a real lock, a real failed write and a
real kill."""
import datetime
import json
import os
import resource
import signal
import subprocess
import tempfile

from terminal import END, PROGRAM, RIGHT, Drill, send_blank, to_ticket

signal.alarm(60)
folder = tempfile.TemporaryDirectory()
path = os.path.join(folder.name, "r")
command = [PROGRAM, "--record", path]

# Ten tickets a day, each of which lost a cancellation: the kind that takes longest to invent.
with open(path, "w") as record:
    record.write("table-order record 1\n")
    for number in range(20_000):
        date = datetime.date(2020, 1, 1) + datetime.timedelta(days=number // 10)
        remarks = [{"kind": "cancellation", "is_lost": at == 0} for at in range(13)]
        entry = dict(date=str(date), seats=8, next_size=8, is_perfect=False, dietary_missed=0)
        record.write(json.dumps(dict(entry, remarks=remarks)) + "\n")


def expect_tickets(count):
    report = subprocess.run(command + ["--report"], capture_output=True, text=True, check=True)
    assert f"Perfect tickets: 0 of {count}\n" in report.stdout, report.stdout[:200]
    assert report.stdout.endswith("2020-01-01: dietary missed 0, perfect 0 of 10, largest perfect table none\n")


with Drill("--record", path, "--seed", "1") as drill:
    second = subprocess.run(command, capture_output=True, text=True)
    assert second.returncode == 1 and "in use" in second.stderr, second

    # Only Linux can limit a running program's files.
    can_limit = hasattr(resource, "prlimit")
    pid = drill.process.pid
    if can_limit:
        usual = resource.prlimit(pid, resource.RLIMIT_FSIZE)
        resource.prlimit(pid, resource.RLIMIT_FSIZE, (os.path.getsize(path) + 30, usual[1]))
    drill.press(to_ticket(8) + send_blank(8), until="Not saved" if can_limit else "Replay")
    expect_tickets(20_000 if can_limit else 20_001)
    if can_limit:
        resource.prlimit(pid, resource.RLIMIT_FSIZE, usual)

    drill.press("p", until="Remark 1 of 11")
    drill.press(to_ticket(7, key="") + send_blank(7) + RIGHT * 3, until="20002")
    drill.press(END, until="2020-01-01")
    drill.process.kill()

expect_tickets(20_002)

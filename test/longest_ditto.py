#!/usr/bin/env python3
"""Sends the built program the longest circle of dittos, on very long lines, and then mends it into
the longest chain."""
import os
import pty
import re
import signal
import subprocess
import termios

signal.alarm(60)
ours, theirs = pty.openpty()
termios.tcsetwinsize(theirs, (24, 80))
command = [os.environ["PROGRAM"], "--seats", "8", "--seed", "1"]
drill = subprocess.Popen(command, stdin=theirs, stdout=theirs, stderr=theirs)


def wait_for(pattern):
    output = b""
    while not re.search(pattern, output):
        output += os.read(ours, 65536)
    return output


wait_for(rb"Menu")
os.write(ours, b" " * 14)
wait_for(rb"Kitchen")
for seat in range(1, 9):
    line = f"={seat % 8 + 1}" + " -ng ng" * 1000
    with open(ours, "wb", closefd=False) as keys:
        keys.write(f"\x1b[200~{line}\x1b[201~\r".encode())
    wait_for(rb"waiting|leads|garlic")
os.write(ours, b"\r")
wait_for(rb"Not sent")
os.write(ours, b"8\x15np ns gf vg xc xe xn ng\r\r")
wait_for(rb"Replay")
os.write(ours, b"\x1b")
summary = wait_for(rb"Changes \d+/64\r\n")
assert b"Dietary requests missed: 0\r\nPerfect tickets: 0 of 1\r\n" in summary, summary
assert drill.wait() == 0

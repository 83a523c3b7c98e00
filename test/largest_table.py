#!/usr/bin/env python3
"""Sends the built program the worst ticket for the largest table, with a very long line in it."""
import os
import pty
import re
import signal
import subprocess
import termios

signal.alarm(60)
ours, theirs = pty.openpty()
termios.tcsetwinsize(theirs, (24, 80))
command = [os.environ["PROGRAM"], "--seats", "8", "--seed", "1"]
drill = subprocess.Popen(command, stdin=theirs, stdout=theirs, stderr=theirs)


def wait_for(pattern):
    output = b""
    while not re.search(pattern, output):
        output += os.read(ours, 65536)
    return output


wait_for(rb"Menu")
os.write(ours, b" " * 14)
wait_for(rb"Kitchen")
every_change = b"np ns gf vg xc xe xn ng "
os.write(ours, every_change * 40 + (every_change + b"\r") * 8 + b"\r")
wait_for(rb"Replay")
os.write(ours, b"\x1b")
summary = wait_for(rb"Changes \d+/64\r\n")
assert b"Dietary requests missed: 0\r\nPerfect tickets: 0 of 1\r\n" in summary, summary
assert drill.wait() == 0
assert termios.tcgetattr(theirs)[3] & termios.ECHO, "the terminal wasn't put back"

#!/usr/bin/env python3
"""Sends the built program the worst ticket for the largest table, with a very long line in it."""
import signal

from terminal import ESCAPE, Drill, to_ticket

signal.alarm(60)
every_change = "np ns gf vg xc xe xn ng "

with Drill("--seats", "8", "--seed", "1") as drill:
    drill.press(to_ticket(8), until="Kitchen")
    drill.press(every_change * 40 + (every_change + "\r") * 8 + "\r", until="Replay")
    summary = drill.press(ESCAPE, until=r"Changes \d+/64\r\n")
    assert "Dietary requests missed: 0\r\nPerfect tickets: 0 of 1\r\n" in summary, summary
    assert drill.process.wait() == 0
    assert drill.is_terminal_put_back()

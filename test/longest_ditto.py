#!/usr/bin/env python3
"""Sends the built program the longest circle of dittos, on very long lines, and then mends it into
the longest chain."""
import signal

from terminal import CLEAR_LINE, ESCAPE, Drill, paste, to_ticket

signal.alarm(60)

with Drill("--seats", "8", "--seed", "1") as drill:
    drill.press(to_ticket(8), until="Kitchen")
    for seat in range(1, 9):
        line = f"={seat % 8 + 1}" + " -ng ng" * 1000
        drill.press(paste(line) + "\r", until="waiting|leads|garlic")
    drill.press("\r", until="Not sent")
    drill.press(f"8{CLEAR_LINE}np ns gf vg xc xe xn ng\r\r", until="Replay")
    summary = drill.press(ESCAPE, until=r"Changes \d+/64\r\n")
    assert "Dietary requests missed: 0\r\nPerfect tickets: 0 of 1\r\n" in summary, summary
    assert drill.process.wait() == 0

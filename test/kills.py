#!/usr/bin/env python3
"""Kills the watcher again and again while lines go to a deleted log, and then leaves it a backlog."""
import os
import random
import time

from helpers import *

log = open("busy.log", "ab", buffering=0)
write_config([plain_entry("busy")])
watcher = start_watcher()
os.remove("busy.log")

# The pieces end anywhere, so most looks find part of a line.
rng = random.Random(1)
text = "".join(f"{number} {'x' * rng.randrange(200)}\n" for number in range(100_000)).encode()
written = 0
while written < len(text):
    piece = text[written:written + rng.randrange(1, 40_000)]
    written += log.write(piece)
    time.sleep(0.005)
    if rng.random() < 0.08:
        stop(watcher)
        watcher = start_watcher()

wait_for("every line", lambda: "100,000 lines rescued" in report())
assert rescued("busy").encode() == text

# One line of 100 MB and a million short ones are waiting when the watcher is told to stop.
backlog = b"y" * 100_000_000 + b"\n" + b"a short line\n" * 1_000_000
log.write(backlog)
watcher.terminate()
assert watcher.wait(120) == 0
assert rescued("busy").encode() == text + backlog

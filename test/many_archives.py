#!/usr/bin/env python3
"""Restarts the watcher after a rotation of 500 logs, in a folder with a year of their archives."""
import atexit
import os
import shutil
import time

from helpers import *

NAMES = [f"s{number}" for number in range(500)]

os.mkdir("logs")
atexit.register(shutil.rmtree, path("logs"))
for name in NAMES:
    write(f"logs/{name}.log", "line\n")
    for day in range(365):
        open(f"logs/{name}.log-{20260001 + day}.gz", "w").close()
write_config([plain_entry(name, [f"logs/{name}.log"]) for name in NAMES], poll="1s")

wait_to_run_alone()
watcher = start_watcher()
watcher.terminate()
assert watcher.wait(30) == 0
for name in NAMES:
    os.rename(f"logs/{name}.log", f"logs/{name}.log-20270109")
    write(f"logs/{name}.log", "")

started_at = time.monotonic()
start_watcher()
listed = entries()
delay = time.monotonic() - started_at
print(f"the report listed them after {delay:.1f} s")
assert len(listed) == len(NAMES) and ("retired", "lost track") not in listed, listed
assert delay < 5, delay
expect_rescue_from_a_brief_log("s0", "logs/s0.log")

#!/usr/bin/env python3
"""Rotates the logs of 200 services at once, on a machine with 50,000 open sockets."""
import atexit
import os
import signal
import socket
import time

from helpers import *
from service import Service

NAMES = [f"s{number}" for number in range(200)]


def start_fork(name):
    pid = os.fork()
    if pid == 0:
        try:
            _sockets = [socket.socket(socket.AF_UNIX) for _ in range(250)]
            Service(name, period=0.2).run(120)
        finally:
            os._exit(0)
    atexit.register(os.kill, pid, signal.SIGKILL)


def signal_times():
    return [hups(name) for name in NAMES]


wait_to_run_alone()
for name in NAMES:
    start_fork(name)
wait_for("the services to start", lambda: all(read(name + ".pid") for name in NAMES))
write("q.log", "")
services = [entry(name, grace="1s", remedies=[{"signal": "HUP"}]) for name in NAMES]
write_config(services + [plain_entry("q")], hold="24h", poll="1s")
start_watcher()

rotated_at = time.monotonic()
for name in NAMES:
    rotate(name)
wait_for("the first signal", lambda: any(signal_times()))
time.sleep(5)
expect_rescue_from_a_brief_log("q", "q.log")

assert all(len(times) == 1 for times in signal_times()), signal_times()
delay = max(times[0] for times in signal_times()) - rotated_at
print(f"the last signal came after {delay:.1f} s")
assert delay < 15, delay
wait_for("every switch", lambda: report().count("SIGHUP: worked") == len(NAMES))

#!/usr/bin/env python3
"""Rotates the logs of 200 services at once, on a machine with 50,000 open sockets."""
import socket

from helpers import *

NAMES = [f"s{number}" for number in range(200)]


def serve(name):
    signal.pthread_sigmask(signal.SIG_BLOCK, [signal.SIGHUP])
    _sockets = [socket.socket(socket.AF_UNIX) for _ in range(250)]
    log = open(name + ".log", "ab", buffering=0)
    write(name + ".pid", f"{os.getpid()}\n")

    # It ends by itself, in case the test is killed.
    end = time.monotonic() + 120
    while time.monotonic() < end:
        log.write(b"line\n")
        if signal.sigtimedwait([signal.SIGHUP], 0.2):
            write(name + ".signals", f"{time.monotonic()}\n")
            log = open(name + ".log", "ab", buffering=0)


def start_fork(name):
    pid = os.fork()
    if pid == 0:
        try:
            serve(name)
        finally:
            os._exit(0)
    atexit.register(os.kill, pid, signal.SIGKILL)


def signal_times():
    return [[float(line) for line in read(name + ".signals").split()] for name in NAMES]


wait_to_run_alone()
for name in NAMES:
    start_fork(name)
wait_for("the services to start", lambda: all(read(name + ".pid") for name in NAMES))
write("q.log", "")
services = [{"name": name, "logs": [path(name + ".log")], "pid_file": path(name + ".pid"),
             "grace": "1s", "remedies": [{"signal": "HUP"}]} for name in NAMES]
write_config(services + [{"name": "q", "logs": [path("q.log")]}], hold="24h", poll="1s")
start_watcher()

rotated_at = time.monotonic()
for name in NAMES:
    os.rename(name + ".log", name + ".log.1")
    write(name + ".log", "")
wait_for("the first signal", lambda: any(signal_times()))
time.sleep(5)
expect_rescue_from_a_brief_log("q", "q.log")

assert all(len(times) == 1 for times in signal_times()), signal_times()
delay = max(times[0] for times in signal_times()) - rotated_at
print(f"the last signal came after {delay:.1f} s")
assert delay < 15, delay
wait_for("every switch", lambda: report().count("SIGHUP: worked") == len(NAMES))

"""Plays service `a`, which has a pid file and a.log, and perhaps b.log too.

Run as a program, this is the service. Imported, it starts and configures one.
"""
import json
import os
import signal
import sys
import time

LINE = b"x" * 99 + b"\n"


def serve(busy=("a",), idle=(), dies_on_hup=False):
    """Writes a line to each busy log every 40 ms. SIGHUP reopens a.log, and SIGUSR1 every log."""
    def reopen(name):
        logs[name] = open(name + ".log", "ab", buffering=0)

    logs = {}
    signal.pthread_sigmask(signal.SIG_BLOCK, [signal.SIGHUP, signal.SIGUSR1])
    for name in [*busy, *idle]:
        reopen(name)
    logs["a"].write(LINE * 20)
    with open("a.new", "w") as pid_file:
        pid_file.write(f"{os.getpid()}\n")
    os.rename("a.new", "a.pid")

    # It ends by itself, in case the test is killed.
    end = time.monotonic() + 120
    while time.monotonic() < end:
        for name in busy:
            logs[name].write(LINE)
        received = signal.sigtimedwait([signal.SIGHUP, signal.SIGUSR1], 0.04)
        if received and received.si_signo == signal.SIGHUP:
            with open("a.signals", "a") as signals:
                signals.write("HUP\n")
            if dies_on_hup:
                return
            reopen("a")
        elif received:
            for name in logs:
                reopen(name)


if __name__ == "__main__":
    sys.exit(serve(**json.loads(sys.argv[1])))

from helpers import *

HUP = {"signal": "HUP", "wait": "700ms"}


def command_for(**behavior):
    return [sys.executable, os.path.abspath(__file__), json.dumps(behavior)]


def start_a(**behavior):
    process = start(command_for(**behavior))
    wait_for("the service to start", lambda: read("a.pid") == f"{process.pid}\n")
    return process


def watch_a(logs=("a",), remedy=HUP, **settings):
    write_config([{"name": "a", "logs": [path(name + ".log") for name in logs],
                   "pid_file": path("a.pid"), "grace": "500ms", "remedies": [remedy], **settings}])
    return start_watcher()


def rotate(*names):
    for name in names:
        os.rename(name + ".log", name + ".log.1")
        write(name + ".log", "")


def delete(name):
    os.remove(name + ".log")
    write(name + ".log", "")


def summary():
    """The exit code, the service's health, and then each log's standings and remedies."""
    result = run_report()
    found = re.findall(r"^(?:a: | +retired \S+ | +remedy \d+ at \S+ )(.*)", result.stdout, re.M)
    return (result.returncode, *found)


def expect(*expected):
    wait_for(expected, lambda: summary() == expected, 30)

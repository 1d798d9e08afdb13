#!/usr/bin/env python3
"""Tries the deleted limit on real files. In each case, the case's own process is the service."""
import os
import signal
import time

from helpers import *


def configure(**settings):
    service = {"name": "a", "logs": [path("a.log")], "pid_file": path("a.pid"), "grace": "10m",
               "deleted_limit": 1000, "remedies": [{"signal": "HUP", "wait": "700ms"}], **settings}
    write_config([{name: value for name, value in service.items() if value is not None}])


class Service:
    """Writes numbered lines of 100 bytes, and reopens its log on SIGHUP."""

    def __init__(self, lines=20, **settings):
        self.log = open("a.log", "ab", buffering=0)
        self.lines = self.signals = 0
        signal.pthread_sigmask(signal.SIG_BLOCK, [signal.SIGHUP])
        write("a.pid", f"{os.getpid()}\n")
        configure(**settings)
        for _ in range(lines):
            self.write_line()

    def write_line(self):
        self.lines += 1
        self.log.write(b"%099d\n" % self.lines)

    def pause(self, seconds):
        if signal.sigtimedwait([signal.SIGHUP], seconds):
            self.signals += 1
            self.on_signal()

    def on_signal(self):
        self.log.close()
        self.log = open("a.log", "ab", buffering=0)


def delete_log():
    os.remove("a.log")
    write("a.log", "")


def quiet_over_the_limit():
    _service = Service(lines=12, remedies=[])
    delete_log()
    watcher = start_watcher()
    expect_report(1, "a: over its limit\n", "deleted file still open: 1200 bytes, over the limit of 1000\n")
    stop(watcher)
    configure(remedies=[], deleted_limit=1200)
    start_watcher()
    expect_report(0, "a: quiet\n", "deleted file still open: 1200 bytes\n")
    assert "the limit" not in report()


run_cases([quiet_over_the_limit])

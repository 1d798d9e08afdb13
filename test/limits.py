#!/usr/bin/env python3
"""Tries the deleted limit on real files. In each case, the case's own process is the service.

The grace is far longer than any wait here, so a remedy that comes at all has come early.
"""
import os
import signal
import time

from helpers import *


def configure(**settings):
    service = {"name": "a", "logs": [path("a.log")], "pid_file": path("a.pid"), "grace": "10m",
               "deleted_limit": 1000, "remedies": [{"signal": "HUP", "wait": "700ms"}], **settings}
    write_config([{name: value for name, value in service.items() if value is not None}])


class Service:
    """Writes numbered lines of 100 bytes, and reopens its log on SIGHUP."""

    def __init__(self, lines=20, **settings):
        self.log = open("a.log", "ab", buffering=0)
        self.lines = self.signals = 0
        signal.pthread_sigmask(signal.SIG_BLOCK, [signal.SIGHUP])
        write("a.pid", f"{os.getpid()}\n")
        configure(**settings)
        for _ in range(lines):
            self.write_line()

    def write_line(self):
        self.lines += 1
        self.log.write(b"%099d\n" % self.lines)

    def pause(self, seconds):
        if signal.sigtimedwait([signal.SIGHUP], seconds):
            self.signals += 1
            self.on_signal()

    def on_signal(self):
        self.log.close()
        self.log = open("a.log", "ab", buffering=0)

    def write_for(self, seconds):
        end = time.monotonic() + seconds
        while time.monotonic() < end:
            self.write_line()
            self.pause(0.04)

    def write_until(self, part):
        def is_shown():
            self.write_for(0.1)
            return part in report()
        wait_for(part, is_shown, 30)

    def expect_one_remedy(self, event="retired"):
        self.write_until("SIGHUP: worked")
        self.write_for(1)
        expect_report(0, "a: ok")
        assert self.signals == 1 and entries() == [(event, "switched")]


def numbers_in(text):
    return [int(line) for line in text.splitlines()]


def delete_log():
    os.remove("a.log")
    write("a.log", "")


def large_when_deleted():
    service = Service()
    start_watcher()
    delete_log()
    service.expect_one_remedy()
    assert numbers_in(rescued("a") + read("a.log")) == list(range(21, service.lines + 1))


def no_limit_until_a_restart():
    service = Service(deleted_limit=None)
    watcher = start_watcher()
    delete_log()
    service.write_for(3)
    expect_report(1, "a: left behind")
    assert service.signals == 0 and "the limit" not in report()
    stop(watcher)
    configure()
    start_watcher()
    service.expect_one_remedy()
    assert numbers_in(rescued("a") + read("a.log")) == list(range(21, service.lines + 1))


def with_a_name(keep=lambda: os.rename("a.log", "a.log.1"), name="a.log.1"):
    service = Service()
    start_watcher()
    keep()
    write("a.log", "")
    service.write_for(3)
    expect_report(1, "a: left behind")
    assert service.signals == 0 and "the limit" not in report()
    os.remove(name)
    service.expect_one_remedy()


def with_a_hard_link_elsewhere():
    os.mkdir("other")
    with_a_name(lambda: (os.link("a.log", "other/kept"), os.remove("a.log")), "other/kept")


def grows_past_the_limit():
    service = Service(lines=0, deleted_limit=5000)
    start_watcher()
    delete_log()
    for _ in range(50):
        service.write_line()
        service.pause(0.04)
    service.pause(2)
    expect_report(1, "deleted file still open: 5000 bytes\n")
    assert service.signals == 0
    service.expect_one_remedy()


def large_when_found():
    service = Service(backlog=0)
    delete_log()
    start_watcher()
    service.expect_one_remedy("found")


def quiet_with_a_remedy():
    service = Service()
    start_watcher()
    delete_log()
    service.pause(3)
    expect_report(1, "a: over its limit")
    assert service.signals == 0


def silenced_by_an_early_remedy():
    """Coming back after the wait isn't the remedy's doing, even within the grace."""
    service = Service()
    service.on_signal = service.log.close
    start_watcher()
    delete_log()
    wait_for("the signal", lambda: service.write_line() or service.pause(0.04) or service.signals)
    wait_for("the file to be let go", lambda: saved_log()["past"], 30)
    expect_report(1, "a: stopped writing")
    Service.on_signal(service)
    service.write_until("a: ok")
    assert entries() == [("retired", "stopped")] and "worked" not in report()


def quiet_over_the_limit():
    _service = Service(lines=12, remedies=[])
    delete_log()
    watcher = start_watcher()
    expect_report(1, "a: over its limit\n", "deleted file still open: 1200 bytes, over the limit of 1000\n")
    stop(watcher)
    configure(remedies=[], deleted_limit=1200)
    start_watcher()
    expect_report(0, "a: quiet\n", "deleted file still open: 1200 bytes\n")
    assert "the limit" not in report()


run_cases([
    large_when_deleted, no_limit_until_a_restart, with_a_name, with_a_hard_link_elsewhere,
    grows_past_the_limit, large_when_found, quiet_with_a_remedy, silenced_by_an_early_remedy,
    quiet_over_the_limit])

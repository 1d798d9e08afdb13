#!/usr/bin/env python3
"""Tries the deleted limit on real files. In each case, the case's own process is the service.

The grace is far longer than any wait here, so a remedy that comes at all has come early.
"""
import functools
import os

from helpers import *
from service import Service

configure = functools.partial(configure, grace="10m", deleted_limit=1000)


def begin(lines=20, on_hup="reopen", **settings):
    configure(**settings)
    return Service(lines=lines, period=0.04, on_hup=on_hup)


def write_until(service, part):
    wait_for(part, lambda: service.run(0.1) or part in report(), 30)


def expect_one_remedy(service, event="retired"):
    write_until(service, "SIGHUP: worked")
    service.run(1)
    expect_report(0, "a: ok")
    assert len(hups()) == 1 and entries() == [(event, "switched")]


def large_when_deleted():
    service = begin()
    start_watcher()
    delete()
    expect_one_remedy(service)
    assert numbers_in(rescued("a") + read("a.log")) == list(range(21, service.lines + 1))


def no_limit_until_a_restart():
    service = begin(deleted_limit=None)
    watcher = start_watcher()
    delete()
    service.run(3)
    expect_report(1, "a: left behind")
    assert not hups() and "the limit" not in report()
    stop(watcher)
    configure()
    start_watcher()
    expect_one_remedy(service)
    assert numbers_in(rescued("a") + read("a.log")) == list(range(21, service.lines + 1))


def with_a_name(keep=lambda: os.rename("a.log", "a.log.1"), name="a.log.1"):
    service = begin()
    start_watcher()
    keep()
    write("a.log", "")
    service.run(3)
    expect_report(1, "a: left behind")
    assert not hups() and "the limit" not in report()
    os.remove(name)
    expect_one_remedy(service)


def with_a_hard_link_elsewhere():
    os.mkdir("other")
    with_a_name(lambda: (os.link("a.log", "other/kept"), os.remove("a.log")), "other/kept")


def grows_past_the_limit():
    service = begin(lines=0, deleted_limit=5000)
    start_watcher()
    delete()
    for _ in range(50):
        service.write_line()
        service.pause(0.04)
    service.pause(2)
    expect_report(1, "deleted file still open: 5000 bytes\n")
    assert not hups()
    expect_one_remedy(service)


def large_when_found():
    service = begin(backlog=0)
    delete()
    start_watcher()
    expect_one_remedy(service, "found")


def quiet_with_a_remedy():
    service = begin()
    start_watcher()
    delete()
    service.pause(3)
    expect_report(1, "a: over its limit")
    assert not hups()


def silenced_by_an_early_remedy():
    """Coming back after the wait isn't the remedy's doing, even within the grace."""
    service = begin(on_hup="close")
    start_watcher()
    delete()
    wait_for("the signal", lambda: service.run(0.04) or hups())
    wait_for("the file to be let go", lambda: service.pause(0) or saved_log()["past"], 30)
    expect_report(1, "a: stopped writing")
    service.reopen()
    write_until(service, "a: ok")
    assert entries() == [("retired", "stopped")] and "worked" not in report()


def quiet_over_the_limit():
    _service = begin(lines=12, remedies=[])
    delete()
    watcher = start_watcher()
    expect_report(1, "a: over its limit\n", "deleted file still open: 1200 bytes, over the limit of 1000\n")
    stop(watcher)
    configure(remedies=[], deleted_limit=1200)
    start_watcher()
    expect_report(0, "a: quiet\n", "deleted file still open: 1200 bytes\n")
    assert "the limit" not in report()


run_cases([
    large_when_deleted, no_limit_until_a_restart, with_a_name, with_a_hard_link_elsewhere,
    grows_past_the_limit, large_when_found, quiet_with_a_remedy, silenced_by_an_early_remedy,
    quiet_over_the_limit])

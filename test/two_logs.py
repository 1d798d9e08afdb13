#!/usr/bin/env python3
"""Checks the report on a real service whose two logs fare differently."""
import time

from helpers import *

BOTH = ["a.log", "b.log"]
BUSY = {"lines": 20, "busy_logs": ["b"]}
IDLE = {"lines": 20, "idle_logs": ["b"]}


def wait_for_signal():
    wait_for("the signal", hups)


def expect_credit_for_a_alone():
    expect(0, "ok", "switched", "SIGHUP: worked", "switched", "SIGHUP: didn't help")
    assert len(hups()) == 1


def hurried_by_the_limit(**options):
    """b.log's old file still has its grace when a.log's brings on the signal."""
    service = start_service(**BUSY, **options)
    watch(logs=BOTH, grace="1m", deleted_limit=1000)
    rotate("b")
    wait_for("the rotation", lambda: "retired" in report())
    delete("a")
    wait_for_signal()
    time.sleep(4)
    return service


def grows_after_the_wait():
    reopen_all(hurried_by_the_limit())
    expect_credit_for_a_alone()


def rotated_later_and_grows_after_the_wait():
    service = start_service(**BUSY)
    watch(logs=BOTH, grace="4s")
    rotate("a")
    time.sleep(3.5)
    rotate("b")
    time.sleep(3)
    reopen_all(service)
    expect_credit_for_a_alone()


def killed_and_started_by_hand():
    hurried_by_the_limit(on_hup="exit")
    start_service(**BUSY)
    expect(0, "ok", "stopped", "SIGHUP: no switch seen", "switched", "SIGHUP: no switch seen")


def keeps_its_idle_log():
    service = start_service(**IDLE)
    watch(logs=BOTH)
    rotate("b")
    rotate("a")
    wait_for_signal()
    time.sleep(3)
    expect(1, "partly switched", "switched", "SIGHUP: worked", "quiet", "SIGHUP: no switch seen")
    reopen_all(service)
    wait_for("the switch", lambda: summary()[:2] == (0, "ok"), 30)
    assert len(hups()) == 1


def only_the_idle_log_is_rotated():
    start_service(**IDLE)
    watch(logs=BOTH)
    rotate("b")
    time.sleep(4)
    expect(0, "quiet", "quiet")
    assert not hups()


def the_idle_log_is_rotated_after_a_switch():
    start_service(**IDLE)
    watch(logs=BOTH)
    rotate("a")
    expect(0, "ok", "switched", "SIGHUP: worked")
    time.sleep(3)
    rotate("b")
    time.sleep(4)
    expect(0, "quiet", "switched", "SIGHUP: worked", "quiet")
    assert len(hups()) == 1


STOPPED = ("stopped", "SIGTERM: no switch seen") * 2


def killed_with_an_idle_log():
    start_service(**IDLE)
    watch(logs=BOTH, remedies=[{"signal": "TERM", "wait": "700ms"}])
    rotate("b")
    rotate("a")
    wait_for("both rotations to end", lambda: read("watcher.err").count(": stopped, with") == 2)
    expect(1, "stopped writing", *STOPPED)


def comes_back_to_both_logs():
    killed_with_an_idle_log()
    start_service(**IDLE)
    expect(0, "ok", *STOPPED)


def never_comes_back_to_its_idle_log():
    killed_with_an_idle_log()
    start_service(lines=20)
    time.sleep(3)
    assert summary() == (1, "stopped writing", *STOPPED)


run_cases([
    grows_after_the_wait, rotated_later_and_grows_after_the_wait, killed_and_started_by_hand,
    keeps_its_idle_log, only_the_idle_log_is_rotated, the_idle_log_is_rotated_after_a_switch,
    comes_back_to_both_logs, never_comes_back_to_its_idle_log])

#!/usr/bin/env python3
"""Checks the report on a real service whose two logs fare differently."""
from service_a import *

BOTH = ("a", "b")


def reopen_all(service):
    service.send_signal(signal.SIGUSR1)


def wait_for_signal():
    wait_for("the signal", lambda: read("a.signals"))


def expect_credit_for_a_alone():
    expect(0, "ok", "switched", "SIGHUP: worked", "switched", "SIGHUP: didn't help")
    assert read("a.signals") == "HUP\n"


def hurried_by_the_limit(**behavior):
    """b.log's old file still has its grace when a.log's brings on the signal."""
    service = start_a(busy=BOTH, **behavior)
    watch_a(BOTH, grace="1m", deleted_limit=1000)
    rotate("b")
    wait_for("the rotation", lambda: "retired" in report())
    delete("a")
    wait_for_signal()
    time.sleep(4)
    return service


def grows_after_the_wait():
    reopen_all(hurried_by_the_limit())
    expect_credit_for_a_alone()


def rotated_later_and_grows_after_the_wait():
    service = start_a(busy=BOTH)
    watch_a(BOTH, grace="4s")
    rotate("a")
    time.sleep(3.5)
    rotate("b")
    time.sleep(3)
    reopen_all(service)
    expect_credit_for_a_alone()


def killed_and_started_by_hand():
    hurried_by_the_limit(dies_on_hup=True)
    start_a(busy=BOTH)
    expect(0, "ok", "stopped", "SIGHUP: no switch seen", "switched", "SIGHUP: no switch seen")


def keeps_its_idle_log():
    service = start_a(idle=["b"])
    watch_a(BOTH)
    rotate("b", "a")
    wait_for_signal()
    time.sleep(3)
    expect(1, "partly switched", "switched", "SIGHUP: worked", "quiet", "SIGHUP: no switch seen")
    reopen_all(service)
    wait_for("the switch", lambda: summary()[:2] == (0, "ok"), 30)
    assert read("a.signals") == "HUP\n"


def only_the_idle_log_is_rotated():
    start_a(idle=["b"])
    watch_a(BOTH)
    rotate("b")
    time.sleep(4)
    expect(0, "quiet", "quiet")
    assert read("a.signals") == ""


def the_idle_log_is_rotated_after_a_switch():
    start_a(idle=["b"])
    watch_a(BOTH)
    rotate("a")
    expect(0, "ok", "switched", "SIGHUP: worked")
    time.sleep(3)
    rotate("b")
    time.sleep(4)
    expect(0, "quiet", "switched", "SIGHUP: worked", "quiet")
    assert read("a.signals") == "HUP\n"


STOPPED = ("stopped", "SIGTERM: no switch seen") * 2


def killed_with_an_idle_log():
    start_a(idle=["b"])
    watch_a(BOTH, remedy={"signal": "TERM", "wait": "700ms"})
    rotate("b", "a")
    wait_for("both rotations to end", lambda: read("watcher.err").count(": stopped, with") == 2)
    expect(1, "stopped writing", *STOPPED)


def comes_back_to_both_logs():
    killed_with_an_idle_log()
    start_a(idle=["b"])
    expect(0, "ok", *STOPPED)


def never_comes_back_to_its_idle_log():
    killed_with_an_idle_log()
    start_a()
    time.sleep(3)
    assert summary() == (1, "stopped writing", *STOPPED)


run_cases([
    grows_after_the_wait, rotated_later_and_grows_after_the_wait, killed_and_started_by_hand,
    keeps_its_idle_log, only_the_idle_log_is_rotated, the_idle_log_is_rotated_after_a_switch,
    comes_back_to_both_logs, never_comes_back_to_its_idle_log])

#!/usr/bin/env python3
"""Checks how real services' rotations end. Each case has a folder and a watcher of its own."""
import functools
import os
import re
import signal
import time

from helpers import *

TERM = {"signal": "TERM", "wait": "2s"}
COMMAND = {"run": ["touch", "ran"], "wait": "2s"}

watch = functools.partial(watch, grace="2s", hold="24h")


def note_after_a_quiet_switch():
    service = start_service(**QUIET)
    watch(remedies=[COMMAND])
    rotate(create=False)
    reopen_all(service)
    expect(0, "ok", "switched")
    time.sleep(3)
    write("a.log.1", "a note\n")
    wait_for("the note", lambda: rescued("a") == "a note\n")
    time.sleep(3)
    assert not os.path.exists("ran") and "remedy" not in report()


def stranger_on_the_old_file():
    service = start_service()
    watch(remedies=[SLOW_HUP, COMMAND])
    lines = [f"stranger {number}\n" for number in range(30)]
    with open("a.log", "a", buffering=1) as old:
        rotate(create=False)
        reopen_all(service)
        for line in lines:
            time.sleep(0.2)
            old.write(line)
        expect(1, "partly switched", "partly switched")
        assert f"old file: open in pid {os.getpid()};" in report()
    expect(0, "ok", "switched")
    assert re.findall(r"stranger.*\n", rescued("a")) == lines
    assert not os.path.exists("ran") and not hups()


def child_on_the_old_file():
    service = start_service(has_worker=True, on_hup="ignore")
    watch(remedies=[SLOW_HUP, COMMAND])
    rotate(create=False)
    reopen_all(service)
    expect(1, "partly switched", "partly switched", "SIGHUP: didn't help", "touch ran: didn't help")
    assert os.path.exists("ran") and len(hups()) == 1


def killed(hold="24h"):
    start_service()
    watch(remedies=[TERM], hold=hold)
    rotate()
    expect(1, "stopped writing", "stopped", "SIGTERM: no switch seen")
    time.sleep(3)
    rotate(generation=2)
    wait_for("the second rotation", lambda: report().count("retired") == 2)
    time.sleep(4)
    assert summary()[:2] == (1, "stopped writing")
    start_service()
    wait_for("the alarm to end", lambda: summary()[:2] == (0, "ok"), 10)
    assert summary()[-2:] == ("stopped", "SIGTERM: no switch seen")


def killed_with_a_short_hold():
    killed("1s")


def killed_beside_a_stranger(stranger_file="a.log.1"):
    start_service()
    watch(remedies=[TERM])
    rotate()
    with open(stranger_file, "a"):
        expect(1, "stopped writing", "stopped", "SIGTERM: no switch seen")
        time.sleep(3)
        assert summary()[:2] == (1, "stopped writing")
    start_service()
    wait_for("the alarm to end", lambda: summary()[:2] == (0, "ok"), 10)
    assert summary()[-1] == "SIGTERM: no switch seen"


def killed_with_a_stranger_on_the_new_file():
    killed_beside_a_stranger("a.log")


def main_thread_has_ended():
    service = start_service(has_main_thread=False, **QUIET)
    watch(remedies=[TERM], grace="500ms", hold="1s")
    rotate()
    wait_for("the rotation", lambda: "retired" in report())
    time.sleep(3)
    write("a.go", "")
    wait_for("the thread's line", lambda: rescued("a") == "late\n", 30)
    assert service.wait(30) == -signal.SIGTERM


def mended_by_hand_and_rotated_again():
    service = start_service(on_hup="ignore")
    watcher = watch(remedies=[SLOW_HUP])
    rotate(create=False)
    expect(1, "left behind", "left behind", "SIGHUP: didn't help")
    start_service()
    service.kill()
    expect(0, "ok", "switched", "SIGHUP: didn't help")
    rotate(generation=2, create=False)
    both = (0, "ok", "switched", "SIGHUP: worked", "switched", "SIGHUP: didn't help")
    expect(*both)
    watcher.terminate()
    watcher.wait()
    start_watcher()
    time.sleep(2)
    assert summary() == both


def rotated_again_as_the_hold_ends():
    start_service()
    watch(remedies=[SLOW_HUP], grace="3s", hold="6s")
    rotate(create=False)
    time.sleep(7.5)
    expect(0, "ok", "switched", "SIGHUP: worked")
    rotate(generation=2, create=False)
    expect(1, "left behind", "left behind", "switched", "SIGHUP: worked")
    time.sleep(10)
    expect(0, "ok", "switched", "SIGHUP: worked", "switched", "SIGHUP: worked")


run_cases([
    note_after_a_quiet_switch, stranger_on_the_old_file, child_on_the_old_file, killed,
    killed_with_a_short_hold, killed_beside_a_stranger, killed_with_a_stranger_on_the_new_file,
    main_thread_has_ended, mended_by_hand_and_rotated_again, rotated_again_as_the_hold_ends])

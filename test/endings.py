#!/usr/bin/env python3
"""Checks how real services' rotations end. Each case has a folder and a watcher of its own."""
import os
import re
import signal
import time

from helpers import *

HUP = {"signal": "HUP", "wait": "2s"}
TERM = {"signal": "TERM", "wait": "2s"}
COMMAND = {"run": ["touch", "ran"], "wait": "2s"}


def begin(behavior, remedies, grace="2s", hold="24h"):
    service = start_service("web", behavior)
    write_config([{"name": "web", "logs": [path("web.log")], "pid_file": path("web.pid"),
                   "grace": grace, "remedies": remedies}], hold)
    return service, start_watcher()


def rotate(generation, create=False):
    os.rename("web.log", f"web.log.{generation}")
    if create:
        open("web.log", "a").close()


def reopen(service):
    service.send_signal(signal.SIGUSR1)


def append_note():
    with open("web.log.1", "a") as old:
        old.write("a note\n")


def summary():
    """The exit code, the service's health, and each rotation's standing and remedies, newest first."""
    result = run_report()
    found = re.findall(r"^(?:web: | +retired \S+ | +remedy \d+ at \S+ )(.*)", result.stdout, re.M)
    return (result.returncode, *found)


def expect(*expected):
    wait_for(expected, lambda: summary() == expected, 30)


def note_after_a_quiet_switch():
    service, _ = begin("quiet", [COMMAND])
    rotate(1)
    reopen(service)
    expect(0, "ok", "switched")
    time.sleep(3)
    append_note()
    wait_for("the note", lambda: rescued("web") == "a note\n")
    time.sleep(3)
    assert not os.path.exists("ran") and "remedy" not in report()


def stranger_on_the_old_file():
    service, _ = begin("reopens", [HUP, COMMAND])
    lines = [f"stranger {number}\n" for number in range(30)]
    with open("web.log", "a", buffering=1) as old:
        rotate(1)
        reopen(service)
        for line in lines:
            time.sleep(0.2)
            old.write(line)
        expect(1, "partly switched", "partly switched")
        assert f"old file: open in pid {os.getpid()};" in report()
    expect(0, "ok", "switched")
    assert re.findall(r"stranger.*\n", rescued("web")) == lines
    assert not os.path.exists("ran") and not os.path.exists("web.signals")


def child_on_the_old_file():
    service, _ = begin("forks and ignores", [HUP, COMMAND])
    rotate(1)
    reopen(service)
    expect(1, "partly switched", "partly switched", "SIGHUP: didn't help", "touch ran: didn't help")
    assert os.path.exists("ran") and read("web.signals") == "HUP\n"


def killed(hold="24h"):
    begin("ignores", [TERM], hold=hold)
    rotate(1, create=True)
    expect(1, "stopped writing", "stopped", "SIGTERM: no switch seen")
    time.sleep(3)
    rotate(2, create=True)
    wait_for("the second rotation", lambda: report().count("retired") == 2)
    time.sleep(4)
    assert summary()[:2] == (1, "stopped writing")
    start_service("web", "ignores")
    wait_for("the alarm to end", lambda: summary()[:2] == (0, "ok"), 10)
    assert summary()[-2:] == ("stopped", "SIGTERM: no switch seen")


def killed_with_a_short_hold():
    killed("1s")


def killed_beside_a_stranger(stranger_file="web.log.1"):
    begin("ignores", [TERM])
    rotate(1, create=True)
    with open(stranger_file, "a"):
        expect(1, "stopped writing", "stopped", "SIGTERM: no switch seen")
        time.sleep(3)
        assert summary()[:2] == (1, "stopped writing")
    start_service("web", "ignores")
    wait_for("the alarm to end", lambda: summary()[:2] == (0, "ok"), 10)
    assert summary()[-1] == "SIGTERM: no switch seen"


def killed_with_a_stranger_on_the_new_file():
    killed_beside_a_stranger("web.log")


def main_thread_has_ended():
    service, _ = begin("only a thread", [TERM], grace="500ms", hold="1s")
    rotate(1, create=True)
    wait_for("the rotation", lambda: "retired" in report())
    time.sleep(3)
    open("web.go", "w").close()
    wait_for("the thread's line", lambda: rescued("web") == "late\n", 30)
    assert service.wait(30) == -signal.SIGTERM


def mended_by_hand_and_rotated_again():
    service, watcher = begin("ignores", [HUP])
    rotate(1)
    expect(1, "left behind", "left behind", "SIGHUP: didn't help")
    start_service("web", "reopens")
    service.kill()
    expect(0, "ok", "switched", "SIGHUP: didn't help")
    rotate(2)
    both = (0, "ok", "switched", "SIGHUP: worked", "switched", "SIGHUP: didn't help")
    expect(*both)
    watcher.terminate()
    watcher.wait()
    start_watcher()
    time.sleep(2)
    assert summary() == both


def rotated_again_as_the_hold_ends():
    begin("reopens", [HUP], grace="3s", hold="6s")
    rotate(1)
    time.sleep(7.5)
    expect(0, "ok", "switched", "SIGHUP: worked")
    rotate(2)
    expect(1, "left behind", "left behind", "switched", "SIGHUP: worked")
    time.sleep(10)
    expect(0, "ok", "switched", "SIGHUP: worked", "switched", "SIGHUP: worked")


run_cases([
    note_after_a_quiet_switch, stranger_on_the_old_file, child_on_the_old_file, killed,
    killed_with_a_short_hold, killed_beside_a_stranger, killed_with_a_stranger_on_the_new_file,
    main_thread_has_ended, mended_by_hand_and_rotated_again, rotated_again_as_the_hold_ends])

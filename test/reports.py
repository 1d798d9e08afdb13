#!/usr/bin/env python3
"""Checks what the report tells an operator when remedies fail, logs are odd or the watcher stops."""
import atexit
import os
import signal
import time

from helpers import *
from service import Service

BUSY = {"lines": 20, "period": 0.04}
FIX = {"run": ["sh", "fix.sh"], "wait": "700ms"}


def command_that_ignores_sigterm():
    write("fix.sh", "echo $$ > fix.pid; trap 'echo TERM >> fix.signals' TERM\n"
                    "sleep 9 & echo $! > child.pid; until wait; do :; done\n")
    atexit.register(lambda: read("fix.pid") and kill_group(int(read("fix.pid"))))
    start_service(**BUSY)
    watch(remedies=[{**FIX, "timeout": "1s"}, HUP])
    rotate()
    wait_for("SIGTERM", lambda: read("fix.signals"))
    time.sleep(0.5)
    assert summary() == (1, "left behind", "left behind", "sh fix.sh: running")
    assert is_there(int(read("fix.pid"))) and not hups()

    wait_for("the script to go", lambda: not is_there(int(read("fix.pid"))), 5)
    assert ") S " in read(f"/proc/{int(read('child.pid'))}/stat")
    expect(0, "ok", "switched", "sh fix.sh: failed (it took too long, and was stopped)",
           "SIGHUP: worked")
    assert read("fix.signals") == "TERM\n" and len(hups()) == 1


def commands_that_are_missing_or_killed():
    write("fix.sh", "kill -9 $$\n")
    start_service(**BUSY)
    watch(remedies=[{"run": ["./missing"], "wait": "700ms"}, FIX, HUP])
    rotate()
    expect(0, "ok", "switched", "./missing: failed (it didn't start: no such file or folder)",
           "sh fix.sh: failed (it was killed by signal 9)", "SIGHUP: worked")
    assert len(hups()) == 1


def command_that_removes_the_pid_file():
    # On a busy machine, two seconds may not be enough for the switch to be seen.
    write("fix.sh", "kill -USR1 $(cat a.pid); sleep 2; until [ -e seen ]; do sleep 0.05; done\n"
                    "kill -STOP $(cat a.pid); rm a.pid; sleep 0.1\n")
    service = start_service(**BUSY)
    watcher = watch(remedies=[FIX])
    rotate()
    rotation = ("switched", "sh fix.sh: worked")
    try:
        expect(0, "ok", *rotation)
    finally:
        write("seen", "")
    expect(1, "stopped writing", *rotation)
    stop(watcher)
    start_watcher()
    time.sleep(2)
    assert summary() == (1, "stopped writing", *rotation)
    service.send_signal(signal.SIGCONT)
    expect(0, "ok", *rotation)


def unfinished_line_in_a_deleted_log():
    service = Service(lines=20)
    watch(remedies=[])
    delete()
    service.write(b"x\n" * 1500 + b"y" * 1200)
    expect_report(0, "a: quiet", "deleted file still open: 6200 bytes\n", "1,500 lines rescued to",
                  "1,200 bytes not rescued yet\n")
    service.reopen()
    expect_report(0, "a: ok", "1,200 bytes not rescued\n")
    wait_for("the file to be let go", lambda: "deleted file" not in report(), 30)
    assert summary() == (0, "ok", "switched")


def last_lines_before_the_watcher_stops():
    service = Service(lines=20)
    configure(remedies=[])
    lines = ""
    for number in [signal.SIGINT, signal.SIGHUP]:
        watcher = start_watcher()
        if not lines:
            rotate()
        lines += number.name + "\n"
        service.write(number.name.encode() + b"\n")
        watcher.send_signal(number)
        assert watcher.wait(30) == 0
        assert [read(file) for file in rescue_files("a")] == [lines]
        expect_report(1, "Warning: the watcher isn't running")


def log_that_is_a_pipe():
    os.mkfifo("b.log")
    service = start_service(**BUSY)
    watch(logs=["a.log", "b.log"], remedies=[])
    expect_report(1, "a: in trouble", "/b.log\n    problem: can't open the log: ")
    rotate()
    expect(1, "left behind", "left behind")
    reopen_all(service)
    expect(1, "in trouble", "switched")
    os.remove("b.log")
    expect_report(1, "a: in trouble", "/b.log (missing)")
    assert "problem" not in report()
    write("b.log", "")
    expect(0, "ok", "switched")


run_cases([
    command_that_ignores_sigterm, commands_that_are_missing_or_killed,
    command_that_removes_the_pid_file, unfinished_line_in_a_deleted_log,
    last_lines_before_the_watcher_stops, log_that_is_a_pipe])

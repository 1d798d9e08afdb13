#!/usr/bin/env python3
"""Leaves real processes on old files before the watcher looks. Each case has a folder of its own."""
import atexit
import functools
import os
import re
import shutil
import signal
import subprocess
import time

from helpers import *
from service import Service, open_to_write

configure = functools.partial(configure, hold="24h")


def hold_open(name, text=""):
    """Returns a process that keeps the file open for writing."""
    write(name, text)
    with open(name, "a") as file:
        return start(["sleep", "300"], stdout=file)


def snapshot():
    paths = [os.path.join(top, name) for top, _, names in os.walk(".") for name in [".", *names]]
    return {each: (os.lstat(each).st_size, os.lstat(each).st_ctime_ns) for each in paths}


def expect_scan(*lines):
    before = snapshot()
    result = subprocess.run([PROGRAM, "scan", "config.json"], capture_output=True, text=True)
    expected = (1, [f"a: {HERE}/{line}" for line in lines]) if lines else (0, ["nothing left behind"])
    assert (result.returncode, result.stdout.splitlines()) == expected, result
    assert snapshot() == before


def expect_numbered(text):
    """Checks that the text has a service's every line from the first, once and in order."""
    numbers = numbers_in(text)
    assert numbers and numbers == list(range(1, len(numbers) + 1)), text


def never_twice(forget):
    """Rescues a line of a.log.1, has the report forget that, and finds the file once it's deleted."""
    service = start_service(**QUIET)
    configure(hold="200ms", grace="200ms", remedies=[])
    watcher = start_watcher()
    rotate(create=False)
    write("a.log.1", "one\n")
    wait_for("the first line", lambda: "1 line rescued" in report())
    stop(forget(service, watcher))
    assert "rescued" not in report()

    hold_open("a.log.1", "two\n")
    os.remove("a.log.1")
    configure(remedies=[])
    start_watcher()
    wait_for("the second line", lambda: "rescued" in report())
    assert rescued("a") == "one\ntwo\n"


def change_the_config(_, watcher):
    stop(watcher)
    configure(logs=["b.log"])
    watcher = start_watcher()
    time.sleep(2)
    return watcher


def rotate_ten_times(service, watcher):
    for generation in range(2, 13):
        reopen_all(service)
        wait_for("the file to be let go", lambda: not saved_log()["retired"])
        if generation < 12:
            rotate(generation=generation, create=False)
            expect_report(0, "a: quiet")
    return watcher


def log_that_left_the_config():
    never_twice(change_the_config)


def file_that_left_the_report():
    never_twice(rotate_ten_times)


def busy_on_a_deleted_log():
    start_service()
    rotate(create=False)
    os.remove("a.log.1")
    write("a.log", "")
    configure()
    time.sleep(0.5)
    start_watcher()
    time.sleep(4)
    expect_report(0, "a: ok", "SIGHUP: worked")
    assert entries() == [("found", "switched")] and len(hups()) == 1
    expect_numbered(rescued("a") + read("a.log"))


def quiet_on_a_deleted_log(lines="one\ntwo\nthree\n", passed_over=0, **settings):
    service = start_service(**QUIET)
    write("a.log", "one\ntwo\nthree\n")
    os.remove("a.log")
    write("a.log", "a line\n")
    configure(**settings)
    expect_scan(f"a.log (deleted): 14 bytes, open in pid {service.pid}")
    for _ in range(2):
        watcher = start_watcher()
        time.sleep(4)
        expect_report(0, "a: quiet", "deleted file still open: 14 bytes\n")
        assert entries() == [("found", "quiet")] and not hups()
        assert [read(file) for file in rescue_files("a")] == ([lines] if lines else [])
        counts = re.findall(r"(\d+) (?:lines? rescued|earlier bytes not rescued)", report())
        assert counts == [str(count) for count in (lines.count("\n"), passed_over) if count]
        stop(watcher)

        # Changing the backlog doesn't affect a file that has been found.
        configure()


def backlog_of_14():
    quiet_on_a_deleted_log(backlog=14)


def backlog_of_10():
    quiet_on_a_deleted_log("two\nthree\n", 4, backlog=10)


def backlog_of_9():
    quiet_on_a_deleted_log("three\n", 8, backlog=9)


def backlog_of_0():
    quiet_on_a_deleted_log("", 14, backlog=0)


def unfinished_line_in_a_renamed_log():
    service = start_service(**QUIET)
    write("a.log", "one\ntw")
    os.rename("a.log", "a.log-20270101")
    configure()
    expect_scan(f"a.log-20270101: 6 bytes, open in pid {service.pid}")
    start_watcher()
    time.sleep(1)
    write("a.log-20270101", "o\n")
    expect_report(0, "1 line rescued", "4 earlier bytes not rescued")
    assert rescued("a") == "two\n" and "deleted file" not in report()


def other_files():
    _service = Service(**QUIET)
    configure()
    os.mkdir("other")
    named = ["a.log", "a.log.lock", "a.log.1.gz", "a.log2", "a.log.4 (deleted)"]
    deleted = ["cache.tmp", "other/a.log", "a.log.5.gz", "a.log.6 (deleted)", "a.log.7"]
    files = [open_to_write(name) for name in named + deleted]
    write("a.log.3", "read only\n")
    reader = open("a.log.3")
    os.link("a.log.7", "other/kept")
    os.link("a.log", "a.log.8")
    os.mkfifo("a.log.9")
    pipe = os.open("a.log.9", os.O_RDWR)
    for name in deleted + ["a.log.3", "a.log.9"]:
        os.remove(name)
    # The subshell's parent ends, so it's no descendant.
    stranger = start(["sh", "-c", "(for _ in $(seq 300); do echo x; sleep 0.1; done >> a.log.1 &)"])
    stranger.wait()
    atexit.register(kill_group, stranger.pid)
    wait_for("the stranger", lambda: read("a.log.1"))
    os.killpg(stranger.pid, signal.SIGSTOP)
    expect_scan()

    os.killpg(stranger.pid, signal.SIGCONT)
    start_watcher()
    for _ in range(40):
        for file in files:
            file.write(b"a line\n")
        time.sleep(0.1)
    expect_report(0, "a: ok")
    assert not entries() and not rescue_files("a") and not hups()


def start_stranger_on_a_deleted_file():
    start_service("b", on_hup="ignore")
    os.rename("b.log", "a.log.2")
    os.remove("a.log.2")


def stranger_on_a_deleted_file():
    start_service()
    start_stranger_on_a_deleted_file()
    configure()
    start_watcher()
    time.sleep(4)
    expect_report(1, "a: partly switched", "lines rescued")
    expect_numbered(rescued("a"))
    assert not hups() and not hups("b")


def stranger_beside_a_quiet_service():
    start_service(**QUIET)
    os.remove("a.log")
    start_stranger_on_a_deleted_file()
    configure(remedies=[{"run": ["touch", "ran"]}])
    start_watcher()
    time.sleep(3)
    assert len(entries()) == 2 and not os.path.exists("ran")


def made_and_deleted_while_the_watcher_was_down():
    service = start_service()
    configure()
    watcher = start_watcher()
    watcher.terminate()
    watcher.wait()
    rotate(create=False)
    reopen_all(service)
    wait_for("the new log", lambda: read("a.log"))
    with open("a.log") as deleted:
        os.remove("a.log")
        start_watcher()
        time.sleep(4)
        expect_report(0, "a: ok", "SIGHUP: worked")
        assert [event for event, _ in entries()] == ["found", "retired"]
        assert len(hups()) == 1
        suffix = f".{os.fstat(deleted.fileno()).st_ino}"
        assert [read(file) for file in rescue_files("a") if file.endswith(suffix)] == [deleted.read()]


def opened_again_after_it_was_let_go():
    service = start_service()
    configure(hold="1s")
    start_watcher()
    rotate(create=False)
    expect_report(0, "SIGHUP: worked")
    wait_for("the file to be let go", lambda: not saved_log()["retired"])
    earlier = rescued("a")
    service.send_signal(signal.SIGUSR2)
    wait_for("the late line", lambda: rescued("a").endswith("late\n"), 30)
    assert earlier and rescued("a") == earlier + "late\n"


def several_files():
    configure()
    small = hold_open("a.log", "x")
    os.remove("a.log")
    numbered = hold_open("a.log.1", "x" * 5000)
    os.remove("a.log.1")
    large = sorted([hold_open("a.log", "x" * 1200).pid, hold_open("a.log").pid])
    os.remove("a.log")

    # Some tools rotate a log by making a hard link.
    service = start_service(**QUIET)
    os.link("a.log", "a.log.0")
    os.remove("a.log")
    expect_scan(f"a.log (deleted): 1200 bytes, open in pid {large[0]}, {large[1]}",
                f"a.log (deleted): 1 byte, open in pid {small.pid}",
                f"a.log.0: 0 bytes, open in pid {service.pid}",
                f"a.log.1 (deleted): 5000 bytes, open in pid {numbered.pid}")


def deleted_with_its_folder():
    os.makedirs("logs/web")
    os.symlink("logs/", "alias")
    os.symlink("alias/web/b.log", "current")
    configure(logs=["current"])
    writer = hold_open("logs/web/b.log")
    line = f"logs/web/b.log (deleted): 0 bytes, open in pid {writer.pid}"
    shutil.rmtree("logs")
    expect_scan(line)
    os.makedirs("logs/web")
    expect_scan(line)


def without_readlink():
    _service = Service(**QUIET)
    configure()
    os.mkdir("bin")
    named, deleted = open_to_write("a.log.1"), open_to_write("a.log.2")
    named.write(b"one\n")
    os.remove(deleted.name)

    def expect_gap(output):
        result = subprocess.run([PROGRAM, "scan", "config.json"], capture_output=True, text=True,
                                env={"PATH": path("bin")})
        assert (result.returncode, result.stdout) == (2, output), result
        assert "can't tell what" in result.stderr, result

    expect_gap(f"a: {HERE}/a.log.1: 4 bytes, open in pid {os.getpid()}\n")
    named.close()
    expect_gap("")

    # This one runs, but can read none of the descriptors' links.
    write("bin/readlink", "#!/bin/sh\nfor link; do [ $link = /proc/self/root ] && printf '/\\0'; done\n")
    os.chmod("bin/readlink", 0o755)
    expect_gap("")


run_cases([
    busy_on_a_deleted_log, backlog_of_14, backlog_of_10, backlog_of_9, backlog_of_0,
    stranger_on_a_deleted_file, stranger_beside_a_quiet_service,
    made_and_deleted_while_the_watcher_was_down, opened_again_after_it_was_let_go,
    quiet_on_a_deleted_log, unfinished_line_in_a_renamed_log, other_files, several_files,
    deleted_with_its_folder, log_that_left_the_config, file_that_left_the_report,
    without_readlink])

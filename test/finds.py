#!/usr/bin/env python3
"""Leaves real processes on old files before the watcher looks. Each case has a folder of its own."""
import os
import shutil
import subprocess

from helpers import *


def configure(log="a.log", hold="24h", **settings):
    write_config([{"name": "a", "logs": [path(log)], "pid_file": path("a.pid"), "grace": "500ms",
                   "remedies": [{"signal": "HUP", "wait": "700ms"}], **settings}], hold)


def write(name, text):
    with open(name, "a") as file:
        file.write(text)


def hold_open(name, text=""):
    """Returns a process that keeps the file open for writing."""
    write(name, text)
    with open(name, "a") as file:
        return start(["sleep", "300"], stdout=file)


def be_the_service():
    """Makes this process the service. It only records a SIGHUP."""
    signal.signal(signal.SIGHUP, lambda *_: write("a.signals", "HUP\n"))
    write("a.pid", f"{os.getpid()}\n")
    configure()


def open_to_write(name):
    return open(name, "ab", buffering=0)


def snapshot():
    paths = [os.path.join(top, name) for top, _, names in os.walk(".") for name in [".", *names]]
    return {each: (os.lstat(each).st_size, os.lstat(each).st_ctime_ns) for each in paths}


def expect_scan(*lines):
    before = snapshot()
    result = subprocess.run([PROGRAM, "scan", "config.json"], capture_output=True, text=True)
    expected = (1, [f"a: {HERE}/{line}" for line in lines]) if lines else (0, ["nothing left behind"])
    assert (result.returncode, result.stdout.splitlines()) == expected, result
    assert snapshot() == before


def expect_report(exit_code, *parts):
    def matches():
        result = run_report()
        return result.returncode == exit_code and all(part in result.stdout for part in parts)
    wait_for((exit_code, parts), matches, 30)


def stop(watcher):
    watcher.kill()
    watcher.wait()


def never_twice(forget):
    """Rescues a line of a.log.1, has the report forget that, and finds the file once it's deleted."""
    service = start_service("a", "quiet")
    configure(hold="200ms", grace="200ms", remedies=[])
    watcher = start_watcher()
    os.rename("a.log", "a.log.1")
    write("a.log.1", "one\n")
    wait_for("the first line", lambda: "1 line rescued" in report())
    stop(forget(service, watcher))
    assert "rescued" not in report()

    hold_open("a.log.1", "two\n")
    os.remove("a.log.1")
    configure(remedies=[])
    start_watcher()
    wait_for("the second line", lambda: "rescued" in report())
    assert rescued("a") == "one\ntwo\n"


def change_the_config(_, watcher):
    stop(watcher)
    configure("b.log")
    watcher = start_watcher()
    time.sleep(2)
    return watcher


def rotate_ten_times(service, watcher):
    for generation in range(2, 13):
        service.send_signal(signal.SIGUSR1)
        wait_for("the file to be let go", lambda: not saved_log()["retired"])
        if generation < 12:
            os.rename("a.log", f"a.log.{generation}")
            expect_report(0, "a: quiet")
    return watcher


def saved_log():
    return json.loads(read("state/state.json"))["logs"][0]


def log_that_left_the_config():
    never_twice(change_the_config)


def file_that_left_the_report():
    never_twice(rotate_ten_times)


def quiet_on_a_deleted_log():
    service = start_service("a", "quiet")
    write("a.log", "one\ntwo\nthree\n")
    os.remove("a.log")
    write("a.log", "a line\n")
    configure()
    expect_scan(f"a.log (deleted): 14 bytes, open in pid {service.pid}")


def unfinished_line_in_a_renamed_log():
    service = start_service("a", "quiet")
    write("a.log", "one\ntw")
    os.rename("a.log", "a.log-20270101")
    configure()
    expect_scan(f"a.log-20270101: 6 bytes, open in pid {service.pid}")


def other_files():
    be_the_service()
    os.mkdir("other")
    named = ["a.log", "a.log.lock", "a.log.1.gz", "a.log2", "a.log.4 (deleted)"]
    deleted = ["cache.tmp", "other/a.log", "a.log.5.gz", "a.log.6 (deleted)", "a.log.7"]
    files = [open_to_write(name) for name in named + deleted]
    write("a.log.3", "read only\n")
    reader = open("a.log.3")
    os.link("a.log.7", "other/kept")
    os.link("a.log", "a.log.8")
    os.mkfifo("a.log.9")
    pipe = os.open("a.log.9", os.O_RDWR)
    for name in deleted + ["a.log.3", "a.log.9"]:
        os.remove(name)
    # The subshell's parent ends, so it's no descendant.
    stranger = start(["sh", "-c", "(for _ in $(seq 300); do echo x; sleep 0.1; done >> a.log.1 &)"])
    stranger.wait()
    atexit.register(kill_group, stranger.pid)
    wait_for("the stranger", lambda: read("a.log.1"))
    os.killpg(stranger.pid, signal.SIGSTOP)
    expect_scan()


def several_files():
    configure()
    small = hold_open("a.log", "x")
    os.remove("a.log")
    numbered = hold_open("a.log.1", "x" * 5000)
    os.remove("a.log.1")
    large = sorted([hold_open("a.log", "x" * 1200).pid, hold_open("a.log").pid])
    os.remove("a.log")

    # Some tools rotate a log by making a hard link.
    service = start_service("a", "quiet")
    os.link("a.log", "a.log.0")
    os.remove("a.log")
    expect_scan(f"a.log (deleted): 1200 bytes, open in pid {large[0]}, {large[1]}",
                f"a.log (deleted): 1 byte, open in pid {small.pid}",
                f"a.log.0: 0 bytes, open in pid {service.pid}",
                f"a.log.1 (deleted): 5000 bytes, open in pid {numbered.pid}")


def deleted_with_its_folder():
    os.makedirs("logs/web")
    os.symlink("logs/", "alias")
    os.symlink("alias/web/b.log", "current")
    configure("current")
    writer = hold_open("logs/web/b.log")
    line = f"logs/web/b.log (deleted): 0 bytes, open in pid {writer.pid}"
    shutil.rmtree("logs")
    expect_scan(line)
    os.makedirs("logs/web")
    expect_scan(line)


run_cases([
    quiet_on_a_deleted_log, unfinished_line_in_a_renamed_log, other_files, several_files,
    deleted_with_its_folder, log_that_left_the_config, file_that_left_the_report])

#!/usr/bin/env python3
"""Rotates the logs of several real services at once, and checks what happens to each."""
import atexit
import os
import sys

from helpers import *


def entry(name, *stronger):
    remedies = [{"signal": "HUP", "wait": "2s"}, *stronger]
    return {"name": name, "logs": [path(name + ".log")], "pid_file": path(name + ".pid"),
            "grace": "500ms", "remedies": remedies}


behaviors = {"polite": "reopens", "deaf": "ignores", "idle": "quiet", "split": "forks",
             "stale": "ignores"}
services = {name: start_service(name, behavior) for name, behavior in behaviors.items()}

# This pid file names a bystander, which SIGHUP would kill.
bystander = start(["sleep", "300"])
with open("stale.pid", "w") as file:
    file.write(f"{bystander.pid}\n")

restart = (f"kill {services['deaf'].pid}; echo $$ > restart.pid; umask > restart.umask; "
           f"{sys.executable} service.py deaf reopens > /dev/null 2>&1 &")
atexit.register(lambda: read("restart.pid") and kill_group(int(read("restart.pid"))))
write_config([entry("polite"), entry("deaf", {"run": ["sh", "-c", restart], "wait": "10s"}),
              entry("idle"), entry("split"), entry("stale")])
os.umask(0o022)
watcher = start_watcher()

for name in ["polite", "idle", "split", "stale"]:
    os.rename(name + ".log", name + ".log.1")
deleted = open("deaf.log")
os.remove("deaf.log")

wait_for("a signal to work", lambda: "SIGHUP: worked" in report_on("polite"))
wait_for("a restart to work", lambda: "&: worked" in report_on("deaf"))
wait_for("a partial switch", lambda: "SIGHUP: didn't help" in report_on("split"))
wait_for("a refusal", lambda: "SIGHUP: failed" in report_on("stale"))
assert "SIGHUP: didn't help" in report_on("deaf")
assert report_on("split").startswith("split: partly switched")
assert report_on("stale").startswith("stale: left behind")
assert report_on("idle").startswith("idle: quiet")

for name, signals in {"polite": 1, "deaf": 1, "split": 1, "idle": 0, "stale": 0}.items():
    assert read(name + ".signals") == "HUP\n" * signals, name
assert bystander.poll() is None
assert read("restart.umask") == "0022\n"


def open_files():
    folder = f"/proc/{watcher.pid}/fd"
    links = []
    for number in os.listdir(folder):
        try:
            links.append(os.readlink(f"{folder}/{number}"))
        except FileNotFoundError:
            pass
    return links


wait_for("the old files to be let go", lambda: not any(
    link.endswith(("deaf.log (deleted)", "polite.log.1")) for link in open_files()))
for name, old_text in [("polite", read("polite.log.1")), ("deaf", deleted.read())]:
    assert rescued(name) and ("\n" + old_text).endswith("\n" + rescued(name)), name
assert os.stat(rescue_files("deaf")[0]).st_mode & 0o077 == 0
print(report())

watcher.terminate()
assert watcher.wait(30) == 0

# The service that the watcher restarted outlives it.
size = os.path.getsize("deaf.log")
wait_for("the restarted service to go on", lambda: os.path.getsize("deaf.log") > size)

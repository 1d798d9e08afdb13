#!/usr/bin/env python3
"""Rotates the logs of several real services at once, and checks what happens to each."""
import atexit
import os
import shlex

from helpers import *

options = {"polite": {}, "deaf": {"on_hup": "ignore"}, "idle": QUIET, "split": {"has_worker": True},
           "stale": {"on_hup": "ignore"}}
services = {name: start_service(name, **options[name]) for name in options}

# This pid file names a bystander, which SIGHUP would kill.
bystander = start(["sleep", "300"])
with open("stale.pid", "w") as file:
    file.write(f"{bystander.pid}\n")

restart = (f"kill {services['deaf'].pid}; echo $$ > restart.pid; umask > restart.umask; "
           f"{shlex.join(service_command(name='deaf'))} > /dev/null 2>&1 &")
atexit.register(lambda: read("restart.pid") and kill_group(int(read("restart.pid"))))
stronger = {"deaf": [{"run": ["sh", "-c", restart], "wait": "10s"}]}
write_config([entry(name, remedies=[SLOW_HUP, *stronger.get(name, [])]) for name in services])
os.umask(0o022)
watcher = start_watcher()

for name in ["polite", "idle", "split", "stale"]:
    rotate(name, create=False)
deleted = open("deaf.log")
os.remove("deaf.log")

wait_for("a signal to work", lambda: "SIGHUP: worked" in report_on("polite"))
wait_for("a restart to work", lambda: "&: worked" in report_on("deaf"))
wait_for("a partial switch", lambda: "SIGHUP: didn't help" in report_on("split"))
wait_for("a refusal", lambda: "SIGHUP: failed" in report_on("stale"))
assert "SIGHUP: didn't help" in report_on("deaf")
assert report_on("split").startswith("split: partly switched")
assert report_on("stale").startswith("stale: left behind")
assert report_on("idle").startswith("idle: quiet")

for name, signals in {"polite": 1, "deaf": 1, "split": 1, "idle": 0, "stale": 0}.items():
    assert len(hups(name)) == signals, name
assert bystander.poll() is None
assert read("restart.umask") == "0022\n"


def open_files():
    folder = f"/proc/{watcher.pid}/fd"
    links = []
    for number in os.listdir(folder):
        try:
            links.append(os.readlink(f"{folder}/{number}"))
        except FileNotFoundError:
            pass
    return links


wait_for("the old files to be let go", lambda: not any(
    link.endswith(("deaf.log (deleted)", "polite.log.1")) for link in open_files()))
for name, old_text in [("polite", read("polite.log.1")), ("deaf", deleted.read())]:
    assert rescued(name) and ("\n" + old_text).endswith("\n" + rescued(name)), name
assert os.stat(rescue_files("deaf")[0]).st_mode & 0o077 == 0
print(report())

watcher.terminate()
assert watcher.wait(30) == 0

# The service that the watcher restarted outlives it.
size = os.path.getsize("deaf.log")
wait_for("the restarted service to go on", lambda: os.path.getsize("deaf.log") > size)

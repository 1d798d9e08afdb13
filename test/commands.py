#!/usr/bin/env python3
"""Has real commands restart a real service and then hang, or kill it."""
import atexit
import os
import shlex
import signal
import time

from helpers import *

SERVICE_LINE = shlex.join(service_command(lines=20))


def expect_growth(name):
    size = os.path.getsize(name)
    wait_for(f"{name} to grow", lambda: os.path.getsize(name) > size, 10)


def restart_that_hangs(script):
    """Returns the watcher, and the pids of the script's shell and of the new service."""
    write("svc.sh", SERVICE_LINE + " &\n")
    write("restart.sh", f"echo $$ > restart.pid; kill $(cat a.pid); {script}\n")
    atexit.register(lambda: read("restart.pid") and kill_group(int(read("restart.pid"))))
    start_service(lines=20)
    watcher = watch(remedies=[{"run": ["sh", "restart.sh"], "timeout": "3s", "wait": "700ms"}])
    delete()
    wait_for("the timeout", lambda: "took too long" in read("watcher.err"))
    time.sleep(4)
    expect_growth("a.log")
    expect(0, "ok", "switched", "sh restart.sh: worked")
    assert not hups()
    return watcher, int(read("restart.pid")), int(read("a.pid"))


def hangs_on_a_pipe(script="sh svc.sh 2>&1 | cat >> start.out"):
    _, shell, service = restart_that_hangs(script)
    assert is_there(service) and not is_there(shell)


def sleeps():
    hangs_on_a_pipe("sh svc.sh & sleep 20")


def passes_signals_on():
    hangs_on_a_pipe("trap 'kill 0' TERM; sh svc.sh; sleep 20 & wait")


def becomes_the_service():
    _, shell, service = restart_that_hangs("exec " + SERVICE_LINE)
    assert shell == service
    os.kill(service, signal.SIGKILL)
    wait_for("the watcher to collect it", lambda: not is_there(service), 10)


def becomes_the_service_and_outlives_the_watcher():
    watcher, _, _ = restart_that_hangs("exec " + SERVICE_LINE)
    watcher.terminate()
    assert watcher.wait(30) == 0
    expect_growth("a.log")


def kills_it_after_the_switch():
    start_service(lines=20)
    # On a busy machine, two seconds may not be enough for the switch to be seen.
    write("reload.sh", "kill -USR1 $(cat a.pid); sleep 2; until [ -e seen ]; do sleep 0.05; done; "
                       "kill $(cat a.pid); exit 1")
    watch(remedies=[{"run": ["sh", "reload.sh"], "timeout": "1m", "wait": "700ms"}])
    delete()
    try:
        expect(0, "ok", "switched", "sh reload.sh: worked")
    finally:
        write("seen", "")
    expect(1, "stopped writing", "switched", "sh reload.sh: worked")
    start_service(lines=20)
    expect(0, "ok", "switched", "sh reload.sh: worked")


run_cases([
    hangs_on_a_pipe, sleeps, passes_signals_on, becomes_the_service,
    becomes_the_service_and_outlives_the_watcher, kills_it_after_the_switch])

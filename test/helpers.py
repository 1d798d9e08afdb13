"""What the scripts share: real services, a real watcher, and waiting for things to happen."""
import atexit
import fcntl
import json
import os
import re
import signal
import subprocess
import sys
import time

PROGRAM = os.environ["PROGRAM"]
HERE = os.getcwd()

# The scripts run side by side, apart from those that call `wait_to_run_alone`.
TURN = open(__file__)
fcntl.flock(TURN, fcntl.LOCK_SH)

# Writes numbered lines to NAME.log, and always reopens it on SIGUSR1. On SIGUSR2 it opens NAME.log.1
# too, for one line. It ends by itself, in case the test is killed.
SERVICE = r"""
import ctypes, os, signal, sys, threading, time
name, behavior = sys.argv[1:]
def open_log():
    return os.open(name + ".log", os.O_WRONLY | os.O_APPEND | os.O_CREAT, 0o644)
wants_reopen = False
def on_hup(*_):
    global wants_reopen
    with open(name + ".signals", "a") as signals:
        signals.write("HUP\n")
    wants_reopen = behavior in ("reopens", "forks")
def on_usr1(*_):
    global wants_reopen
    wants_reopen = True
def on_usr2(*_):
    os.write(os.open(name + ".log.1", os.O_WRONLY | os.O_APPEND), b"late\n")
signal.signal(signal.SIGUSR2, on_usr2)
signal.signal(signal.SIGHUP, on_hup)
signal.signal(signal.SIGUSR1, on_usr1)
log = open_log()
tag = "main"
if behavior in ("forks", "forks and ignores") and os.fork() == 0:
    tag = "worker"
else:
    with open(name + ".new", "w") as pid_file:
        pid_file.write(f"{os.getpid()}\n")
    os.rename(name + ".new", name + ".pid")
end = time.monotonic() + 300
number = 0
if behavior == "only a thread":
    def write_late():
        while time.monotonic() < end:
            if os.path.exists(name + ".go"):
                os.remove(name + ".go")
                os.write(log, b"late\n")
            time.sleep(0.01)
    threading.Thread(target=write_late).start()
    ctypes.CDLL(None).pthread_exit(None)
while time.monotonic() < end:
    if wants_reopen:
        wants_reopen = False
        os.close(log)
        log = open_log()
    if behavior != "quiet":
        number += 1
        os.write(log, f"{tag} {number}\n".encode())
    time.sleep(0.01)
"""


def wait_to_run_alone():
    """For a script that times the watcher, or that would slow down the others' searches of /proc."""
    fcntl.flock(TURN, fcntl.LOCK_EX)


def path(name):
    return os.path.join(HERE, name)


def read(name):
    try:
        with open(name) as file:
            return file.read()
    except FileNotFoundError:
        return ""


def write(name, text):
    with open(name, "a") as file:
        file.write(text)


def wait_for(what, condition, seconds=60):
    end = time.monotonic() + seconds
    while not condition():
        if time.monotonic() > end:
            sys.exit(f"gave up waiting for {what}\n{report()}\n{read('watcher.err')}")
        time.sleep(0.05)


def kill_group(leader):
    try:
        os.killpg(leader, signal.SIGKILL)
    except ProcessLookupError:
        pass


def start(command, **options):
    process = subprocess.Popen(command, start_new_session=True, **options)
    atexit.register(lambda: process.poll() is None and kill_group(process.pid))
    return process


def start_service(name, behavior):
    with open("service.py", "w") as file:
        file.write(SERVICE)
    process = start([sys.executable, "service.py", name, behavior])
    wait_for(f"{name} to start", lambda: read(name + ".pid") == f"{process.pid}\n")
    return process


def write_config(services, hold="1s", poll="50ms"):
    # The usual hold is short, since a test's user may not be able to inspect every process.
    with open("config.json", "w") as file:
        json.dump({"poll": poll, "hold": hold, "services": services}, file)


def start_watcher():
    command = [PROGRAM, "watch", "config.json", "--state", "state"]
    earlier_state = read("state/state.json")
    with open("watcher.err", "a") as errors:
        watcher = start(command, stdout=errors, stderr=errors)
    wait_for("the watcher to start", lambda: read("state/state.json") != earlier_state)
    return watcher


def stop(watcher):
    watcher.kill()
    watcher.wait()


def saved_log():
    return json.loads(read("state/state.json"))["logs"][0]


def run_report():
    return subprocess.run([PROGRAM, "report", "--state", "state"], capture_output=True, text=True)


def report():
    return run_report().stdout


def report_on(name):
    return next((part for part in report().split("\n\n") if part.startswith(name + ":")), "")


def expect_report(exit_code, *parts):
    def matches():
        result = run_report()
        return result.returncode == exit_code and all(part in result.stdout for part in parts)
    wait_for((exit_code, parts), matches, 30)


def entries():
    return re.findall(r"^    (found|retired) \S+: (.*)", report(), re.M)


def rescue_files(name):
    names = sorted(os.listdir("state/rescued")) if os.path.isdir("state/rescued") else []
    return ["state/rescued/" + each for each in names if each.startswith(name + ".")]


def rescued(name):
    return "".join(read(file) for file in rescue_files(name))


def expect_rescue_from_a_brief_log(name, log_name):
    """Only a watcher that keeps looking sees this file, which has the log's name for five seconds."""
    os.remove(log_name)
    lines = [f"stranded {number}\n" for number in range(20)]
    with open(log_name, "a", buffering=1) as log:
        time.sleep(5)
        os.remove(log_name)
        write(log_name, "")
        for line in lines:
            log.write(line)
            time.sleep(0.5)
    wait_for("the stranded lines", lambda: rescued(name) == "".join(lines), 10)


def run_cases(cases):
    """Runs the cases side by side, each in a process and a folder of its own."""
    by_name = {case.__name__: case for case in cases}
    if len(sys.argv) > 1:
        return by_name[sys.argv[1]]()
    runs = {}
    for name in by_name:
        os.mkdir(name)
        runs[name] = subprocess.Popen([sys.executable, os.path.abspath(sys.argv[0]), name], cwd=name)
    failed = [name for name, run in runs.items() if run.wait() != 0]
    assert not failed, failed

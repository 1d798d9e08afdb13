"""What the scripts share: real services, a real watcher, and waiting for things to happen."""
import atexit
import fcntl
import json
import os
import re
import signal
import subprocess
import sys
import time

PROGRAM = os.environ["PROGRAM"]
HERE = os.getcwd()

# The scripts run side by side, apart from those that call `wait_to_run_alone`.
TURN = open(__file__)
fcntl.flock(TURN, fcntl.LOCK_SH)

# These are the options of a service that writes nothing by itself, and stays on its old file.
QUIET = {"is_quiet": True, "on_hup": "ignore"}

HUP = {"signal": "HUP", "wait": "700ms"}
SLOW_HUP = {"signal": "HUP", "wait": "2s"}


def wait_to_run_alone():
    """For a script that times the watcher, or that would slow down the others' searches of /proc."""
    fcntl.flock(TURN, fcntl.LOCK_EX)


def path(name):
    return os.path.join(HERE, name)


def read(name):
    try:
        with open(name) as file:
            return file.read()
    except FileNotFoundError:
        return ""


def write(name, text):
    with open(name, "a") as file:
        file.write(text)


def wait_for(what, condition, seconds=60):
    end = time.monotonic() + seconds
    while not condition():
        if time.monotonic() > end:
            sys.exit(f"gave up waiting for {what}\n{report()}\n{read('watcher.err')}")
        time.sleep(0.05)


def is_there(pid):
    """This is also true of a process that has ended, and hasn't been collected."""
    return os.path.exists(f"/proc/{pid}")


def kill_group(leader):
    try:
        os.killpg(leader, signal.SIGKILL)
    except ProcessLookupError:
        pass


def start(command, **options):
    process = subprocess.Popen(command, start_new_session=True, **options)
    atexit.register(lambda: process.poll() is None and kill_group(process.pid))
    return process


def service_command(**options):
    """The options are those of `service.Service`."""
    return [sys.executable, os.path.join(os.path.dirname(os.path.abspath(__file__)), "run_service.py"),
            json.dumps(options)]


def start_service(name="a", **options):
    process = start(service_command(name=name, **options))
    wait_for(f"{name} to start", lambda: read(name + ".pid") == f"{process.pid}\n")
    return process


def reopen_all(process):
    process.send_signal(signal.SIGUSR1)


def hups(name="a"):
    """Returns the time of each SIGHUP that the service has had."""
    return [float(each) for each in read(name + ".signals").split()]


def numbers_in(text):
    """Returns the numbers of a service's complete lines, once it has checked that each is intact."""
    lines = text.split("\n")[:-1]
    assert all(len(each) == 99 for each in lines), text
    return [int(each) for each in lines]


def rotate(name="a", generation=1, create=True):
    os.rename(name + ".log", f"{name}.log.{generation}")
    if create:
        write(name + ".log", "")


def delete(name="a"):
    os.remove(name + ".log")
    write(name + ".log", "")


def entry(name="a", logs=None, **settings):
    """Returns one service's config. A setting of None is left out."""
    service = {"name": name, "logs": [path(log) for log in logs or [name + ".log"]],
               "pid_file": path(name + ".pid"), "grace": "500ms", "remedies": [HUP], **settings}
    return {key: value for key, value in service.items() if value is not None}


def plain_entry(name, logs=None):
    """This one has only what a config requires."""
    return entry(name, logs, pid_file=None, grace=None, remedies=None)


def write_config(services, hold="1s", poll="50ms"):
    # The usual hold is short, since a test's user may not be able to inspect every process.
    with open("config.json", "w") as file:
        json.dump({"poll": poll, "hold": hold, "services": services}, file)


def configure(hold="1s", **settings):
    """Writes a config that has service `a` alone."""
    write_config([entry(**settings)], hold)


def start_watcher():
    command = [PROGRAM, "watch", "config.json", "--state", "state"]
    earlier_state = read("state/state.json")
    with open("watcher.err", "a") as errors:
        watcher = start(command, stdout=errors, stderr=errors)
    wait_for("the watcher to start", lambda: read("state/state.json") != earlier_state)
    return watcher


def stop(watcher):
    watcher.kill()
    watcher.wait()


def watch(**settings):
    configure(**settings)
    return start_watcher()


def saved_log():
    return json.loads(read("state/state.json"))["logs"][0]


def run_report():
    return subprocess.run([PROGRAM, "report", "--state", "state"], capture_output=True, text=True)


def report():
    return run_report().stdout


def report_on(name):
    return next((part for part in report().split("\n\n") if part.startswith(name + ":")), "")


def expect_report(exit_code, *parts):
    def matches():
        result = run_report()
        return result.returncode == exit_code and all(part in result.stdout for part in parts)
    wait_for((exit_code, parts), matches, 30)


def summary():
    """The exit code, a's health, and each log's standings and remedies, newest rotation first."""
    result = run_report()
    found = re.findall(r"^(?:a: | +retired \S+ | +remedy \d+ at \S+ )(.*)", result.stdout, re.M)
    return (result.returncode, *found)


def expect(*expected):
    wait_for(expected, lambda: summary() == expected, 30)


def entries():
    return re.findall(r"^    (found|retired) \S+: (.*)", report(), re.M)


def rescue_files(name):
    names = sorted(os.listdir("state/rescued")) if os.path.isdir("state/rescued") else []
    return ["state/rescued/" + each for each in names if each.startswith(name + ".")]


def rescued(name):
    return "".join(read(file) for file in rescue_files(name))


def expect_rescue_from_a_brief_log(name, log_name):
    """Only a watcher that keeps looking sees this file, which has the log's name for five seconds."""
    os.remove(log_name)
    lines = [f"stranded {number}\n" for number in range(20)]
    with open(log_name, "a", buffering=1) as log:
        time.sleep(5)
        os.remove(log_name)
        write(log_name, "")
        for line in lines:
            log.write(line)
            time.sleep(0.5)
    wait_for("the stranded lines", lambda: rescued(name) == "".join(lines), 10)


def run_cases(cases):
    """Runs the cases side by side, each in a process and a folder of its own."""
    by_name = {case.__name__: case for case in cases}
    if len(sys.argv) > 1:
        return by_name[sys.argv[1]]()
    runs = {}
    for name in by_name:
        os.mkdir(name)
        runs[name] = subprocess.Popen([sys.executable, os.path.abspath(sys.argv[0]), name], cwd=name)
    failed = [name for name, run in runs.items() if run.wait() != 0]
    assert not failed, failed

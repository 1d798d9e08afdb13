"""The pretend service. A case plays it in its own process, or starts one by `start_service`."""
import ctypes
import os
import signal
import threading
import time


def line(number):
    return b"%099d\n" % number


def open_to_write(name):
    return open(name, "ab", buffering=0)


class Service:
    """Keeps NAME.log open, and writes numbered lines of 100 bytes to it. Its pid is in NAME.pid.

    - SIGHUP is noted in NAME.signals. `on_hup` then says whether to "reopen" NAME.log, "close" it,
      "exit" or "ignore" the signal.
    - SIGUSR1 reopens every log.
    - SIGUSR2 opens NAME.log.1 too, and writes `late` there.
    - If there's a file NAME.go, it removes that, and writes `late` to NAME.log.
    """

    def __init__(self, name="a", lines=0, period=0.01, on_hup="reopen", is_quiet=False,
                 busy_logs=(), idle_logs=(), has_worker=False):
        """It writes `lines` lines at once. A worker is a child that writes to the same logs."""
        self.name, self.period, self.on_hup = name, period, on_hup
        self.busy_logs = [] if is_quiet else [name, *busy_logs]
        self.logs = {log: open_to_write(log + ".log") for log in [name, *busy_logs, *idle_logs]}
        self.lines = lines
        self.write(b"".join(line(number + 1) for number in range(lines)))
        self.pending = []
        for number in [signal.SIGHUP, signal.SIGUSR1, signal.SIGUSR2]:
            signal.signal(number, self.note_signal)
        if has_worker and os.fork() == 0:
            return
        with open(name + ".new", "w") as pid_file:
            pid_file.write(f"{os.getpid()}\n")
        os.rename(name + ".new", name + ".pid")

    def note_signal(self, number, _frame):
        self.pending.append(number)
        if number == signal.SIGHUP:
            with open(self.name + ".signals", "a") as signals:
                signals.write(f"{time.monotonic()}\n")

    def write(self, data):
        self.logs[self.name].write(data)

    def write_line(self):
        self.lines += 1
        for log in self.busy_logs:
            if not self.logs[log].closed:
                self.logs[log].write(line(self.lines))

    def reopen(self, *logs):
        for log in logs or self.logs:
            self.logs[log] = open_to_write(log + ".log")

    def pause(self, seconds):
        """Only here does it act on a signal, so that none comes in the middle of a line."""
        time.sleep(seconds)
        while self.pending:
            self.act_on(self.pending.pop(0))
        if os.path.exists(self.name + ".go"):
            os.remove(self.name + ".go")
            self.write(b"late\n")

    def act_on(self, number):
        if number == signal.SIGUSR1:
            self.reopen()
        elif number == signal.SIGUSR2:
            self.old_log = open_to_write(self.name + ".log.1")
            self.old_log.write(b"late\n")
        elif self.on_hup == "reopen":
            self.reopen(self.name)
        elif self.on_hup == "close":
            self.logs[self.name].close()
        elif self.on_hup == "exit":
            os._exit(0)

    def run(self, seconds=300):
        """It ends by itself, in case the test is killed."""
        end = time.monotonic() + seconds
        while time.monotonic() < end:
            self.write_line()
            self.pause(self.period)

    def run_without_main_thread(self):
        threading.Thread(target=self.run).start()
        ctypes.CDLL(None).pthread_exit(None)

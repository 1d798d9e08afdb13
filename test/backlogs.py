#!/usr/bin/env python3
"""Has the watcher find deleted logs with long backlogs."""
import os
import random
import time

from helpers import *


def killed_again_and_again():
    text = b"".join(b"%d %s\n" % (number, b"x" * 190) for number in range(1_000_000))
    log = open("a.log", "ab", buffering=0)
    log.write(text)
    os.remove("a.log")
    write_config([plain_entry("a")])
    rng = random.Random(1)
    for _ in range(15):
        watcher = start([PROGRAM, "watch", "config.json", "--state", "state"])
        time.sleep(rng.random() * 0.08)
        stop(watcher)
    start_watcher()
    wait_for("every line", lambda: "1,000,000 lines rescued" in report())
    assert report().count("found") == 1 and rescued("a").encode() == text


def remedies_go_on_meanwhile():
    """A hole takes no space, so it can be long enough to outlast the test on any machine."""
    start_service("a")
    start_service("b")
    os.truncate("a.log", 1 << 40)
    os.remove("a.log")
    write_config([entry("a"), entry("b")])
    start_watcher()
    os.remove("b.log")
    wait_for("both remedies", lambda: report().count("SIGHUP: worked") == 2)
    assert "lines rescued" in report_on("b") and "bytes not rescued yet" in report_on("a")

    # The offset moves in step with the search, so no single round has the whole hole to pass.
    assert saved_log()["retired"][0]["progress"]["offset"] > 1 << 24


run_cases([killed_again_and_again, remedies_go_on_meanwhile])

import server/scenarios { CommandResult, set_disk_fault, wait }
import ./ship {
  append_note, delete, expect_report, keep_writing, open_error_log, reload, rescued, restart,
  restart_watcher, results, rotate, run_report, saved_log, start_watcher, start_web, with_pid_file,
  with_remedies, with_web,
}

with scenarios

test "the report shows which remedy worked" {
  with_web((web, _) => {
    rotate()
    keep_writing([web], 40)
    web.write("cut sh")
    web.open("/log/web.log")
    wait(15s)
    expected = """
      As of 2027-03-01T09:00:47Z

      web: ok
        /log/web.log
          retired 2027-03-01T09:00:02Z: switched
            remedy 1 at 2027-03-01T09:00:13Z, reload: didn't help
            remedy 2 at 2027-03-01T09:00:35Z, restart: worked
            40 lines rescued to state/rescued/{saved_log().past[0].rescue_name else ""}
            6 bytes not rescued
        /log/error.log

      """
    expect run_report() == CommandResult { stdout: expected }
  })
}

test "a service with one worker on each file is partly switched" {
  with_web((web, _) => {
    worker = start_web(101)
    rotate()
    keep_writing([web, worker], 15)
    expect_report(1, ["web: left behind"])
    web.open("/log/web.log")
    keep_writing([web, worker], 25)
    expect_report(1, [
      "web: partly switched",
      "old file: open in pid 101;",
      "new file: open in pid 100; has grown",
    ])
  })
}

test "so is one that has reopened only one of its logs" {
  with_web((web, errors) => {
    rotate()
    rotate("/log/error.log")
    web.open("/log/web.log")
    keep_writing([web, errors], 30)
    expect_report(1, ["web: partly switched", "Z: switched\n", "Z: left behind\n"])
  })
}

test "a quiet service needs no attention, and a missing log does" {
  with_web((_, errors) => {
    rotate()
    wait(1m)
    expect_report(0, ["web: quiet"])
    errors.close()
    delete("/log/error.log")
    wait(1m)
    expect_report(1, ["web: in trouble", "/log/error.log (missing)"])
  })
}

test "the report says when it's out of date" {
  with_remedies(() => {
    expect run_report().exit_code == 2
    watcher = start_watcher()
    set_disk_fault(:full)
    wait(2m)
    expect_report(1, ["Warning: the watcher hasn't saved"])
    watcher.signal(:kill)
    expect_report(1, ["Warning: the watcher isn't running"])
  })
}

test "a log's earlier switch doesn't make a service partly switched at the next rotation" {
  with_web((web, errors) => {
    delete("/proc/1")
    rotate()
    web.open("/log/web.log")
    wait(1m)
    rotate(generation: 2)
    rotate("/log/error.log")
    keep_writing([web, errors], 5)
    expect_report(1, ["web: left behind", "Z: switched\n"])
  })
}

test "a service that's mended by hand has switched, and its old file is still held" {
  has_remedy = each(true, false)
  with_pid_file([reload][..if has_remedy { 1 } else { 0 }], scene: () => {
    web = start_web()
    _ = start_watcher()
    rotate()
    keep_writing([web], 50)
    web.open("/log/web.log")
    keep_writing([web], 11)
    expect_report(0, ["web: ok"])
    expect results() == [if has_remedy { "switched, reload: didn't help" } else { "switched" }]

    // Nobody is in sight this time, so there may be a hidden writer.
    append_note("/log/web.log.1")
    keep_writing([web], 40)
    expect rescued() == ["line\n".repeat(50) + "a note\n"]
    expect_report(1, ["web: partly switched", "old file: no writer seen"])
  })
}

test "a service that can't be inspected is only quiet, even if it once could be" {
  with_pid_file([restart], scene: () => {
    (web, is_seen_at_first) = (start_web(), each(false, true))
    if not is_seen_at_first { web.hide() }
    _ = start_watcher()
    rotate()
    keep_writing([web], 2)
    web.hide()
    keep_writing([web], 13)
    wait(80s)
    expect_report(0, ["web: quiet"])
    expect Exec.calls.size == 1 and results() == ["quiet, restart: no switch seen"]
  })
}

test "a restart doesn't take a pause in a hidden writer's lines for a switch" {
  with_pid_file([reload], scene: () => {
    (web, worker) = (start_web(100), start_web(101))
    worker.hide()
    watcher = start_watcher()
    rotate()
    web.open("/log/web.log")
    web.hide()
    keep_writing([web, worker], 14)
    _ = restart_watcher(watcher)
    expect results() == ["partly switched, reload: no switch seen"]
  })
}

test "a deleted file shows its size for as long as the watcher holds it, even once it has switched" {
  with_pid_file([], hold: 1m, scene: () => {
    web = start_web()
    _ = start_watcher()
    rotate()
    web.write("x".repeat(1192) + "\n")
    wait(2s)
    web.open("/log/web.log")
    wait(15s)
    expect results() == ["switched"] and not run_report().stdout.contains("deleted")

    delete("/log/web.log.1")
    wait(1s)
    expect_report(0, ["web: ok", "Z: switched\n      deleted file still open: 1200 bytes\n"])
    wait(1m)
    expect saved_log().retired.is_empty() and not run_report().stdout.contains("deleted")
  })
}

// Who has the error log's old file open.
table Holder | pid: Int | is_service: Bool {
  main       | 100      | true
  child      | 101      | true
  stranger   | 200      | false
}

// When the web log switches, if it does. Its rotation only ends some seconds after that.
type Switch = none_at_all | long_before | just_before | afterward

test "a quiet old file makes its service partly switched exactly if it has reopened another since" {
  with_pid_file([reload], sees_all: each(false, true), has_error_log: true, scene: () => {
    (holder, switch) = (each(Holder.all), each(Switch.all))
    (web, errors) = (start_web(), open_error_log(holder.pid))
    errors.write("before\n")
    watcher = start_watcher()
    if switch is :afterward { rotate("/log/error.log") }
    if switch is not :none_at_all {
      rotate()
      web.open("/log/web.log")
      wait(if switch is :just_before { 1s } else { 1m })
      expect results() == ["switched"]
    }

    if switch is not :afterward { rotate("/log/error.log") }
    if each(false, true) {
      wait(2s)
      _ = restart_watcher(watcher)
    }

    keep_writing([web], 30)
    if holder.is_service and switch is :afterward {
      expect_report(1, ["web: partly switched", "Z: quiet\n"])
    } else {
      expect_report(0, ["web: quiet", "Z: quiet\n"])
    }

    errors.open("/log/error.log")
    wait(15s)
    expect_report(0, ["web: ok"])
    expect Exec.calls.is_empty()
  })
}

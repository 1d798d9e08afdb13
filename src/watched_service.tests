// The remedies here are all commands. test/remedies.py sends real signals.
import exec { Script }
import server/scenarios { main_host, remove_file, wait, write_file }
import ./ship {
  Descriptor, append_note, command, expect_report, keep_writing, open_error_log, reload, rescued,
  restart, rotate, saved_log, start_watcher, start_web, web_service, with_pid_file, with_remedies,
  with_watcher_down, write_config,
}

with scenarios

fn remedies_run() -> Text { Exec.calls.map(call => call.join(" ")).join(" ") }

test "a service that keeps writing to the old file gets each remedy once, in turn" {
  with_remedies(() => {
    web = start_web()
    _ = start_watcher()
    rotate()
    keep_writing([web], 11)
    expect remedies_run() == ""
    keep_writing([web], 1)
    expect remedies_run() == "reload"
    keep_writing([web], 21)
    expect remedies_run() == "reload"
    keep_writing([web], 1)
    expect remedies_run() == "reload restart"
    keep_writing([web], 60)
    expect remedies_run() == "reload restart"
  })
}

test "a service that goes quiet gets no more remedies until it writes again" {
  with_remedies(() => {
    web = start_web()
    _ = start_watcher()
    rotate()
    keep_writing([web], 10)
    wait(5m)
    expect remedies_run() == ""
    keep_writing([web], 20)
    wait(5m)
    expect remedies_run() == "reload"
    keep_writing([web], 1)
    expect remedies_run() == "reload restart"
  })
}

test "a busy service that has switched is left alone, even if the old file stays open" {
  with_remedies(() => {
    (_, worker) = (start_web(100), start_web(101))
    _ = start_watcher()
    rotate()
    worker.open("/log/web.log")
    keep_writing([worker], 60)
    expect remedies_run() == ""
  })
}

test "a slow command's time starts when it ends, and a failed one still gets its time" {
  with_remedies(() => {
    Exec.register("reload", Script { steps: [:sleep(30s)], code: 1 })
    web = start_web()
    _ = start_watcher()
    rotate()
    keep_writing([web], 62)
    expect remedies_run() == "reload"
    keep_writing([web], 2)
    expect remedies_run() == "reload restart"
    expect saved_log().retired[0].attempts[0].failure == "it exited with code 1"
  })
}

test "two logs that are left behind together share each remedy" {
  with_remedies(() => {
    (web, errors) = (start_web(), open_error_log())
    _ = start_watcher()
    rotate()
    rotate("/log/error.log")
    keep_writing([web, errors], 80)
    expect remedies_run() == "reload restart"
  })
}

test "a file that's retired after a remedy waits for it, and then starts with the gentlest" {
  with_remedies(() => {
    web = start_web()
    _ = start_watcher()
    rotate()
    keep_writing([web], 12)
    web.open("/log/web.log")
    wait(1s)
    rotate(generation: 2)
    keep_writing([web], 19)
    expect remedies_run() == "reload"
    keep_writing([web], 3)
    expect remedies_run() == "reload reload"
  })
}

test "a restarted watcher goes on from the same remedy, unless the config has changed it" {
  with_remedies(() => {
    web = start_web()
    watcher = start_watcher()
    rotate()
    keep_writing([web], 15)

    is_changed = each(false, true)
    _ = with_watcher_down(watcher, meanwhile: () => if is_changed {
      Exec.register("reopen", Script {})
      remedies = [command("reopen", 20s), command("restart", 20s)]
      write_config([web_service(remedies, has_error_log: true)], hold: 24h)
    })

    keep_writing([web], 18)
    expect remedies_run() == if is_changed { "reload reopen" } else { "reload" }
    keep_writing([web], 18)
    expect remedies_run() == if is_changed { "reload reopen restart" } else { "reload restart" }
  })
}

test "remedies go on while the watcher can't save" {
  with_remedies(() => {
    web = start_web()
    watcher = start_watcher()
    main_host().edit_disk(disk => disk.denied = ["state"])
    rotate()
    keep_writing([web], 40)
    expect remedies_run() == "reload restart"
    expect watcher.stderr().contains("state: can't be saved")
  })
}

test "a quiet service that has switched isn't restarted for a note in the old file" {
  with_pid_file([restart], scene: () => {
    web = start_web()
    _ = start_watcher()
    rotate()
    web.open("/log/web.log")
    wait(40s)
    append_note("/log/web.log.1")
    wait(1m)
    expect remedies_run() == "" and saved_log().retired[0].attempts.is_empty()
    expect rescued() == ["a note\n"]
    expect_report(1, ["web: partly switched", "old file: no writer seen"])

    // The note isn't held against the service later either.
    web.close()
    wait(1m)
    expect remedies_run() == ""
  })
}

test "a program that stays on the old file only calls for remedies if it's the service's child" {
  with_pid_file([reload, restart], scene: () => {
    is_child = each(false, true)
    (web, other) = (start_web(), start_web(if is_child { 101 } else { 200 }))
    _ = start_watcher()
    rotate()
    web.open("/log/web.log")
    var lines = ""
    for number in 0..30 {
      other.write("{number}\n")
      lines.add("{number}\n")
      wait(2s)
    }

    expect rescued() == [lines]
    expect_report(1, ["web: partly switched", "old file: open in pid {other.pid};"])
    tried = saved_log().retired[0].attempts.map(attempt => copy attempt.remedy).join(" ")
    expect tried == remedies_run() and tried == if is_child { "reload restart" } else { "" }
  })
}

// The log's files after two rotations, oldest first.
table Generation | path: Path {
  first          | "/log/web.log.1"
  second         | "/log/web.log.2"
  live           | "/log/web.log"
}

// Which file each process has open, and which one then gains a line.
data Placement { main: Generation?, child: Generation?, stranger: Generation?, grows: Generation }
type Placements = List<Placement> where it.size <= 4

fn Placement.has_service_left(self, file: Generation) -> Bool {
  used = [@main, @child].filter_map(open => open)
  not used.has(file) and used.any(other => Int(other) > Int(file))
}

fn attempt_counts() -> List<Int> { saved_log().retired.map(old => old.attempts.size) }

test "an old file's growth calls for a remedy, unless the service is seen to have left that file" (
  placements: Placements,
  has_pid: Bool,
) {
  with_pid_file([reload, reload, reload, reload], scene: () => {
    if not has_pid { remove_file("/web.pid") }
    _ = start_watcher()
    for generation in 1..=2 {
      rotate(generation: generation)
      wait(2s)
    }

    for placement in placements {
      for (pid, file) in [
        (100, placement.main),
        (101, placement.child),
        (200, placement.stranger),
      ] {
        if file is some(open) {
          Descriptor { pid }.open(open.path)
        } else {
          Descriptor { pid }.close()
        }
      }

      wait(16s)
      (runs_before, counts_before) = (Exec.calls.size, attempt_counts())
      append_note(placement.grows.path)
      wait(2s)
      is_called_for = placement.grows is not :live
        and not (has_pid and placement.has_service_left(placement.grows))
      expect Exec.calls.size == runs_before + if is_called_for { 1 } else { 0 }
      for file in [Generation.first, Generation.second] {
        if has_pid and placement.has_service_left(file) {
          expect attempt_counts()[Int(file)] == counts_before[Int(file)]
        }
      }
    }
  })
}

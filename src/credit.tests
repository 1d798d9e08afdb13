// Tries which remedy gets the credit for a switch.
import exec { Script }
import server/scenarios { wait }
import ./report { Verdict }
import ./ship {
  Descriptor, command, delete, expect_report, keep_writing, move, open_error_log, reload,
  restart_watcher, results, rotate, saved_state, start_watcher, start_web, with_pid_file,
  with_watcher_down, with_web,
}

with scenarios

test "a remedy that kills the service hasn't worked" {
  with_web((web, _) => {
    rotate()
    keep_writing([web], 13)
    web.close()
    wait(1m)
    expect_report(1, ["web: stopped writing", "reload: no switch seen"])

    web.open("/log/web.log")
    keep_writing([web], 31)
    expect_report(0, ["web: ok", "reload: no switch seen"])
  })
}

test "a switch that comes after the last remedy's time isn't put down to it" {
  with_web((web, _) => {
    rotate()
    keep_writing([web], 70)
    web.open("/log/web.log")
    wait(15s)
    expect_report(0, ["web: ok", "Z: switched\n", "reload: didn't help", "restart: didn't help"])
  })
}

test "the next rotation doesn't take away a remedy's credit" {
  with_pid_file([reload], hold: 2m, scene: () => {
    web = start_web()
    _ = start_watcher()
    rotate()
    keep_writing([web], 13)
    web.open("/log/web.log")
    keep_writing([web], 115)
    rotate(generation: 2)
    keep_writing([web], 9)
    expect results() == ["switched, reload: worked", "left behind"]
    keep_writing([web], 4)
    web.open("/log/web.log")
    keep_writing([web], 150)
    expect results() == ["switched, reload: worked", "switched, reload: worked"]
  })
}

test "a switched rotation stays so if its file is removed while the watcher is down" {
  with_pid_file([reload], scene: () => {
    web = start_web()
    watcher = start_watcher()
    rotate()
    keep_writing([web], 13)
    web.open("/log/web.log")
    keep_writing([web], 20)
    _ = with_watcher_down(watcher, meanwhile: () => delete("/log/web.log.1"))
    expect results() == ["switched, reload: worked"]
  })
}

test "a command that fails after the switch doesn't rewrite the result" {
  with_pid_file([reload], scene: () => {
    Exec.register("reload", Script { steps: [:sleep(30s)], code: 1 })
    web = start_web()
    _ = start_watcher()
    rotate()
    keep_writing([web], 13)
    web.open("/log/web.log")
    keep_writing([web], 20)
    expect results() == ["switched, reload: worked"]
    keep_writing([web], 20)
    expect results() == ["switched, reload: worked"]
  })
}

test "a rotation that was mended by hand doesn't gain the next one's remedy" {
  with_pid_file([reload], scene: () => {
    web = start_web()
    watcher = start_watcher()
    rotate()
    keep_writing([web], 50)
    web.open("/log/web.log")
    keep_writing([web], 60)
    rotate(generation: 2)
    keep_writing([web], 13)
    web.open("/log/web.log")
    keep_writing([web], 40)
    expected: List<Text> = ["switched, reload: didn't help", "switched, reload: worked"]
    expect results() == expected
    _ = restart_watcher(watcher, :term)
    keep_writing([web], 40)
    expect results() == expected
  })
}

test "a command isn't shown as running for good, if its rotation is over first" {
  with_pid_file([reload], scene: () => {
    Exec.register("reload", Script { steps: [:sleep(30s)] })
    web = start_web()
    _ = start_watcher()
    rotate()
    keep_writing([web], 13)
    expect results() == ["left behind, reload: running"]
    move("/log/web.log.1", "/log/web.log")
    wait(1m)
    expect results()[0] == "restored, reload: no switch seen"
  })
}

// In the rest, the web log brings on a remedy, which also counts for the error log's old file. That
// may have any amount of its grace left. Their times are in seconds.
const grace = 60
const wait_length = 20

// What the service does with its error log after the remedy. The times count from the wait's end.
table Conduct           | writes_at: Int? | is_killed: Bool | reopens_at: Int | verdict: Verdict {
  switches_in_time      | none            | false           | -10             | :worked
  switches_late         | none            | false           | 8               | :worked
  writes_in_the_wait    | -1              | false           | 8               | :worked
  writes_after_the_wait | 0               | false           | 8               | :outlasted
  writes_well_after_it  | 6               | false           | 8               | :outlasted
  comes_back_in_time    | none            | true            | -6              | :worked
  comes_back_just_late  | none            | true            | 0               | :unproven
  comes_back_late       | none            | true            | 8               | :unproven
}

fn Conduct.write_if_due(self, errors: Descriptor, second: Int) {
  if second == @writes_at { errors.write("line\n") }
}

fn with_long_grace(sees_all: Bool, scene: fn()) {
  with_pid_file(
    [command("reload", 1s * wait_length)],
    5m,
    sees_all,
    has_error_log: true,
    grace: 1s * grace,
    scene: scene,
  )
}

// The error log is rotated `lead` seconds before the remedy. Returns the verdict under that log.
fn play(lead: Int, conduct: Conduct, command_length: Int, restarts_at: Int? = none) -> Verdict {
  Exec.register("reload", Script { steps: [:sleep(1s * command_length - 100ms)] })
  (web, errors) = (start_web(), open_error_log())
  errors.write("before\n")
  watcher = start_watcher()
  rotate()
  keep_writing([web], grace + 2 - lead)
  rotate("/log/error.log")
  keep_writing([web], lead)
  expect Exec.calls.size == 1

  if conduct.is_killed {
    for descriptor in [web, errors] { descriptor.close() }
  } else {
    web.open("/log/web.log")
  }

  for second in -(command_length + wait_length)..conduct.reopens_at {
    if second == restarts_at {
      _ = with_watcher_down(watcher, meanwhile: () => conduct.write_if_due(errors, second))
    } else {
      conduct.write_if_due(errors, second)
    }

    wait(1s)
  }

  errors.open("/log/error.log")
  keep_writing([errors], 15)
  log = saved_state().logs[1]
  report.verdict((log.past + log.retired)[0], 0)
}

test "growth after the wait, or being left stopped, costs a remedy its credit, whatever the grace" {
  with_long_grace(sees_all: each(false, true), scene: () => {
    conduct = each(Conduct.all)
    expect play(each(3, 36, grace), conduct, command_length: each(1, 10)) == conduct.verdict
  })
}

test "a wait that's over doesn't start again for the credit when the watcher is restarted" {
  with_long_grace(sees_all: false, scene: () => {
    expect play(each(3, grace), :writes_well_after_it, 1, restarts_at: each(2, 6)) is :outlasted
  })
}

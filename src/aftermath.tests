// A slow command has the service switch, and may kill it later.
import exec { Script }
import unix { Machine }
import server/scenarios { HostProcess, wait }
import ./ship {
  Descriptor, command, error_descriptor, expect_report, keep_writing, open_error_log,
  restart_watcher, results, rotate, start_watcher, start_web, with_pid_file,
}

with scenarios

// These count from the command's start.
const command_end = 25
const wait_end = 39

const web = Descriptor { pid: 100 }
const errors = error_descriptor()

// The scene begins half a second after the command. With a long `hold`, the old file is still held
// when that ends.
fn with_switch(has_long_hold: Bool, scene: fn(HostProcess)) {
  remedy = command("restart", 14s, timeout: 40s)
  with_pid_file([remedy], sees_all: not has_long_hold, has_error_log: true, scene: () => {
    Exec.register("restart", Script { steps: [:sleep(1s * command_end - 100ms)], code: 1 })
    _ = start_web()
    _ = open_error_log()
    watcher = start_watcher()
    rotate()
    keep_writing([web], 12)
    web.open("/log/web.log")
    scene(watcher)
  })
}

fn kill_service() {
  for descriptor in [web, errors] { descriptor.close() }
  _ = Machine.processes.swap_remove(100)
}

fn expect_alarm(is_due: Bool) {
  if is_due { expect_report(1, ["web: stopped writing"]) } else { expect_report(0, ["web: ok"]) }
  expect results() == ["switched, restart: worked"]
}

// The switch has been seen by the first of these.
type Second = Int where 12 <= it <= 45

test "a command silences a service that's gone when its wait ends, and wrote nothing in it" (
  dies_at: Second,
  writes_at: Second,
  is_to_error_log: Bool,
  has_long_hold: Bool,
) {
  with_switch(has_long_hold, _ => {
    last_line_at = min(writes_at, dies_at)
    for second in 0..50 {
      if second == last_line_at {
        (if is_to_error_log { errors } else { web }).write("line\n")
      }

      if second == dies_at { kill_service() }
      wait(1s)
    }

    expect_alarm(dies_at < wait_end and not (command_end <= last_line_at < wait_end))
    _ = start_web()
    keep_writing([web], 1)
    expect_alarm(false)
  })
}

test "a restart of the watcher neither hides that, nor blames the command for a later death" {
  with_switch(each(false, true), watcher => {
    (restarts_at, dies_at) = (each(15, 30, 45), each(20, 42, 100))
    for second in 0..110 {
      if second == dies_at { kill_service() }
      if second == restarts_at { _ = restart_watcher(watcher) }

      wait(1s)
    }

    // A wait starts over, after the whole timeout if the command's end wasn't seen.
    expect_alarm(dies_at == 20 or (dies_at == 42 and restarts_at < wait_end))
  })
}

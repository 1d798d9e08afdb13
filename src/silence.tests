// Tries what raises the "stopped writing" alarm, and what ends it.
import server/scenarios { HostProcess, wait, write_file }
import ./ship {
  Descriptor, append_note, delete, error_descriptor, exists, expect_report, keep_writing, move,
  open_error_log, restart, restart_watcher, results, rotate, run_report, saved_log, saved_state,
  start_watcher, start_web, with_pid_file, with_watcher_down, with_web,
}

with scenarios

test "a service that a remedy has killed has stopped writing, until its log is written to" {
  with_pid_file([restart], hold: each(20s, 24h), scene: () => {
    web = start_web()
    _ = start_watcher()
    rotate()
    keep_writing([web], 13)
    web.close()
    wait(1m)
    expect_report(1, ["web: stopped writing"])
    expect results() == ["stopped, restart: no switch seen"]

    rotate(generation: 2)
    wait(80s)
    expect_report(1, ["web: stopped writing"])

    web.open("/log/web.log")
    keep_writing([web], 2)
    expect_report(0, ["web: ok"])
    expect results()[0] == "stopped, restart: no switch seen"
  })
}

test "a service that comes back within its remedy's time isn't silenced, even if it's quiet" {
  with_web((web, _) => {
    rotate()
    keep_writing([web], 13)
    web.close()
    wait(11s)
    expect_report(1, ["web: stopped writing"])
    web.open("/log/web.log")
    wait(1m)
    expect_report(0, ["web: ok", "reload: worked"])
  })
}

test "nor is one that wrote to its new log just before that was rotated too" {
  with_web((web, _) => {
    rotate()
    keep_writing([web], 13)
    web.open("/log/web.log")
    keep_writing([web], 1)
    rotate(generation: 2)
    wait(1m)
    expect_report(0, ["web: quiet"])
  })
}

test "what a new log starts with, during a remedy's time, isn't a sign of life" {
  with_web((web, _) => {
    delete("/log/web.log")
    keep_writing([web], 13)
    web.close()
    write_file("/log/web.log", "a header\n")
    wait(1m)
    expect_report(1, ["web: stopped writing"])
  })
}

test "a line that comes just before a rotation ends the silence too" {
  with_web((web, _) => {
    rotate()
    keep_writing([web], 13)
    web.close()
    wait(1m)
    web.open("/log/web.log")
    web.write("back\n")
    rotate(generation: 2)
    web.open("/log/web.log")
    wait(15s)
    expect_report(0, ["web: ok"])
  })
}

test "a partly switched service's dying lines don't pass for a switch" {
  with_pid_file([restart], sees_all: each(false, true), scene: () => {
    (web, worker) = (start_web(100), start_web(101))
    watcher = start_watcher()
    rotate()
    web.open("/log/web.log")
    keep_writing([web, worker], 13)
    for process in [web, worker] { process.close() }
    if each(false, true) { _ = restart_watcher(watcher) }

    wait(1m)
    expect results() == ["stopped, restart: no switch seen"]
    expect_report(1, ["web: stopped writing"])
  })
}

// The rest draw what happens to a service's two logs from the moment of a remedy that kills it.
table LogName | path: Path       | first_rotation: Path {
  web         | "/log/web.log"   | "/log/web.log.1"
  errors      | "/log/error.log" | "/log/error.log.1"
}

fn LogName.descriptor(self) -> Descriptor {
  if self is :web { Descriptor { pid: 100 } } else { error_descriptor() }
}

// How a log loses its name. An empty file may take its place.
type Loss = renamed | deleted | replaced

// None of these writes to a log. The last three are done to its first rotation's file.
type Event = nothing | lose(Loss) | add_note | remove_file | move_back

// Too short for a search of /proc, long enough for two, and long enough for `hold` to run out.
table Pause | length: Duration {
  brief     | 1s
  medium    | 13s
  long      | 70s
}

data Turn { log: LogName, event: Event, is_watcher_down: Bool, pause: Pause }
type Turns = List<Turn> where it.size <= 5

type Wreck { watcher: HostProcess, rotations: Int = 1, noted: Set<LogName> = Set() }

fn lose(log: LogName, loss: Loss, generation: Int) {
  if not exists(log.path) { return }
  match loss {
    :renamed => rotate(log.path, generation)
    :deleted => delete(log.path)
    :replaced => {
      delete(log.path)
      write_file(log.path.display(), "")
    }
  }
}

// Returns as the remedy starts. The service only ever writes to its web log.
fn Wreck.begin(web_loss: Loss, errors_loss: Loss?) -> Wreck {
  for log in LogName.all { log.descriptor().open(log.path) }
  watcher = start_watcher()
  lose(:web, web_loss, 1)
  if errors_loss is some(loss) { lose(:errors, loss, 1) }
  keep_writing([LogName.web.descriptor()], 12)
  expect Exec.calls.size == 1
  Wreck { watcher }
}

fn Wreck.play(edit self, turn: Turn, does_service_die: Bool) {
  if turn.is_watcher_down {
    @watcher = with_watcher_down(copy @watcher, meanwhile: () => @act(turn, does_service_die))
  } else {
    @act(turn, does_service_die)
  }

  wait(turn.pause.length)
}

fn Wreck.act(edit self, turn: Turn, does_service_die: Bool) {
  if does_service_die {
    for log in LogName.all { log.descriptor().close() }
  }

  old_file = turn.log.first_rotation
  match turn.event {
    :nothing => {}
    :lose(loss) => {
      @rotations += 1
      lose(turn.log, loss, @rotations)
    }
    :add_note => if exists(old_file) {
      append_note(old_file)
      @noted.add(turn.log)
    }
    :remove_file => delete(old_file)
    // A note that comes back with its file can't be told from a write to the log.
    :move_back => if exists(old_file) and not @noted.has(turn.log) { move(old_file, turn.log.path) }
  }
}

test "whatever follows the remedy that kills a service, only writes to its logs end the alarm" (
  web_loss: Loss,
  errors_loss: Loss?,
  while_dying: Turn?,
  at_death: Turn,
  afterward: Turns,
  written_first: LogName,
  sees_all: Bool,
) {
  with_pid_file([restart], 1m, sees_all, has_error_log: true, scene: () => {
    var wreck = Wreck.begin(web_loss, errors_loss), is_alarm_due = false
    if while_dying is some(turn) { wreck.play(Turn { ..turn, pause: :brief }, false) }
    for index, turn in [at_death] + afterward {
      wreck.play(turn, does_service_die: index == 0)

      // Where writers may be hidden, a note keeps its file from counting as closed until `hold`.
      is_in_doubt = not sees_all and not wreck.noted.is_empty()
      if turn.pause is :long or (turn.pause is :medium and not is_in_doubt) { is_alarm_due = true }
      if is_alarm_due { expect run_report().exit_code == 1 }
    }

    // A missing log needs attention too, which mustn't stand in for the alarm.
    for log in LogName.all {
      if not exists(log.path) { write_file(log.path.display(), "") }
    }

    wait(70s)
    expect_report(1, ["web: stopped writing"])

    // The error log only has an alarm of its own if the remedy counted for it.
    append_note(written_first.path)
    wait(2s)
    is_other_silenced = written_first is :errors or errors_loss is not none
    expect run_report().stdout.contains("web: stopped writing") == is_other_silenced

    for log in LogName.all { append_note(log.path) }
    wait(2s)
    expect not run_report().stdout.contains("stopped writing")
  })
}

test "a restart of the watcher doesn't hide a service that died on a deleted log" {
  with_pid_file([restart], has_error_log: true, scene: () => {
    var wreck = Wreck.begin(:replaced, none)
    wreck.play(Turn { log: :web, event: :nothing, is_watcher_down: true, pause: :brief }, true)
    expect_report(1, ["web: stopped writing", "lost track"])
  })
}

test "nor does it raise the alarm for one that's seen on its new log" {
  with_pid_file([restart], has_error_log: true, scene: () => {
    var wreck = Wreck.begin(:replaced, none)
    LogName.web.descriptor().open("/log/web.log")
    wreck.play(Turn { log: :web, event: :nothing, is_watcher_down: true, pause: :long }, false)
    expect_report(0, ["web: ok", "lost track"])
  })
}

test "moving the old file back doesn't hide a dead service, whether or not it's still held" {
  with_pid_file([restart], sees_all: true, has_error_log: true, scene: () => {
    var wreck = Wreck.begin(:renamed, none)
    pause = each(Pause.all)
    wreck.play(Turn { log: :web, event: :nothing, is_watcher_down: false, pause }, true)
    wreck.play(Turn { log: :web, event: :move_back, is_watcher_down: false, pause: :long }, false)
    expect_report(1, ["web: stopped writing"])
  })
}

test "nor does it raise the alarm for a quiet one that has outlived its remedy's time" {
  with_pid_file([restart], sees_all: true, has_error_log: true, scene: () => {
    var wreck = Wreck.begin(:renamed, none)
    wait(20s)
    wreck.play(Turn { log: :web, event: :move_back, is_watcher_down: false, pause: :long }, false)
    expect_report(0, ["web: ok", "restored"])
  })
}

test "an alarm isn't forgotten to make room for later rotations that had remedies too" {
  with_pid_file([restart], sees_all: true, has_error_log: true, scene: () => {
    var wreck = Wreck.begin(:renamed, none)
    wreck.play(Turn { log: :web, event: :nothing, is_watcher_down: false, pause: :long }, true)
    web = LogName.web.descriptor()
    web.open("/log/web.log")
    for generation in 2..=12 {
      rotate(generation: generation)
      wait(2s)
      keep_writing([web], 12)
      web.open("/log/web.log")
      wait(20s)
    }

    expect Exec.calls.size == 12 and saved_log().past.size == 10
    expect_report(1, ["web: stopped writing"])
  })
}

// What may follow the death of a service with both logs rotated. None writes to the error log.
type Step = open_errors(by: Opener) | close_errors | write_web | rotate_errors | restart_watcher

table Opener | pid: Int {
  service    | 100
  child      | 101
  stranger   | 200
}

type Steps = List<Step> where it.size <= 6

fn has_error_log_alarm() -> Bool {
  log = saved_state().logs[1]
  (log.past + log.retired).any(old => old.silence.is_alarming)
}

test "an idle log's alarm ends exactly when the service has it open, and has written to another" (
  steps: Steps,
  sees_all: Bool,
) {
  with_pid_file([restart], sees_all: sees_all, has_error_log: true, scene: () => {
    var wreck = Wreck.begin(:renamed, :renamed)
    wreck.play(Turn { log: :web, event: :nothing, is_watcher_down: false, pause: :long }, true)
    var has_written = false, is_open = false, has_ended = false

    // Each run ends with the service back on both logs.
    for index, step in steps + [:open_errors(:service), :write_web] {
      match step {
        :open_errors(opener) => {
          _ = open_error_log(opener.pid)
          if opener is not :stranger { is_open = true }
        }
        :close_errors => {
          for opener in Opener.all { error_descriptor(opener.pid).close() }
          is_open = false
        }
        :write_web => {
          append_note("/log/web.log")
          has_written = true
        }
        :rotate_errors => {
          rotate("/log/error.log", index + 2)
          is_open = false
        }
        :restart_watcher => wreck.watcher = restart_watcher(wreck.watcher)
      }

      wait(7s)
      if has_written and is_open { has_ended = true }
      expect has_error_log_alarm() == not has_ended
    }

    expect not run_report().stdout.contains("stopped writing")
  })
}

test "a dying service's last line in one log doesn't count for the other's alarm" {
  with_pid_file([restart], sees_all: each(false, true), has_error_log: true, scene: () => {
    var wreck = Wreck.begin(:renamed, :renamed)
    append_note("/log/web.log")
    wreck.play(Turn { log: :web, event: :nothing, is_watcher_down: false, pause: :long }, true)
    _ = open_error_log()
    wait(30s)
    expect has_error_log_alarm()
  })
}

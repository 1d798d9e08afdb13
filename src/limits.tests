// Tries the deleted limit. A simulated file isn't deleted while /proc shows a writer of it, so the
// writers here are out of sight, and test/limits.py has those that can be seen.
import exec { Script }
import io
import server/scenarios { HostProcess, wait }
import ./config { ByteCount, Remedy, Service }
import ./ship {
  delete, expect_report, on_disk, reload, rescued, restart, restart_watcher, results, rotate,
  run_report, saved_log, start_watcher, start_web, web_service, with_commands, with_processes,
  write_config,
}

with scenarios

const grace = 1m

const hold = 24h

fn limited(limit: ByteCount?, remedies: [Remedy] = []) -> Service {
  Service { ..web_service(remedies, grace: grace), pid_file: "/web.pid", deleted_limit: limit }
}

// The pid file is missing. Unless the watcher sees all processes, it holds old files for a day.
fn with_limit(limit: ByteCount?, remedies: [Remedy] = [], sees_all: Bool = false, scene: fn()) {
  with_commands([limited(limit, remedies)], hold, sees_all, scene)
}

type HiddenWriter { file: io.File }

fn HiddenWriter.new(path: Path = "/log/web.log") -> HiddenWriter {
  HiddenWriter { file: on_disk(() => io.open_to_write(path)) }
}

fn HiddenWriter.write(self, text: Str) { on_disk(() => @file.add(text)) }

fn rotate_and_delete(generation: Int = 1) {
  rotate(generation: generation)
  delete("/log/web.log.{generation}")
}

fn expect_no_limit_in_report() { expect not run_report().stdout.contains("limit") }

test "a quiet service is over its limit once the file is both deleted and larger" {
  with_limit(1000, scene: () => {
    HiddenWriter().write("x".repeat(1193))
    watcher = start_watcher()
    rotate()
    wait(2s)
    expect_report(0, ["web: quiet"])
    expect_no_limit_in_report()

    delete("/log/web.log.1")
    wait(1s)
    line = "      deleted file still open: 1200 bytes, over the limit of 1000\n"
    expect_report(1, ["web: over its limit\n", line])

    // The limit is that of the running watcher.
    write_config([limited(1200)], hold)
    wait(1m)
    expect_report(1, [line])

    // With no writer in sight, a restart loses the file, which is then no longer over the limit.
    write_config([limited(1000)], hold)
    _ = restart_watcher(watcher)
    expect results() == ["lost track"]
    expect_no_limit_in_report()
  })
}

test "each file counts alone" {
  with_limit(7, scene: () => {
    _ = start_watcher()
    rotate_and_delete()
    HiddenWriter().write("second\n")
    wait(2s)
    rotate_and_delete(generation: 2)
    wait(2s)
    expect run_report().stdout.count("deleted file still open: 7 bytes\n") == 2
    expect_no_limit_in_report()
  })
}

test "a file that has switched or stopped shows that it's over the limit, and needs no attention" {
  with_limit(0, scene: () => {
    web = start_web()
    _ = start_watcher()
    rotate()
    wait(2s)
    has_switched = each(true, false)
    if has_switched { web.open("/log/web.log") } else { web.close() }
    wait(15s)
    delete("/log/web.log.1")
    wait(1s)
    expect results() == [if has_switched { "switched" } else { "stopped" }]
    expect_report(0, ["web: ok", "deleted file still open: 7 bytes, over the limit of 0\n"])
  })
}

test "a service that needs attention anyway keeps its summary" {
  with_limit(0, scene: () => {
    web = HiddenWriter()
    _ = start_watcher()
    rotate_and_delete()
    wait(2s)
    web.write("line\n")
    wait(2s)
    expect_report(1, ["web: left behind", "12 bytes, over the limit of 0"])
    wait(grace)
    expect_report(1, ["web: over its limit"])
  })
}

fn HiddenWriter.keep_writing(self, seconds: Int) {
  for _ in 0..seconds {
    @write("line\n")
    wait(1s)
  }
}

test "a file that's over the limit gets its remedies at once, and each of them gets its time" {
  with_limit(0, [reload, restart], scene: () => {
    Exec.register("reload", Script { steps: [:sleep(10s)] })
    web = HiddenWriter()
    _ = start_watcher()
    rotate_and_delete()
    web.keep_writing(40)
    episode = saved_log().retired[0]

    // It takes a second look to see growth. The command runs for 10 s, and its wait is 14 s.
    seconds = episode.attempts.map(attempt => (attempt.at - episode.retired_at).seconds())
    expect seconds == [1, 1 + 10 + 14 + 1]
  })
}

test "a quiet service gets no remedy for a file that's over the limit, until it writes" {
  with_limit(10, [reload], scene: () => {
    web = HiddenWriter()
    _ = start_watcher()
    rotate_and_delete()
    wait(2s)
    web.keep_writing(1)
    wait(each(5s, 10m))
    expect Exec.calls.is_empty()
    expect_report(1, ["12 bytes, over the limit of 10"])
    web.keep_writing(1)
    expect Exec.calls.size == 1
  })
}

test "a service that has had no remedy keeps its whole grace to come back to the log" {
  with_limit(0, [reload], scene: () => {
    web = start_web()
    _ = start_watcher()
    rotate()
    wait(2s)
    web.close()
    delete("/log/web.log.1")
    wait(grace - 15s)
    expect results() == ["stopped"]
    web.open("/log/web.log")
    wait(10s)
    expect results() == ["switched"]
  })
}

test "an early remedy doesn't lose the lines of a writer that no census can show" {
  with_limit(each(none, some(0)), [reload], sees_all: true, scene: () => {
    web = HiddenWriter()
    _ = start_watcher()
    rotate_and_delete()
    web.keep_writing(3)
    wait(grace - 10s)
    web.keep_writing(1)
    wait(20s)
    expect rescued() == ["line\n".repeat(4)] and saved_log().retired.is_empty()
  })
}

test "a stranger's file that's over the limit brings on no remedy, until the service goes missing" {
  with_processes([limited(0, [reload])], hold, sees_all: false, scene: () => {
    (web, stranger) = (start_web(), HiddenWriter())
    _ = start_watcher()
    rotate()
    web.open("/log/web.log")
    delete("/log/web.log.1")
    stranger.keep_writing(each(20, 80))
    expect Exec.calls.is_empty()
    web.close()
    stranger.keep_writing(8)
    expect Exec.calls.size == 1
  })
}

// It's the oldest file with a name that is deleted, and the oldest of all that is emptied.
type Event = nothing | rotate | delete | empty
type Seconds = Int where 0 <= it <= 25
data Turn { event: Event, seconds: Seconds, busy: Generation? }
type Turns = List<Turn> where it.size <= 8
type Generation = oldest | newest
type Limit = Int where 0 <= it <= 100

// An old file, as its writer knows it.
type Stuck {
  writer: HiddenWriter,
  retired_at: MonotonicTime,
  size: Int,
  is_deleted: Bool = false,
  has_been_over: Bool = false,
  // When it last grew with no grace left.
  late_write: MonotonicTime? = none,
}

// Checks each remedy's timing from the outside, and returns what was rescued.
fn play(turns: Turns, limit: Limit?) -> List<Text> {
  var lines = List<Text>()
  with_limit(limit, [reload, restart, reload], scene: () => {
    _ = start_watcher()
    var files = List<Stuck>(), busy_until = MonotonicTime.distant_past(), number = 0
    for turn in [Turn { event: :rotate, seconds: 0, busy: none }] + turns {
      match turn.event {
        :nothing => {}
        :rotate => {
          writer = HiddenWriter()
          size = on_disk(() => writer.file.size())
          rotate(generation: files.size)
          files.push(Stuck { writer, retired_at: Clock.monotonic(), size })
        }
        :delete => if files.find_where(file => not file.is_deleted) is some(index) {
          delete("/log/web.log.{index}")
          files[index].is_deleted = true
        }
        :empty => {
          on_disk(() => files[0].writer.file.resize(0))
          files[0].size = 0
        }
      }

      // The two quiet seconds let the watcher see each turn before the next.
      for second in 0..turn.seconds + 2 {
        (now, remedies_before) = (Clock.monotonic(), Exec.calls.size)
        if second < turn.seconds and turn.busy is some(generation) {
          edit file = files[if generation is :oldest { 0 } else { files.size - 1 }]
          number += 1
          file.writer.write("{number.zero_pad(4)}\n")
          file.size += 5
          if file.has_been_over or now >= file.retired_at + grace { file.late_write = now }
        }

        for edit file in files {
          if file.is_deleted and limit is some(size) and file.size > size {
            file.has_been_over = true
          }
        }

        wait(1s)
        if Exec.calls.size == remedies_before { continue }
        expect files.any(file => file.late_write is some(at) and at >= busy_until)
        busy_until = now + 14s
      }
    }

    lines = rescued()
  })

  lines
}

test "the limit only hurries files that have been over it, and rescues the same lines" (
  turns: Turns,
  limit: Limit,
) {
  set_time_limit(120s)
  expect play(turns, limit) == play(turns, none)
}

// Draws restarts of the watcher, and times each remedy against the config from the outside.
import exec { Script }
import server/scenarios { HostProcess, wait }
import ./ship {
  Descriptor, command, error_descriptor, keep_writing, open_error_log, restart_watcher, rotate,
  start_watcher, start_web, with_pid_file,
}

with scenarios

const grace = 10s

table Rung | wait: Duration {
  reload   | 25s
  restart  | 14s
  reboot   | 18s
}

// An old file, as the service knows it.
type Stuck { writer: Descriptor, retired_at: MonotonicTime, written_at: MonotonicTime? = none }

type Climb {
  watcher: HostProcess,
  files: List<Stuck>,
  command_length: Duration,
  // The remedies so far, and when the latest one's time is up.
  tried: List<Rung> = [],
  busy_until: MonotonicTime = MonotonicTime.distant_past(),
  started_at: MonotonicTime = MonotonicTime.distant_past(),
}

// The web log has just been rotated under the service.
fn with_climb(command_length: Duration, scene: fn(edit Climb)) {
  remedies = Rung.all.map(rung => command(rung.name, rung.wait, timeout: 40s))
  with_pid_file(remedies, has_error_log: true, grace: grace, scene: () => {
    for rung in Rung.all {
      Exec.register(rung.name, Script { steps: [:sleep(command_length)] })
    }

    web = start_web()
    open_error_log().write("before\n")
    watcher = start_watcher()
    rotate()
    files: List<Stuck> = [Stuck { writer: web, retired_at: Clock.monotonic() }]
    var climb = Climb { watcher, files, command_length }
    scene(edit climb)
  })
}

fn Climb.rotate_error_log(edit self) {
  if @files.size == 2 { return }
  rotate("/log/error.log")
  @files.push(Stuck { writer: error_descriptor(), retired_at: Clock.monotonic() })
}

// Each grace starts over.
fn Climb.start_over(edit self) {
  @started_at = Clock.monotonic()
  @watcher = restart_watcher(@watcher)
}

// Lets one second pass at a time, and checks any remedy that starts in it.
fn Climb.pass(edit self, seconds: Int, is_busy: Bool) {
  for _ in 0..seconds {
    now = Clock.monotonic()
    if is_busy {
      for edit file in @files { file.written_at = now }
    }

    keep_writing(if is_busy { @files.map(file => file.writer) } else { [] }, 1)
    if Exec.calls.size == @tried.size { continue }

    expect Exec.calls.size == @tried.size + 1
    rung = Rung.from_name(Exec.calls[@tried.size][0]) else panic("it's from the config")
    expect rung is :reload or @tried.has(Rung.all[Int(rung) - 1])
    expect @files.any(file => {
      file.written_at is some(at)
        and at >= max(file.retired_at, @started_at) + grace
        and at >= @busy_until
    })

    @tried.push(rung)
    @busy_until = now + @command_length + rung.wait
  }
}

type Event = nothing | restart_watcher | rotate_error_log
type Seconds = Int where 0 <= it <= 40
data Turn { event: Event, seconds: Seconds, is_busy: Bool }
type Turns = List<Turn> where it.size <= 8

test "a remedy only follows growth after the grace and the last one's time, across any restarts" (
  turns: Turns,
  is_slow: Bool,
) {
  set_time_limit(120s)
  with_climb(if is_slow { 35s } else { 0s }, climb => {
    for turn in turns {
      match turn.event {
        :nothing => {}
        :restart_watcher => climb.start_over()
        :rotate_error_log => climb.rotate_error_log()
      }

      climb.pass(turn.seconds, turn.is_busy)
    }

    // Nor does a restart hold them up for good, or repeat the strongest for one file.
    climb.pass(240, is_busy: true)
    expect 1 <= climb.tried.count(rung => rung is :reboot) <= climb.files.size
  })
}

test "a command that outlives the watcher gets its time after a second restart too" {
  with_climb(35s, climb => {
    climb.pass(13, is_busy: true)
    for _ in 0..2 { climb.start_over() }
    climb.pass(50, is_busy: true)
    expect climb.tried == [:reload]
  })
}

test "a restart doesn't let a newer file cut into the time of another file's remedy" {
  with_climb(0s, climb => {
    climb.pass(13, is_busy: true)
    climb.rotate_error_log()
    climb.start_over()
    climb.pass(24, is_busy: true)
    expect climb.tried == [:reload]
  })
}

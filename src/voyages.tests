// Draws what happens to one service over several rotations, and checks the report all the way.
import exec
import server/scenarios { HostProcess, wait }
import ./ship {
  Descriptor, append_note, delete, exists, keep_writing, launch_watcher, reload, restart,
  restart_watcher, results, rotate, run_report, start_watcher, start_web, with_pid_file,
}

with scenarios

// The last two are done to the first rotation's file.
type Event = nothing | reopen | stop | rotate | restart_watcher | add_note | remove_file

// Long enough for one look, for a remedy, and for `hold` to run out.
table Pause | seconds: Int {
  brief     | 2
  medium    | 13
  long      | 70
}

const hold = 1m

// A busy service writes all through the pause, if it's running.
data Turn { event: Event, pause: Pause, is_busy: Bool }
type Turns = List<Turn> where it.size <= 6

type Voyage {
  web: Descriptor,
  watcher: HostProcess,
  is_running: Bool = true,
  is_on_live_file: Bool = false,
  rotations: Int = 1,
}

// The service is left behind by a first rotation, and writes for this long.
fn Voyage.begin(pause: Pause) -> Voyage {
  voyage = Voyage { web: start_web(), watcher: start_watcher() }
  rotate()
  keep_writing([voyage.web], pause.seconds)
  voyage
}

fn Voyage.play(edit self, turn: Turn) {
  match turn.event {
    :nothing => {}
    :reopen => {
      @web.open("/log/web.log")
      @is_running = true
    }
    :stop => {
      @web.close()
      @is_running = false
    }
    :rotate => {
      @rotations += 1
      rotate(generation: @rotations)
    }
    :restart_watcher => @watcher = restart_watcher(@watcher)
    :add_note => if exists("/log/web.log.1") { append_note("/log/web.log.1") }
    :remove_file => delete("/log/web.log.1")
  }

  if turn.event is :reopen | :stop | :rotate { @is_on_live_file = turn.event is :reopen }
  if turn.is_busy and @is_running {
    keep_writing([@web], turn.pause.seconds)
  } else {
    wait(1s * turn.pause.seconds)
  }
}

test "a switched rotation keeps its result for as long as its own file is left alone" (
  start: Pause,
  switch: Pause,
  turns: Turns,
  sees_all: Bool,
) {
  with_pid_file([reload, restart], hold, sees_all, () => {
    var voyage = Voyage.begin(start)
    voyage.play(Turn { event: :reopen, pause: switch, is_busy: true })
    for turn in turns {
      before = results()
      voyage.play(turn)
      after = results()
      for index, result in before {
        is_touched = index == 0 and turn.event is :add_note
        if result.starts_with("switched") and not is_touched { expect after[index] == result }
      }
    }
  })
}

// Returns the exit code and the report after each turn, without the time of the last save, the
// rescue files' names, or the sizes of deleted files, which are held for longer if a writer may be
// hidden. It skips the turns that would leave an old file with no writer ever seen, or
// grow one with none in sight.
fn reports(start: Pause, turns: Turns, sees_all: Bool) -> List<Text> {
  var seen = List<Text>()
  with_pid_file([reload, restart], hold, sees_all, () => {
    var voyage = Voyage.begin(start)
    for turn in turns {
      if turn.event is :add_note or (turn.event is :rotate and not voyage.is_on_live_file) {
        continue
      }

      voyage.play(turn)
      report = run_report()
      lines = report.stdout.lines()[1..]
        .filter(line => not line.contains("deleted file still open"))
        .map(line => copy line.cut_text(" to state/").0)
      seen.push("{report.exit_code} {lines.join("\n")}")
    }
  })

  seen
}

test "once its seen writers have closed a file, hidden processes make no difference to the report" (
  start: Pause,
  turns: Turns,
) {
  expect reports(start, turns, sees_all: false) == reports(start, turns, sees_all: true)
}

test "a service that a remedy has silenced needs attention until its log is written to again" (
  turns: Turns,
  sees_all: Bool,
) {
  with_pid_file([reload, restart], hold, sees_all, () => {
    var voyage = Voyage.begin(:medium)
    voyage.play(Turn { event: :stop, pause: :long, is_busy: false })
    for turn in turns {
      // A line that comes with a rotation, between two looks, may have come just before it.
      is_rotated_under_it = voyage.is_on_live_file and turn.event is :rotate
      voyage.play(turn)
      if turn.is_busy and (voyage.is_on_live_file or is_rotated_under_it) {
        expect not run_report().stdout.contains("stopped writing")

        // Nor does the alarm come back with the next empty log.
        voyage.play(Turn { event: :rotate, pause: :brief, is_busy: false })
        voyage.play(Turn { event: :reopen, pause: :medium, is_busy: false })
        expect not run_report().stdout.contains("stopped writing")
        return
      }

      expect run_report().exit_code == 1
    }
  })
}

// The seconds for which a process goes on writing after the remedy.
type Lingering = Int where 0 <= it <= 4

// The watcher is killed this long after the remedy, and started again a little later.
data Outage { after: Lingering, length: Lingering }

test "a remedy has only worked if the service outlives it, whenever each of its processes ends" (
  on_new: Lingering?,
  on_old: Lingering,
  delay: Lingering,
  outage: Outage?,
  sees_all: Bool,
) {
  with_pid_file([restart], hold, sees_all, () => {
    (web, worker) = (start_web(100), start_web(101))
    var watcher = start_watcher()
    rotate()
    web.open("/log/web.log")
    wait(11s + 1s * delay)
    keep_writing([web, worker], 1)
    expect Exec.calls.size == 1
    for second in 0..30 {
      if outage?.after == second { watcher.signal(:kill) }
      for (process, end) in [(web, on_new else 30), (worker, on_old)] {
        if second <= end { process.write("line\n") }
        if second == end { process.close() }
      }

      if outage is some(down) and down.after + down.length == second { watcher = launch_watcher() }
      wait(1s)
    }

    expect (run_report().exit_code, results()[0][..])
      == if on_new is none {
        (0, "switched, restart: worked")
      } else {
        (1, "stopped, restart: no switch seen")
      }
  })
}

// Other programs use a service's old and new files, while the service gets a remedy.
import unix { Machine, ProcessInfo }
import server/scenarios { HostProcess, wait }
import ./ship {
  Descriptor, append_note, command, delete, exists, expect_report, keep_writing, restart,
  restart_watcher, results, rotate, run_report, start_watcher, start_web, with_pid_file,
  with_watcher_down,
}

with scenarios

// Returns as the remedy starts.
fn with_remedy_begun(scene: fn(Descriptor)) {
  with_pid_file([restart], sees_all: each(false, true), scene: () => {
    web = start_web()
    _ = start_watcher()
    rotate()
    keep_writing([web], 12)
    expect Exec.calls.size == 1
    scene(web)
  })
}

test "a remedy that kills the service hasn't worked, though a stranger has the new log open" {
  with_remedy_begun(web => {
    _ = start_web(200)
    web.close()
    wait(1m)
    expect results() == ["stopped, restart: no switch seen"]
    expect_report(1, ["web: stopped writing"])
  })
}

test "nor has one whose new process only logs why it can't start" {
  with_remedy_begun(web => {
    web.close()
    wait(6s)
    append_note("/log/web.log")
    wait(1m)
    expect results() == ["stopped, restart: no switch seen"]
  })
}

// The service's main process ends, and leaves its child on the old file.
fn leave_orphan(web: Descriptor) -> Descriptor {
  child = Descriptor { pid: 101 }
  child.open("/log/web.log.1")
  wait(5s)
  web.close()
  _ = Machine.processes.swap_remove(100)
  Machine.processes[101] = ProcessInfo { name: "web", parent: 1, memory: none, start_time: 7 }
  child
}

test "a dead service isn't quiet, though its child keeps the old file open" {
  with_remedy_begun(web => {
    _ = leave_orphan(web)
    wait(1m)
    expect_report(1, ["web: stopped writing", "old file: open in pid 101"])
  })
}

test "the remedy that killed it gets no credit when it's mended by hand" {
  with_remedy_begun(web => {
    child = leave_orphan(web)
    wait(1m)
    child.close()
    web.open("/log/web.log")
    keep_writing([web], 20)
    expect_report(0, ["web: ok", "restart: no switch seen"])
  })
}

test "a stranger on the new log doesn't hide a death while the watcher was down" {
  with_pid_file([restart], scene: () => {
    (web, watcher) = (start_web(), start_watcher())
    rotate()
    delete("/log/web.log.1")
    _ = start_web(200)
    keep_writing([web], 12)
    _ = with_watcher_down(watcher, meanwhile: () => web.close())
    expect_report(1, ["web: stopped writing", "lost track"])
  })
}

// What the remedy does to the service, which writes nothing more.
type Fate = leaves_its_log | stays_on_old_file | switches

type Event = nothing | open_old_file | open_new_file | close | add_line | restart_watcher

// Too short for a search of /proc, long enough for two, and longer than the remedy's time.
table Pause | length: Duration {
  brief     | 1s
  medium    | 11s
  long      | 30s
}

// The events are those of one of two strangers, apart from the restart.
data Turn { event: Event, is_second: Bool, pause: Pause }
type Turns = List<Turn> where it.size <= 4

type Crowd { web: Descriptor, watcher: HostProcess }

fn stranger(is_second: Bool) -> Descriptor {
  Descriptor { pid: if is_second { 201 } else { 200 } }
}

fn Crowd.play(edit self, turn: Turn) {
  match turn.event {
    :nothing => {}
    :open_old_file => if exists("/log/web.log.1") {
      stranger(turn.is_second).open("/log/web.log.1")
    }
    :open_new_file => stranger(turn.is_second).open("/log/web.log")
    :close => stranger(turn.is_second).close()
    :add_line => append_note("/log/web.log")
    :restart_watcher => @watcher = restart_watcher(@watcher)
  }

  wait(turn.pause.length)
}

// Returns once the remedy has had its effect.
fn Crowd.begin(before: Turns, fate: Fate) -> Crowd {
  var crowd = Crowd { web: start_web(), watcher: start_watcher() }
  rotate()
  for turn in before { crowd.play(turn) }
  while Exec.calls.is_empty() { keep_writing([crowd.web], 1) }
  match fate {
    :leaves_its_log => crowd.web.close()
    :stays_on_old_file => {}
    :switches => crowd.web.open("/log/web.log")
  }

  crowd
}

fn has_worked() -> Bool { results()[0].ends_with("worked") }

test "a remedy has worked exactly if the service switched, whatever others do with its files" (
  before: Turns,
  fate: Fate,
  after: Turns,
  sees_all: Bool,
) {
  with_pid_file([restart], sees_all: sees_all, scene: () => {
    var crowd = Crowd.begin(before, fate)
    for turn in after {
      crowd.play(turn)
      expect fate is :switches or not has_worked()
      expect fate is :leaves_its_log or not run_report().stdout.contains("stopped writing")
    }

    for is_second in [false, true] { stranger(is_second).close() }
    wait(30s)
    expect has_worked() == (fate is :switches)
  })
}

type Death = silent | with_last_words | on_deleted_file

// Its time is up within 30 s, even after a restart of the watcher.
const quick_restart = command("restart", 14s, timeout: 5s)

test "a killed service needs attention until its log is written to, whoever has its files open" (
  before: Turns,
  death: Death,
  after: Turns,
  sees_all: Bool,
) {
  with_pid_file([quick_restart], sees_all: sees_all, scene: () => {
    var crowd = Crowd.begin(before, :leaves_its_log)
    match death {
      :silent => {}
      :with_last_words => {
        child = start_web(101)
        child.write("dying\n")
        child.close()
      }
      :on_deleted_file => delete("/log/web.log.1")
    }

    // A line that comes while the watcher is down, or is starting, can't be put down to the death.
    if death is :with_last_words { wait(5s) }
    for turn in after.filter(turn => turn.event is not :add_line) {
      crowd.play(turn)
      if turn.pause is not :brief { expect run_report().exit_code == 1 }
    }

    stranger(true).close()
    stranger(false).close()
    wait(30s)
    expect_report(1, ["web: stopped writing"])

    crowd.web.open("/log/web.log")
    keep_writing([crowd.web], 15)
    expect run_report().exit_code == 0 and not has_worked()
  })
}

test "a remedy that left the service stopped gets no credit, though strangers were on both files" {
  with_remedy_begun(web => {
    stranger(false).open("/log/web.log.1")
    stranger(true).open("/log/web.log")
    web.close()
    wait(1m)
    stranger(false).close()
    web.open("/log/web.log")
    keep_writing([web], 20)
    expect results() == ["switched, restart: no switch seen"]
  })
}

// The main loop. Each round looks at every log, rescues new lines and saves what has changed.
import sockets
import ./config { Config }
import ./events
import ./state { State, StateFolder }
import ./watched_log { WatchedLog }

// The sizes of healthy logs are only saved this often. If the watcher is killed and a log is then
// rotated, the lines since that save are taken for stranded.
const save_period = 30s

type Watcher {
  folder: StateFolder,
  logs: List<WatchedLog>,
  // What the state file is known to hold, apart from the sizes of healthy logs.
  saved: State? = none,
  next_save: MonotonicTime = MonotonicTime.distant_past(),
  save_problem: Text? = none,
}

// Watches until a signal arrives. Returns false if some lines or the state couldn't be saved then.
pub fn run(config: Config, folder: StateFolder, stop: sockets.SignalQueue) -> Bool {
  logs = config.services.flat_map(service => {
    service.logs.map(path => WatchedLog.new(service.name, path))
  })

  var watcher = Watcher { folder, logs }
  loop {
    watcher.look()
    watcher.rescue_and_save()
    pause = if watcher.has_backlog() { 0s } else { config.poll.length }
    if stop.next(wait: pause) is not none { return watcher.finish() }
  }
}

// A deleted file may vanish when the watcher lets go of it, so its backlog can't wait.
fn Watcher.finish(edit self) -> Bool {
  @look()
  @next_save = MonotonicTime.distant_past()
  @rescue_and_save()
  while @has_backlog() { @rescue_and_save() }
  @save_problem is none and @logs.all(log => log.retired.all(file => file.record().problem is none))
}

fn Watcher.look(edit self) {
  for edit log in @logs { log.look(@folder) }
  var live_files = Set.of(@logs.filter_map(log => log.live_file()))
  for edit log in @logs { log.open_successor(edit live_files, @folder) }
  for edit log in @logs { log.release_restored(live_files) }
}

fn Watcher.has_backlog(self) -> Bool {
  @save_problem is none and @logs.any(log => log.retired.any(file => file.has_backlog()))
}

fn Watcher.rescue_and_save(edit self) {
  for edit log in @logs {
    for edit file in log.retired { file.rescue_lines(@folder) }
  }

  @save() catch e {
    return events.note_problem(edit @save_problem, "state", "can't be saved: {e}")
  }

  events.note_problem(edit @save_problem, "state", none)
  for edit log in @logs {
    for edit file in log.retired { file.note_saved() }
  }
}

fn Watcher.save(edit self) {
  state = State { logs: @logs.map(log => log.record()) }
  essentials = state.without_live_growth()
  now = Clock.monotonic()
  if @saved == essentials and now < @next_save { return }

  // A save that fails may still have replaced the file.
  @saved = none
  @folder.save(state)
  (@saved, @next_save) = (essentials, now + save_period)
}

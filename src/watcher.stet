// The main loop. Each round looks at every log, rescues new lines and saves what has changed.
import sockets
import ./census { Census }
import ./config { Config }
import ./events
import ./retired { Timing }
import ./state { State, StateFolder }
import ./watched_log { WatchedLog }

// The sizes of healthy logs are only saved this often. If the watcher is killed and a log is then
// rotated, the lines since that save are taken for stranded.
const save_period = 30s

// A census reads all of /proc, so it's taken less often than a look.
const polls_per_census = 5

type Watcher {
  poll: Duration,
  folder: StateFolder,
  logs: List<WatchedLog>,
  next_census: MonotonicTime = MonotonicTime.distant_past(),
  // What the state file is known to hold, apart from the sizes of healthy logs.
  saved: State? = none,
  next_save: MonotonicTime = MonotonicTime.distant_past(),
  save_problem: Text? = none,
}

// Watches until a signal arrives. Returns false if some lines or the state couldn't be saved then.
pub fn run(config: Config, folder: StateFolder, stop: sockets.SignalQueue) -> Bool {
  logs = config.services.flat_map(service => {
    timing = Timing { grace: service.grace.length, hold: config.hold.length }
    service.logs.map(path => WatchedLog.new(service.name, path, timing))
  })

  var watcher = Watcher { poll: config.poll.length, folder, logs }
  if folder.load() is some(state) { watcher.resume(state) }
  loop {
    watcher.look()
    watcher.take_census()
    watcher.rescue_and_save()
    pause = if watcher.has_backlog() { 0s } else { watcher.poll }
    if stop.next(wait: pause) is not none { return watcher.finish() }
  }
}

fn Watcher.resume(edit self, state: State) {
  census = Census.of(state.held_files())
  for record in state.logs {
    if edit @logs.first_where(log => log.path.display() == record.path) is some(log) {
      log.resume(record, census, @folder)
    } else {
      events.announce(record.path, "is no longer in the config, so it's forgotten")
    }
  }
}

// A deleted file may vanish when the watcher lets go of it, so its backlog can't wait.
fn Watcher.finish(edit self) -> Bool {
  @look()
  @next_save = MonotonicTime.distant_past()
  @rescue_and_save()
  while @has_backlog() { @rescue_and_save() }
  @save_problem is none and @logs.all(log => log.retired.all(file => file.record().problem is none))
}

fn Watcher.look(edit self) {
  for edit log in @logs { log.look(@folder) }
  var live_files = Set.of(@logs.filter_map(log => log.live_file()))
  for edit log in @logs { log.open_successor(edit live_files, @folder) }
  for edit log in @logs { log.release_restored(live_files) }
}

fn Watcher.take_census(edit self) {
  files = @logs.flat_map(log => log.files_to_count())
  has_newcomer = @logs.any(log => log.retired.any(file => not file.has_had_census))
  if files.is_empty() or not (has_newcomer or Clock.monotonic() >= @next_census) { return }

  census = Census.of(files)
  for edit log in @logs { log.note_census(census) }
  @next_census = Clock.monotonic() + @poll * polls_per_census
}

fn Watcher.has_backlog(self) -> Bool {
  @save_problem is none and @logs.any(log => log.retired.any(file => file.has_backlog()))
}

fn Watcher.rescue_and_save(edit self) {
  for edit log in @logs {
    for edit file in log.retired { file.rescue_lines(@folder) }
    log.release_finished()
  }

  @save() catch e {
    return events.note_problem(edit @save_problem, "state", "can't be saved: {e}")
  }

  events.note_problem(edit @save_problem, "state", none)
  for edit log in @logs {
    for edit file in log.retired { file.note_saved() }
  }
}

fn Watcher.save(edit self) {
  state = State { logs: @logs.map(log => log.record()) }
  essentials = state.without_live_growth()
  now = Clock.monotonic()
  if @saved == essentials and now < @next_save { return }

  // A save that fails may still have replaced the file.
  @saved = none
  @folder.save(state)
  (@saved, @next_save) = (essentials, now + save_period)
}

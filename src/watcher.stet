// The main loop. Each round looks at every log, tries the remedies that are due, rescues new lines
// and saves what has changed.
import sockets
import ./census { Census }
import ./commands
import ./config { Config }
import ./descriptor_names
import ./events
import ./history { History }
import ./recovery
import ./rescue
import ./retired { Retired }
import ./search { Search }
import ./silence
import ./state { Episode, LogRecord, State, StateFolder, save_period }
import ./watched_log { WatchedLog }
import ./watched_service { WatchedService }

// A census reads all of /proc, so it's taken less often than a look.
const polls_per_census = 5

// A search also reads the logs' folders. README.md gives this number.
const polls_per_search = 25

type Watcher {
  poll: Duration,
  folder: StateFolder,
  services: List<WatchedService>,
  // Rotations that have left the report, and whose files may yet be found.
  unlisted: List<Episode> = [],
  next_census: MonotonicTime = MonotonicTime.distant_past(),
  has_warned_of_hidden_writers: Bool = false,
  next_search: MonotonicTime = MonotonicTime.distant_past(),
  search_problem: Text? = none,
  // What the state file is known to hold, apart from the sizes of healthy logs.
  saved: List<LogRecord>? = none,
  next_save: MonotonicTime = MonotonicTime.distant_past(),
  save_problem: Text? = none,
}

// Watches until a signal arrives. Returns false if some lines or the state couldn't be saved then.
pub fn run(config: Config, folder: StateFolder, stop: sockets.SignalQueue) -> Bool {
  // Every signal and command goes through carry_out, whose callers prove that it's called for. The
  // only other program is a search's readlink.
  claim never uses programs except [
    watched_service.carry_out,
    commands.Job.poll,
    commands.Job.collect,
    descriptor_names.read,
  ]

  // Nothing else clears a rescue file for writing.
  claim never uses rescue.Rescue.note_saved except [Watcher.rescue_and_save]

  // Nothing else can say that a log has been written to.
  claim never uses Retired.set_new_grown except [
    WatchedLog.follow_live,
    WatchedLog.retire_live,
    WatchedLog.open_successor,
  ]
  claim never uses WatchedLog.note_write except [WatchedLog.follow_live, WatchedLog.retire_live]

  // News that ends an alarm only comes from such a write, or from the service's return to the log.
  claim never uses silence.note_log_write except [WatchedLog.note]
  claim never uses silence.note_reopened except [WatchedLog.note]
  claim never uses WatchedLog.note except [
    WatchedLog.note_write,
    WatchedLog.end_alarms_if_reopened,
    WatchedService.tell_logs,
  ]

  services = config.services.map(service => WatchedService.new(service, config.hold.length))
  var watcher = Watcher { poll: config.poll.length, folder, services }
  if folder.load() is some(state) { watcher.resume(state) }
  loop {
    // The look comes between, so that a log that has just been rotated is retired and not found,
    // and what's written to a log during the search doesn't count for a found file.
    search = watcher.search_if_due(config)
    watcher.look()
    if search is some(finished) { watcher.take_up(finished) }
    watcher.take_census()

    // Remedies don't wait for a save, since they're needed most when the disk is full. One that a
    // crash makes the watcher forget is tried again before any stronger one.
    watcher.escalate()

    watcher.rescue_and_save()
    pause = if watcher.has_backlog() { 0s } else { watcher.poll }
    if stop.next(wait: pause) is not none { return watcher.finish() }
  }
}

fn each_log(edit services: List<WatchedService>, change: fn(edit WatchedLog)) {
  for edit service in services {
    for edit log in service.logs { change(edit log) }
  }
}

fn Watcher.map_logs<T: Owned>(self, view: fn(WatchedLog) -> T) -> List<T> {
  @services.flat_map(service => service.logs.map(view))
}

fn Watcher.any_retired(self, test: fn(Retired) -> Bool) -> Bool {
  @services.any(service => service.logs.any(log => log.retired.any(test)))
}

fn Watcher.resume(edit self, state: State) {
  files = @map_logs(log => log.wanted_files(state)).join([])
  census = Census.of(files.map(wanted => wanted.file))
  var recovered = recovery.find_again(files, census)
  for edit service in @services { service.resume(state, edit recovered, census, @folder) }

  @unlisted = state.unlisted
  paths = @map_logs(log => log.path.display())
  for record in state.logs.filter(record => not paths.has(record.path)) {
    events.announce(record.path, "is no longer in the config, so it's forgotten")
    for episode in record.past + record.retired { history.remember(edit @unlisted, episode) }
  }
}

// A deleted file may vanish when the watcher lets go of it, so its backlog can't wait.
fn Watcher.finish(edit self) -> Bool {
  @look()
  @next_save = MonotonicTime.distant_past()
  @rescue_and_save()
  while @has_backlog() { @rescue_and_save() }
  @save_problem is none and not @any_retired(file => file.record().problem is not none)
}

fn Watcher.look(edit self) {
  each_log(edit @services, log => log.look(@folder))
  var live_files = Set.of(@map_logs(log => log.live_file()).filter_map(file => file))
  each_log(edit @services, log => log.open_successor(edit live_files))
  each_log(edit @services, log => log.release_restored(live_files))
}

fn Watcher.search_if_due(edit self, config: Config) -> Search? {
  now = Clock.monotonic()
  if now < @next_search { return none }
  @next_search = now + @poll * polls_per_search
  search = Search.run(config.services, @unlisted.map(old => old.file))
  @unlisted.retain(old => search.may_turn_up(old.file, old.old_writers + old.hidden_writers))
  messages = search.problems.map(each => copy each.message)
  problem: Text? = if messages.is_empty() { none } else { messages.join("; ") }
  events.note_problem(edit @search_problem, "search", problem)
  search
}

fn Watcher.take_up(edit self, search: Search) {
  unheld = search.found.filter(found => not @map_logs(log => log.holds(found.file)).has(true))
  @collect_dropped()
  earlier = History { listed: @map_logs(log => copy log.past).join([]), unlisted: @unlisted }
  for edit service in @services {
    for edit log in service.logs {
      own = unheld.filter(found => found.log == log.path.display())
      log.take_up(own, service.config.backlog, earlier, @folder)
    }
  }
}

fn Watcher.collect_dropped(edit self) {
  for edit service in @services {
    for edit log in service.logs {
      for episode in replace(edit log.dropped, []) { history.remember(edit @unlisted, episode) }
    }
  }
}

fn Watcher.take_census(edit self) {
  files = @services.flat_map(service => service.files_for_census())
  has_newcomer = @any_retired(file => not file.activity.has_had_census)
  if files.is_empty() or not (has_newcomer or Clock.monotonic() >= @next_census) { return }

  census = Census.of(files)
  if not census.is_complete and not @has_warned_of_hidden_writers {
    events.announce(
      "/proc",
      "some processes can't be inspected, so old files are kept open for the config's hold time",
    )
    @has_warned_of_hidden_writers = true
  }

  for edit service in @services { service.note_census(census) }
  @next_census = Clock.monotonic() + @poll * polls_per_census
}

fn Watcher.escalate(edit self) {
  // However many remedies are due, all of /proc is searched once at most.
  claim Census.of.calls.size <= 1

  for edit service in @services {
    service.keep_vigil()
    service.follow_remedy()
    service.cut_graces()
  }

  files = @services.flat_map(service => if service.may_need_remedy() {
    service.retired_and_successors()
  } else {
    []
  })

  if files.is_empty() { return }

  // The regular census may be several polls old. This one is shared, since many services can fall
  // due at once.
  census = Census.of(files)
  for edit service in @services { service.escalate(census) }
}

fn Watcher.has_backlog(self) -> Bool {
  @save_problem is none and @any_retired(file => file.has_backlog())
}

fn Watcher.rescue_and_save(edit self) {
  claim before Retired.note_saved(_) { last Watcher.save returned _ }
  claim before Retired.rescue_lines(_, _) { not Watcher.save called }

  for edit service in @services { service.collect_writes() }
  each_log(edit @services, log => {
    for edit file in log.retired { file.rescue_lines(@folder) }
    log.judge_and_release()
  })

  @collect_dropped()
  @save() catch e {
    return events.note_problem(edit @save_problem, "state", "can't be saved: {e}")
  }

  events.note_problem(edit @save_problem, "state", none)
  each_log(edit @services, log => for edit file in log.retired { file.note_saved() })
}

fn Watcher.save(edit self) {
  // A save is only skipped if the last one succeeded, and held the same records.
  claim if fails { @saved is none }
  claim if succeeds {
    any State.without_live_growth(state) returned records {
      @saved == records and (old @saved == records or StateFolder.save(_, state) returned _)
    }
  }

  logs = @map_logs(log => log.record())
  state = State { saved_at: Clock.now(), poll: @poll, logs, unlisted: @unlisted }
  essentials = state.without_live_growth()
  now = Clock.monotonic()
  if @saved == essentials and now < @next_save { return }

  // A save that fails may still have replaced the file.
  @saved = none
  @folder.save(state)
  (@saved, @next_save) = (essentials, now + save_period)
}

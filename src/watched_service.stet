// One service and its logs. It gets its remedies one at a time, when its retired files call for
// them.
import ./census { Census }
import ./commands { Job }
import ./config { Service }
import ./events
import ./held { Identity }
import ./ladder
import ./processes { MainProcess }
import ./recovery { Recovered }
import ./remedy { Outcome }
import ./replay
import ./retired { Retired, Timing }
import ./silence { Vigil, Write }
import ./state { Attempt, News, State, StateFolder }
import ./watched_log { WatchedLog }

pub type WatchedService {
  pub readonly config: Service,
  pub logs: List<WatchedLog>,
  running: Running? = none,
  // Commands that are over, until their processes have gone. One that timed out may be the service.
  uncollected: List<Job> = [],
  // When the latest remedy's time is up.
  busy_until: MonotonicTime = MonotonicTime.distant_past(),
  vigil: Vigil? = none,
}
  claim every method { identical(@config, old @config) }

type Running { job: Job, step: Size }

pub fn WatchedService.new(service: Service, hold: Duration) -> WatchedService {
  claim identical(result.config, service)
  claim every log in result.logs {
    log.timing == Timing { grace: service.grace.length, hold, deleted_limit: service.deleted_limit }
  }

  timing = Timing { grace: service.grace.length, hold, deleted_limit: service.deleted_limit }
  logs = service.logs.map(path => WatchedLog.new(service.name, path, timing))
  WatchedService { config: service, logs }
}

pub fn WatchedService.resume(
  edit self,
  state: State,
  edit recovered: Recovered,
  census: Census,
  folder: StateFolder,
) {
  claim if succeeds {
    any Clock.monotonic returned now {
      every log in @logs {
        every file in log.retired { @has_time_again(file, now) }
      }
    }
  }

  own_files = @logs.flat_map(log => log.wanted_files(state).map(wanted => wanted.file))
  in_use = @files_in_use_if_in_sight(own_files, census)
  for edit log in @logs {
    record = state.record_of(log.path) else continue
    log.resume(record, edit recovered, census, in_use, folder)
  }

  @resume_vigil()
  @replay_attempts(Clock.monotonic())
}

fn WatchedService.main_process(self) -> MainProcess { MainProcess.read(@config.pid_file) }

// Returns none for a service that's out of sight, since it mustn't pass for one that's missing.
fn WatchedService.files_in_use_if_in_sight(
  self,
  files: [Identity],
  census: Census,
) -> List<Identity>? {
  claim after MainProcess.read(_) returned :named(pid) {
    if result is some(found) { processes.are_written_by(found, pid, files, census) }
  }

  main = @main_process()
  if main.is_out_of_sight(census) { none } else { main.files_in_use(files, census) }
}

fn WatchedService.needs_vigil(self, step: Size) -> Bool {
  @config.remedies[step].run is not none and @config.pid_file is not none
}

// It starts over, even if the command's rotations have ended.
fn WatchedService.resume_vigil(edit self) {
  attempts = @logs.flat_map(log => log.episodes().flat_map(episode => copy episode.attempts))
  attempt = attempts.filter(each => each.is_under_vigil).max_by(each => each.at) else return
  @vigil = replay.vigil(attempt, @config.remedies, Clock.monotonic())
  if @vigil is none { @end_vigil(has_died: false) }
}

// Call this before the files are judged.
pub fn WatchedService.collect_writes(edit self) {
  var writes = List<Write>()
  for edit log in @logs { writes += replace(edit log.writes, []) }
  if writes.is_empty() { return }
  write = Write { is_start_of_file: writes.all(each => each.is_start_of_file) }
  @tell_logs(:service_write(write))
  if @vigil is some(vigil) and vigil.is_ended_by(write, Clock.monotonic()) {
    @end_vigil(has_died: false)
  }
}

// Tells the writes up to this moment from those that follow it.
fn WatchedService.catch_up(edit self) {
  for edit log in @logs { log.catch_up() }
  @collect_writes()
}

pub fn WatchedService.keep_vigil(edit self) {
  if not (@vigil is some(vigil) and Clock.monotonic() >= vigil.until) { return }
  @catch_up()
  if @vigil is not none { @end_vigil(has_died: @main_process().has_ended()) }
}

fn WatchedService.end_vigil(edit self, has_died: Bool) {
  @vigil = none
  @tell_logs(:vigil_ended(has_died))
}

// Only a log itself can say that it has been written to or reopened.
fn WatchedService.tell_logs(edit self, news: News) {
  proved require not news.may_end_alarm()
  claim before WatchedLog.note(_, passed_on) { passed_on == news }

  for edit log in @logs { log.note(news) }
}

// A remedy is the whole service's, so its other files wait for it too.
fn WatchedService.replay_attempts(edit self, now: MonotonicTime) {
  claim every log in @logs {
    every file in log.retired { @has_time_again(file, now) }
  }

  for edit log in @logs {
    for edit file in log.retired {
      @busy_until = max(@busy_until, file.replay_attempts(@config.remedies, now))
    }
  }
}

spec fn WatchedService.has_time_again(self, file: Retired, now: MonotonicTime) -> Bool {
  every attempt in file.episode.attempts {
    replay.has_time_again(attempt, @config.remedies, now, @busy_until)
  }
}

// Whether no file's deadline comes before the end of the latest remedy's time.
pub spec fn WatchedService.has_given_time(self) -> Bool {
  every log in @logs {
    every file in log.retired { file.ladder.deadline >= @busy_until }
  }
}

// Whether the remedy's wait is counted from a reading of the clock.
spec fn WatchedService.is_waiting_for(self, step: Size) -> Bool {
  step < @config.remedies.size
    and any Clock.monotonic returned now { @busy_until == now + @config.remedies[step].wait.length }
}

// Gives the latest remedy its time.
pub fn WatchedService.follow_remedy(edit self) {
  claim @has_given_time()

  // A command is running until it's seen to end, and its wait is counted from then.
  claim if old @running is some(running) {
    (@running is none) == (Job.poll returned some(_))
      and after Job.poll(_) returned _ { @is_waiting_for(running.step) }
      and Job.poll called
  } else {
    @busy_until == old @busy_until and @running is none
  }

  @follow_job()

  // This also covers a file that has been retired since the remedy began.
  for edit log in @logs {
    for edit file in log.retired { file.wait_until(@busy_until) }
  }
}

// Ends the grace of each file that's over the limit. A remedy still gets all of its time.
pub fn WatchedService.cut_graces(edit self) {
  claim if (old self).has_given_time() { @has_given_time() }
  claim @busy_until == old @busy_until
  claim if not @config.remedies.is_empty() {
    any Clock.monotonic returned now {
      every log in @logs {
        every file in log.retired {
          if file.is_over_limit() and not file.grace_cut.is_left {
            file.ladder.deadline <= max(now, @busy_until)
          }
        }
      }
    }
  }

  if @config.remedies.is_empty() { return }
  end = max(Clock.monotonic(), @busy_until)
  for edit log in @logs {
    for edit file in log.retired { file.cut_grace(end) }
  }
}

pub fn WatchedService.may_need_remedy(self) -> Bool {
  @running is none and due_step(@config, @logs, []) is not none
}

// Returns the files whose writers decide on a remedy.
pub fn WatchedService.retired_and_successors(self) -> List<Identity> {
  claim every log in @logs {
    every file in log.retired {
      result.has(file.held.identity) and if log.live_file() is some(live) { result.has(live) }
    }
  }

  @logs.flat_map(log => log.retired_and_successor())
}

// The regular census also looks at each log whose alarm ends once the service is back on it.
pub fn WatchedService.files_for_census(self) -> List<Identity> {
  @retired_and_successors() + @logs.filter_map(log => log.file_to_reopen())
}

pub fn WatchedService.note_census(edit self, census: Census) {
  files = @files_for_census()
  if files.is_empty() { return }
  in_use = @files_in_use_if_in_sight(files, census)
  for edit log in @logs {
    log.note_census(census, in_use)
    log.end_alarms_if_reopened(in_use else [])
  }
}

fn WatchedService.follow_job(edit self) {
  @uncollected.retain(job => not job.collect())
  edit running = @running else return
  (step, outcome) = (running.step, running.job.poll())

  // A command's time only begins to run out once it has ended.
  @busy_until = Clock.monotonic() + @config.remedies[step].wait.length
  if outcome is some(ended) {
    if not running.job.collect() { @uncollected.push(running.job) }
    @running = none
    @note_outcome(step, ended)
  }
}

// A remedy that one of the service's files calls for counts for all that it hasn't left. `census`
// has to be newer than the latest look.
pub fn WatchedService.escalate(edit self, census: Census) {
  proved require @has_given_time()

  // No remedy starts while a command is running, or without growth after the last one's time.
  claim before carry_out(service, step, logs, _, _) {
    identical(service, old @config) and old @running is none and any log in logs {
      any file in log.retired {
        file.ladder.next_step == step and ladder.grew_after(file.ladder.looks, old @busy_until)
      }
    }
  }

  // The file that calls for it isn't one that the service has left, by the census that's given.
  claim before carry_out(_, step, logs, _, _) {
    last MainProcess.files_in_use returned in_use and any log in logs {
      any index, file in log.retired {
        ladder.calls_for(file.ladder, step) and not log.has_left(index, in_use)
      }
    }
  }

  claim before MainProcess.files_in_use(main, files, asked) {
    last MainProcess.read(pid_file) returned named
      and identical(pid_file, old @config.pid_file)
      and main == named
      and identical(asked, census)
      and files == (old self).retired_and_successors()
  }

  // So a service that's on its new files alone gets no remedy, whatever is written to the old ones.
  claim before carry_out(_, _, logs, _, _) {
    last MainProcess.files_in_use returned in_use
      and not every log in logs { is_on_new_file_alone(log, in_use) }
  }

  claim carry_out.calls.size <= 1
  claim after carry_out(_, step, _, _, _) returned started {
    @is_waiting_for(step) and if started is :running(_) { @running?.step == step }
  }

  claim if carry_out never called {
    @busy_until == old @busy_until and (@running is none) == (old @running is none)
  }

  // It goes on record as the remedy that was started, and never for a file that had been left.
  claim before Retired.note_attempt(file, attempt, _) {
    any carry_out(service, step, _, left, _) returned _ {
      attempt.step == step
        and service.remedies.get(step) is some(chosen)
        and attempt.remedy == chosen.name()
        and not left.has(file.held.identity)
    }
  }

  // No remedy that's due is passed over. Only a file that the service has left is excused.
  claim if carry_out never called and old @running is none {
    every log in @logs {
      every file in log.retired { not is_due(file, @config) }
    }
  }

  claim before WatchedService.excuse_growth(service, left) {
    last MainProcess.files_in_use returned in_use and every excused in left {
      any log in service.logs {
        any index, file in log.retired {
          file.held.identity == excused and log.has_left(index, in_use)
        }
      }
    }
  }

  if not @may_need_remedy() { return }
  in_use = @main_process().files_in_use(@retired_and_successors(), census)
  left = @logs.flat_map(log => log.files_left(in_use))
  prove every log in @logs { covers(left, log, in_use) }
  @excuse_growth(left)

  step = due_step(@config, @logs, left) else return
  started = carry_out(@config, step, @logs, left, census)

  chosen = @config.remedies[step]
  @busy_until = Clock.monotonic() + chosen.wait.length
  is_under_vigil = @needs_vigil(step)
  if is_under_vigil { @vigil = none }
  attempt = Attempt { step, remedy: chosen.name(), at: Clock.now(), is_under_vigil }
  for edit log in @logs {
    for edit file in log.retired {
      if not left.has(file.held.identity) { file.note_attempt(attempt, @busy_until) }
    }
  }

  match started {
    :running(job) => @running = Running { job, step }
    :ended(outcome) => @note_outcome(step, outcome)
  }
}

spec fn is_due(file: Retired, service: Service) -> Bool {
  file.ladder.is_overdue and file.ladder.next_step < service.remedies.size
}

spec fn is_on_new_file_alone(log: WatchedLog, in_use: [Identity]) -> Bool {
  every file in log.retired {
    not in_use.has(file.held.identity) and log.live_file() is some(live) and in_use.has(live)
  }
}

// Whether `left` has each of the log's files that the service has left.
spec fn covers(left: [Identity], log: WatchedLog, in_use: [Identity]) -> Bool {
  every index, file in log.retired {
    if log.has_left(index, in_use) { left.has(file.held.identity) }
  }
}

fn WatchedService.excuse_growth(edit self, left: [Identity]) {
  claim if (old self).has_given_time() { @has_given_time() }
  claim @logs.size == old @logs.size
  claim every at, log in @logs {
    log.live_file() == old @logs[at].live_file()
      and log.retired.size == old @logs[at].retired.size
      and every index, file in log.retired {
        file.held.identity == (old @logs)[at].retired[index].held.identity
      }
  }

  // What a stranger has written so far can't call for a remedy later.
  claim every log in @logs {
    every file in log.retired {
      if left.has(file.held.identity) { not file.ladder.is_overdue }
    }
  }

  for edit log in @logs {
    for edit file in log.retired {
      if left.has(file.held.identity) { file.excuse_growth() }
    }
  }
}

// `left` are the old files that the service is seen to have left for a newer one.
fn due_step(service: Service, logs: [WatchedLog], left: [Identity]) -> Size? {
  claim if result is some(step) {
    step < service.remedies.size and any log in logs {
      any file in log.retired {
        ladder.calls_for(file.ladder, step) and not left.has(file.held.identity)
      }
    }
  }

  claim if result is none {
    every log in logs {
      every file in log.retired { left.has(file.held.identity) or not is_due(file, service) }
    }
  }

  ladders = logs.flat_map(log => {
    log.retired.filter_map(file => if left.has(file.held.identity) { none } else { file.ladder })
  })

  ladder.due_step(ladders, service.remedies.size)
}

fn carry_out(
  service: Service,
  step: Size,
  logs: [WatchedLog],
  left: [Identity],
  census: Census,
) -> remedy.Start {
  // One of the old files that the service hasn't left has had every gentler remedy, and grew after
  // its time was up.
  proved require step < service.remedies.size
  proved require any log in logs {
    any file in log.retired {
      ladder.calls_for(file.ladder, step) and not left.has(file.held.identity)
    }
  }

  claim before remedy.start(chosen, pid_file, old_files, _) {
    identical(chosen, service.remedies[step])
      and identical(pid_file, service.pid_file)
      and every old_file in old_files {
        any log in logs {
          any file in log.retired { file.held.identity == old_file and file.ladder.is_overdue }
        }
      }
  }

  chosen = service.remedies[step]
  events.announce(
    service.name,
    "trying remedy {step + 1} of {service.remedies.size}, {chosen.name()}",
  )
  remedy.start(chosen, service.pid_file, overdue_files(logs), census)
}

fn overdue_files(logs: [WatchedLog]) -> List<Identity> {
  logs.flat_map(log => {
    log.retired.filter_map(file => if file.ladder.is_overdue { file.held.identity } else { none })
  })
}

fn WatchedService.note_outcome(edit self, step: Size, outcome: Outcome) {
  claim before Retired.note(_, news) {
    if news is :remedy_ended(_, wait_end) { wait_end == old @busy_until }
  }

  failure: Text? = if outcome is :failed(reason) { reason } else { none }
  if failure is some(reason) {
    events.announce(@config.name, "{@config.remedies[step].name()} failed: {reason}")
  }

  @tell_logs(:remedy_ended(failure, @busy_until))
  if not @needs_vigil(step) { return }
  @catch_up()
  @vigil = Vigil { from: Clock.monotonic(), until: @busy_until }
}

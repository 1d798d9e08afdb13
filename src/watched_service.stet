// One service and its logs. It gets its remedies one at a time, when its retired files call for
// them.
import ./census { Census }
import ./config { Service }
import ./events
import ./held { Identity }
import ./ladder
import ./remedy { Job, Outcome }
import ./retired { Timing }
import ./state { Attempt, State, StateFolder }
import ./watched_log { WatchedLog }

pub type WatchedService {
  pub readonly config: Service,
  pub logs: List<WatchedLog>,
  running: Running? = none,
  // When the latest remedy's time is up.
  busy_until: MonotonicTime = MonotonicTime.distant_past(),
}

type Running { job: Job, step: Size }

pub fn WatchedService.new(service: Service, hold: Duration) -> WatchedService {
  timing = Timing { grace: service.grace.length, hold }
  logs = service.logs.map(path => WatchedLog.new(service.name, path, timing))
  WatchedService { config: service, logs }
}

pub fn WatchedService.resume(edit self, state: State, census: Census, folder: StateFolder) {
  for edit log in @logs {
    record = state.logs.first_where(record => record.path == log.path.display()) else continue
    log.resume(record, census, folder)
  }

  @replay_attempts(Clock.monotonic())
}

// A remedy is the whole service's, so its other files wait for it too.
fn WatchedService.replay_attempts(edit self, now: MonotonicTime) {
  for edit log in @logs {
    for edit file in log.retired {
      @busy_until = max(@busy_until, file.replay_attempts(@config.remedies, now))
    }
  }
}

// Gives the latest remedy its time.
pub fn WatchedService.follow_remedy(edit self) {
  @follow_job()

  // This also covers a file that has been retired since the remedy began.
  for edit log in @logs {
    for edit file in log.retired { file.wait_until(@busy_until) }
  }
}

pub fn WatchedService.may_need_remedy(self) -> Bool {
  @running is none and due_step(@config, @logs, []) is not none
}

pub fn WatchedService.files_to_count(self) -> List<Identity> {
  @logs.flat_map(log => log.files_to_count())
}

fn WatchedService.follow_job(edit self) {
  Running { job, step } = @running else return
  outcome = job.poll()

  // A command's time only begins to run out once it has ended.
  @busy_until = Clock.monotonic() + @config.remedies[step].wait.length
  if outcome is some(ended) {
    @running = none
    @note_outcome(step, ended)
  }
}

// A remedy that one of the service's files calls for counts for all that it hasn't left. `census`
// has to be newer than the latest look.
pub fn WatchedService.escalate(edit self, census: Census) {
  if not @may_need_remedy() { return }
  in_use = remedy.files_in_use(@config.pid_file, @files_to_count(), census)
  left = @logs.flat_map(log => log.files_left(in_use))
  for edit log in @logs {
    for edit file in log.retired {
      if left.has(file.held.identity) { file.excuse_growth() }
    }
  }

  step = due_step(@config, @logs, left) else return
  started = carry_out(@config, step, @logs, left)

  chosen = @config.remedies[step]
  @busy_until = Clock.monotonic() + chosen.wait.length
  attempt = Attempt { step, remedy: chosen.name(), at: Clock.now() }
  for edit log in @logs {
    for edit file in log.retired {
      if not left.has(file.held.identity) { file.note_attempt(attempt, @busy_until) }
    }
  }

  match started {
    :running(job) => @running = Running { job, step }
    :ended(outcome) => @note_outcome(step, outcome)
  }
}

// `left` are the old files that the service is seen to have left for a newer one.
fn due_step(service: Service, logs: [WatchedLog], left: [Identity]) -> Size? {
  ladders = logs.flat_map(log => {
    log.retired.filter_map(file => if left.has(file.held.identity) { none } else { file.ladder })
  })

  ladder.due_step(ladders, service.remedies.size)
}

fn carry_out(service: Service, step: Size, logs: [WatchedLog], left: [Identity]) -> remedy.Start {
  // One of the old files that the service hasn't left has had every gentler remedy, and grew after
  // its time was up.
  proved require step < service.remedies.size
  proved require any log in logs {
    any file in log.retired {
      ladder.calls_for(file.ladder, step) and not left.has(file.held.identity)
    }
  }

  chosen = service.remedies[step]
  events.announce(
    service.name,
    "trying remedy {step + 1} of {service.remedies.size}, {chosen.name()}",
  )
  remedy.start(chosen, service.pid_file, overdue_files(logs))
}

fn overdue_files(logs: [WatchedLog]) -> List<Identity> {
  logs.flat_map(log => {
    log.retired.filter_map(file => if file.ladder.is_overdue { file.held.identity } else { none })
  })
}

fn WatchedService.note_outcome(edit self, step: Size, outcome: Outcome) {
  failure: Text? = if outcome is :failed(reason) { reason } else { none }
  if failure is some(reason) {
    events.announce(@config.name, "{@config.remedies[step].name()} failed: {reason}")
  }

  for edit log in @logs {
    for edit file in log.retired { file.note_outcome(failure) }
  }
}

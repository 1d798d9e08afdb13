// Turns the saved state, and what a scan finds, into reports for the operator.
import printf
import time
import ./search { FoundFile }
import ./state { Attempt, Episode, LogRecord, State }

// The worst comes first.
pub table Health  | label: Str        | needs_attention: Bool {
  partly_switched | "partly switched" | true
  left_behind     | "left behind"     | true
  stopped         | "stopped writing" | true
  trouble         | "in trouble"      | true
  over_limit      | "over its limit"  | true
  quiet           | "quiet"           | false
  ok              | "ok"              | false
}

pub table Verdict | label: Str {
  worked          | "worked"
  outlasted       | "didn't help"
  failed          | "failed"
  running         | "running"
  unproven        | "no switch seen"
}

pub fn verdict(episode: Episode, index: Size) -> Verdict {
  require index < episode.attempts.size

  // A remedy only gets the credit if it was the last, and the service then moved to the new file.
  claim (result is :worked)
    == (episode.standing is :switched
      and index == episode.attempts.size - 1
      and episode.attempts[index].failure is none
      and not episode.attempts[index].was_outlasted
      and not episode.was_left_stopped)

  // Nothing follows a command on behalf of a rotation that's over.
  claim if result is :running { episode.ended_at is none }

  attempt = episode.attempts[index]
  if attempt.failure is not none { return :failed }
  if attempt.was_outlasted { return :outlasted }
  has_switched = episode.standing is :switched and not episode.was_left_stopped
  if index + 1 == episode.attempts.size and has_switched { return :worked }
  if attempt.is_running and episode.ended_at is none { :running } else { :unproven }
}

// `logs` are all of one service's.
pub fn health(logs: [LogRecord]) -> Health {
  claim if logs.any(
    log => log.retired.any(old => old.standing is :left_behind | :partly_switched)
  ) {
    result is :left_behind | :partly_switched
  }

  // A service that has reopened one log, and keeps another's old file, is partly switched however
  // quiet that is. No other quiet file makes it so.
  claim if any log in logs { keeps_quiet_file(log, logs) } { result is :partly_switched }
  claim if result is :partly_switched {
    any log in logs {
      keeps_quiet_file(log, logs)
        or any episode in log.retired { episode.standing is :left_behind | :partly_switched }
    }
  }

  // No other rotation can hide one whose remedy silenced the service.
  claim every log in logs {
    every episode in log.past + log.retired {
      if episode.silence is :suspected | :confirmed { result.needs_attention }
    }
  }

  // A file that's over its limit needs attention unless it has switched or stopped, and never hides
  // anything worse.
  claim if any log in logs { is_stuck_over_limit(log) } { result.needs_attention }
  claim if result is :over_limit {
    (any log in logs { is_stuck_over_limit(log) })
      and every log in logs { not is_silent_since_remedy(log) and not has_trouble(log) }
  }

  if logs.any(log => log.retired.any(old => old.standing is :partly_switched)) {
    return :partly_switched
  }

  if has_switched_only_some(logs) { return :partly_switched }
  if logs.any(log => log.retired.any(old => old.standing is :left_behind)) { return :left_behind }
  if logs.any(log => is_silent_since_remedy(log)) { return :stopped }
  if logs.any(log => has_trouble(log)) { return :trouble }
  if logs.any(log => is_stuck_over_limit(log)) { return :over_limit }
  if logs.any(log => log.retired.any(old => old.standing is :quiet)) { :quiet } else { :ok }
}

spec fn keeps_quiet_file(log: LogRecord, logs: [LogRecord]) -> Bool {
  any episode in log.retired {
    episode.standing is :quiet and episode.is_open_in_service and any other in logs {
      other.path != log.path and has_switched_since(other, episode.retired_at)
    }
  }
}

// Whether the service is still on one log's old file, and another has switched since that one was
// retired.
fn has_switched_only_some(logs: [LogRecord]) -> Bool {
  logs.any(log => log.retired.any(stuck => {
    (stuck.standing is :left_behind or (stuck.standing is :quiet and stuck.is_open_in_service))
      and logs.any(other => other.path != log.path and has_switched_since(other, stuck.retired_at))
  }))
}

// An earlier version only saved when a rotation ended.
fn has_switched_since(log: LogRecord, since: Moment) -> Bool {
  [log.past[..], log.retired[..]].any(episodes => episodes.any(old => {
    old.standing is :switched and (old.switched_at else old.ended_at else since) >= since
  }))
}

fn is_silent_since_remedy(log: LogRecord) -> Bool {
  claim result
    == any episode in log.past + log.retired { episode.silence is :suspected | :confirmed }

  log.past.any(old => old.silence.is_alarming) or log.retired.any(old => old.silence.is_alarming)
}

fn is_stuck_over_limit(log: LogRecord) -> Bool {
  claim result == any episode in log.retired {
    episode.is_over_limit(log.deleted_limit)
      and episode.standing is not :switched
      and episode.standing is not :stopped
  }

  log.retired.any(
    old => old.is_over_limit(log.deleted_limit) and old.standing is not :switched | :stopped
  )
}

fn has_trouble(log: LogRecord) -> Bool {
  log.problem is not none
    or (log.live is none and log.retired.all(old => old.is_held_in_case()))
    or log.retired.any(old => old.problem is not none)
}

pub type Report {
  pub readonly lines: List<Text> = [],
  pub readonly needs_attention: Bool = false,
  rescue_folder: Text,
}

// `warning` says why the state may be out of date.
pub fn Report.of(state: State, warning: Str?, rescue_folder: Str) -> Report {
  claim every log in state.logs {
    if is_silent_since_remedy(log) or is_stuck_over_limit(log) { result.needs_attention }
  }

  var report = Report { rescue_folder, needs_attention: warning is not none }
  report.add(0, "As of {format_time(state.saved_at)}")
  if warning is some(text) { report.add(0, "Warning: {text}") }

  services = state.logs.group_by(log => copy log.service)
  prove every log in state.logs { services.get(log.service) is some(logs) and logs.has(log) }
  for name, logs in services {
    invariant every log in state.logs {
      if (is_silent_since_remedy(log) or is_stuck_over_limit(log)) and not _rest.has(log.service) {
        report.needs_attention
      }
    }

    summary = health(logs)
    if summary.needs_attention { report.needs_attention = true }
    report.add(0, "")
    report.add(0, "{name}: {summary.label}")
    for log in logs { report.add_log(log) }
  }

  report
}

fn Report.add(edit self, depth: Size, text: Str) {
  @lines.push("  ".repeat(depth) + printf.replace_control_chars(text))
}

fn Report.add_log(edit self, log: LogRecord) {
  @add(1, if log.live is none and log.problem is none { "{log.path} (missing)" } else { log.path })
  if log.problem is some(problem) { @add(2, "problem: {problem}") }
  for episode in reverse (log.past + log.retired).sorted_by(old => old.retired_at) {
    @add_episode(episode, is_held: log.retired.has(episode), limit: log.deleted_limit)
  }
}

fn Report.add_episode(edit self, episode: Episode, is_held: Bool, limit: Int?) {
  // Each remedy is shown with its own verdict.
  claim before describe_attempt(attempt, outcome) {
    any index, own in episode.attempts { own == attempt and outcome == verdict(episode, index) }
  }

  is_current = is_held and not episode.is_held_in_case()
  event = if episode.was_found { "found" } else { "retired" }
  @add(2, "{event} {format_time(episode.retired_at)}: {episode.standing.label}")
  if is_current {
    growth = if episode.last_growth is some(at) {
      "last grew {format_time(at)}"
    } else {
      "hasn't grown"
    }

    @add(3, "old file: {describe_writers(episode.old_writers)}; {growth}")
    new_growth = if episode.has_new_grown { "has grown" } else { "hasn't grown" }
    @add(3, "new file: {describe_writers(episode.new_writers)}; {new_growth}")
  }

  if is_held and episode.is_deleted {
    excess = if limit is some(size) and episode.is_over_limit(size) {
      ", over the limit of {size}"
    } else {
      ""
    }

    @add(3, "deleted file still open: {plain_count(episode.progress.extent.size, "byte")}{excess}")
  }

  for index, attempt in episode.attempts {
    @add(3, describe_attempt(attempt, verdict(episode, index)))
  }

  progress = episode.progress
  if progress.lines > 0 and episode.rescue_name is some(name) {
    @add(3, "{progress.lines.with_noun("line", "lines")} rescued to {@rescue_folder}/{name}")
  }

  if episode.passed_over > 0 {
    @add(3, "{plain_count(episode.passed_over, "earlier byte")} not rescued")
  }

  if progress.extent.size > progress.offset {
    bytes = (progress.extent.size - progress.offset).with_noun("byte", "bytes")
    @add(3, "{bytes} not rescued{if is_current { " yet" } else { "" }}")
  }

  if episode.problem is some(problem) { @add(3, "problem: {problem}") }
}

fn describe_attempt(attempt: Attempt, outcome: Verdict) -> Text {
  reason = if attempt.failure is some(failure) { " ({failure})" } else { "" }
  "remedy {attempt.step + 1} at {format_time(attempt.at)}, {attempt.remedy}: {outcome.label}{reason}"
}

// Returns the file's line in a scan.
pub fn describe_old_file(file: FoundFile) -> Text {
  size = plain_count(file.size, "byte")
  printf.replace_control_chars(
    "{file.service}: {file.description()}: {size}, {describe_writers(file.pids)}"
  )
}

// Unlike `with_noun`, this puts no commas in the number.
pub fn plain_count(count: Int, noun: Str) -> Text {
  "{count} {noun}{if count == 1 { "" } else { "s" }}"
}

fn describe_writers(pids: [Int]) -> Text {
  if pids.is_empty() { return "no writer seen" }
  "open in pid {pids.map(pid => "{pid}").join(", ")}"
}

// Leaves out the fraction of a second.
fn format_time(moment: Moment) -> Text { time.format_ms(moment).first_bytes(19) + "Z" }

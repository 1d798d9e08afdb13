// A file that has lost its log's name, and that the watcher still holds.
import io
import time
import ./activity { Activity }
import ./census { Census }
import ./config { ByteCount, Remedy }
import ./credit
import ./events
import ./grace_cut { GraceCut }
import ./held { Extent, Held, Identity }
import ./ladder { Ladder, Look }
import ./replay
import ./rescue { Rescue }
import ./sighting { Whereabouts }
import ./silence
import ./standing { Standing }
import ./state { Attempt, Episode, News, StateFolder }

// A longer backlog takes several rounds, so that it doesn't hold up the other logs.
const batch_size = 16 << 20

// The config has the meaning of these.
pub data Timing { grace: Duration, hold: Duration, deleted_limit: ByteCount? }

// It has three deadlines:
// - `ladder.deadline` is the end of the grace, or of the wait of any of the service's remedies. It
//   decides when a remedy is due, and how long the service has to open the new file.
// - `wait_end` is the end of its own latest remedy's wait, which may be earlier. It only decides
//   what's held against that remedy.
// - `grace_cut` keeps the end of a grace that the limit has cut short. That only decides when the
//   rotation can end as stopped, and the file be let go.
//
// And it has three records of late growth:
// - `ladder.is_overdue` is growth after the ladder's deadline. It alone calls for a remedy, and is
//   forgotten whenever that deadline is set.
// - `activity.has_stray_growth` is such growth that was put down to a stranger. It calls for no
//   remedy, but the file still counts as growing for its standing.
// - `Attempt.was_outlasted` is growth after `wait_end`. It costs that remedy its credit for good,
//   and shows that the service outlived it. It's the only one that's saved, and replay.stet reads
//   it.
pub type Retired {
  pub readonly held: Held,
  was_readable: Bool = true,
  pub readonly rescue: Rescue,
  // Its progress is filled in by `record`.
  pub readonly episode: Episode,
  // Names the service and the log, in messages.
  subject: Text,
  pub readonly timing: Timing,
  pub readonly activity: Activity,
  pub readonly ladder: Ladder,
  pub readonly grace_cut: GraceCut = GraceCut.new(),
  wait_end: MonotonicTime = MonotonicTime.distant_past(),
}
  claim if @activity.empty_censuses > 0 { @episode.old_writers.is_empty() }
  claim every method { @timing == old @timing }
  // Time that a service has been given is only taken back for a file that's over the limit.
  claim every method except [cut_grace] { @ladder.deadline >= old @ladder.deadline }
  // It only becomes switched while the new file is in use, and no writer is seen on the old one.
  // If that has grown since its deadline, it takes two censuses to show that it's closed.
  claim every method {
    if @episode.standing is :switched and old @episode.standing is not :switched {
      (@episode.has_new_grown or not @episode.new_writers.is_empty())
        and (@episode.old_writers.is_empty() or not @activity.has_had_census)
        and (@activity.empty_censuses >= 2
          or not (@ladder.is_overdue or @activity.has_stray_growth))
    }
  }
  // After a remedy, it never becomes switched while the service itself is missing.
  claim every method {
    if @episode.standing is :switched and old @episode.standing is not :switched {
      @episode.attempts.is_empty() or @episode.sighting is :unseen | :present
    }
  }
  // Each of those facts has one source.
  claim every method except [note_whereabouts] { @episode.sighting == old @episode.sighting }
  claim every method except [set_new_grown] {
    if @episode.has_new_grown { old @episode.has_new_grown }
  }
  claim every method except [note_census] {
    @episode.new_writers == old @episode.new_writers
      and @episode.old_writers == old @episode.old_writers
  }
  // Only a write, a switch or the service's return ends an alarm, or the chance of one.
  claim every method except [note] { keeps_alarm(old @episode, @episode) }

spec fn keeps_alarm(before: Episode, after: Episode) -> Bool {
  (after.standing is :switched
      or ((after.silence.is_alarming or not before.silence.is_alarming)
        and (after.silence is not :absent or before.silence is :absent)))
    and if before.silence is :confirmed { after.silence is :confirmed }
}

// Returns a name that sorts by time, and that no other retired file gets.
pub fn rescue_name(service: Str, log: Path, file: Identity) -> Text {
  (_, log_name) = log.display().cut_last('/')
  stamp = time.format_ms(Clock.now()).replace("-", "").replace(":", "")
  "{service.first_bytes(100)}.{(log_name else "").first_bytes(100)}.{stamp}.{file.inode}"
}

pub fn Retired.new(
  take file: Held,
  take rescue: Rescue,
  take episode: Episode,
  subject: Str,
  timing: Timing,
) -> Retired {
  claim any Clock.monotonic returned now { result.ladder.deadline == now + timing.grace }
  claim result.ladder.next_step == 0 and result.ladder.looks.is_empty() and result.timing == timing
  claim result.episode == episode and result.rescue.progress == rescue.progress

  now = Clock.monotonic()
  ladder = Ladder.new(now + timing.grace)

  // A restart mustn't make a growing file pass for one that the service has left.
  has_just_grown = episode.last_growth is some(at) and Clock.now() - at < timing.grace
  activity = Activity.new(now, has_just_grown)
  Retired { held: file, rescue, ladder, episode, subject, timing, activity }
}

pub fn Retired.record(self) -> Episode {
  claim result.progress == @rescue.progress and result.silence == @episode.silence

  Episode { ..@episode, progress: @rescue.progress }
}

// Returns the last record of a file that has a log's name again. Until a remedy's time is up, a
// writer may only be dying.
pub fn Retired.record_as_restored(self) -> Episode {
  claim if @episode.silence.is_alarming { result.silence.is_alarming }

  has_writer = not @episode.old_writers.is_empty() and Clock.monotonic() >= @ladder.deadline
  @record().cut_short(:restored, has_writer)
}

pub fn Retired.note_saved(edit self) { @rescue.note_saved() }
pub fn Retired.has_backlog(self) -> Bool { not @rescue.is_caught_up() and @episode.problem is none }

pub fn Retired.look(edit self) {
  // The clock is read first, so that the size is never older than the time that it's given.
  claim before Ladder.observe(_, look) {
    any Clock.monotonic returned now { look.at == now }
      and (last Held.extent returned extent and look.size == extent.size)
  }

  claim before Clock.monotonic() { not Held.extent called }
  claim if Held.extent returned _ { @ladder.looks.size == old @ladder.looks.size + 1 }
  claim @ladder.next_step == old @ladder.next_step and @ladder.deadline == old @ladder.deadline

  // A file that grows hasn't switched, and a remedy that it outlasts gets no credit for a later
  // switch.
  claim if @rescue.progress.extent.size > old @rescue.progress.extent.size {
    @episode.standing is :quiet and @episode.ended_at is none
  }

  claim if @rescue.progress.extent.size > old @rescue.progress.extent.size {
    if old @episode.attempts.last() is some(attempt) and attempt.is_wait_over {
      @episode.attempts.last()?.was_outlasted == true
    }
  }

  claim if @was_readable and @episode.attempts.last() is some(attempt) {
    attempt.is_wait_over
      or attempt.is_running
      or any Clock.monotonic returned now { now < @wait_end }
  }

  now = Clock.monotonic()
  @was_readable = false
  (is_deleted, extent) = (@held.is_deleted(), @held.extent()) catch e {
    return @note_problem("can't read the old file: {e}")
  }

  (@was_readable, @episode.is_deleted) = (true, is_deleted)

  has_grown = extent.size > extent.kept_from(@rescue.progress.extent)
  if has_grown {
    @activity.note_growth(now)
    @episode.last_growth = Clock.now()
    @unsettle()
  }

  credit.note_look(edit @episode, has_grown, is_late: now >= @wait_end)
  was_overdue = @ladder.is_overdue
  @ladder.observe(Look { at: now, size: extent.size })
  @rescue.follow(extent)
  if @ladder.is_overdue and not was_overdue and not @activity.has_stray_growth {
    events.announce(@subject, "the old file is still growing")
  }
}

// Only the file's own growth or a writer of it may bring this about. `judge` then starts afresh.
fn Retired.unsettle(edit self) {
  (@episode.standing, @episode.ended_at, @episode.is_vacated) = (:quiet, none, false)
}

pub fn Retired.wait_until(edit self, time: MonotonicTime) {
  claim @ladder.deadline >= time and @ladder.next_step == old @ladder.next_step

  if @ladder.deadline < time { @ladder.give_time(time) }
}

pub fn Retired.is_over_limit(self) -> Bool {
  claim result
    == (@episode.is_deleted
      and @timing.deleted_limit is some(limit)
      and @rescue.progress.extent.size > limit)

  @record().is_over_limit(@timing.deleted_limit)
}

// If the file is over the limit, and the service hasn't left it, its grace ends at `end`.
pub fn Retired.cut_grace(edit self, end: MonotonicTime) {
  claim @ladder.deadline
    == if @is_over_limit() and not @grace_cut.is_left {
      min(old @ladder.deadline, end)
    } else {
      old @ladder.deadline
    }

  // A file that has a name, or is within the limit, keeps all that it had.
  claim identical(self, old self)
    or (@episode.is_deleted
      and @timing.deleted_limit is some(limit)
      and @rescue.progress.extent.size > limit)

  // Being over the limit neither calls for a remedy nor passes one over, nor touches the rescue.
  claim if @ladder.is_overdue { old @ladder.is_overdue }
  claim @ladder.next_step == old @ladder.next_step
  claim identical(@rescue, old @rescue) and @episode == old @episode

  if @grace_cut.can_cut(@ladder, end) and @is_over_limit() { @grace_cut.cut(edit @ladder, end) }
}

// The service has left this file, so its growth mustn't call for a remedy, now or later. The grace
// starts over, which keeps a busy stranger from costing a census at every poll.
pub fn Retired.excuse_growth(edit self) {
  if not @ladder.is_overdue { return }
  @activity.note_stray_growth()
  @grace_cut.set_left(true)
  @ladder.give_time(Clock.monotonic() + @timing.grace)
}

pub fn Retired.note_attempt(edit self, attempt: Attempt, until: MonotonicTime) {
  claim if old @episode.is_settled() { @episode == old @episode }
  claim if not old @episode.is_settled() { @ladder.deadline >= until }

  // The ladder only climbs for the remedy that was next, and a restart will find that on record.
  claim @ladder.next_step == old @ladder.next_step or attempt.step == old @ladder.next_step
  claim @ladder.next_step <= old @ladder.next_step + 1
  claim if old @ladder.is_overdue and not old @episode.is_settled() {
    @episode.attempts == old @episode.attempts + [attempt]
  }

  // Only what's written after a remedy counts for it, and until then it may have killed the
  // service.
  claim @episode.attempts == old @episode.attempts or @is_awaiting_sign_of_life()

  if @episode.is_settled() { return }

  // A remedy can't take the credit for a file that the service had already left.
  if @ladder.is_overdue or not @episode.old_writers.is_empty() {
    @episode.attempts.push(attempt)
    @activity.forget_stray_growth()
    credit.note_remedy(edit @episode)

    // The remedy may kill the service.
    @await_sign_of_life()
  }

  @ladder.note_remedy(attempt.step, until)
}

pub fn Retired.note(edit self, news: News) {
  claim news.may_end_alarm() or keeps_alarm(old @episode, @episode)
  claim if news is :remedy_ended(failure, wait_end)
      and old @episode.attempts.last() is some(attempt)
      and attempt.is_running {
    @wait_end == wait_end
      and @episode.attempts.last()?.failure
        == if @episode.is_settled() { attempt.failure } else { failure }
  } else {
    @wait_end == old @wait_end
  }

  if news is :remedy_ended(_, wait_end) and @episode.attempts.last()?.is_running == true {
    @wait_end = wait_end
  }

  @episode.note(news)
}

// Puts a resumed file back on the step that it had reached, apart from remedies that the config has
// changed. Returns when their time is up.
pub fn Retired.replay_attempts(edit self, remedies: [Remedy], now: MonotonicTime) -> MonotonicTime {
  claim every attempt in old @episode.attempts {
    replay.has_time_again(attempt, remedies, now, result)
  }

  // The next restart will find as much to give back.
  claim @episode.attempts.size == old @episode.attempts.size
  claim every index, attempt in old @episode.attempts {
    @episode.attempts[index] == Attempt {
      ..attempt,
      is_running: false,
      is_end_unseen: attempt.is_running or attempt.is_end_unseen,
    }
  }

  // No remedy is passed over unless it's on record.
  claim every step in old @ladder.next_step..@ladder.next_step {
    any attempt in old @episode.attempts {
      attempt.step == step and replay.is_in_config(attempt, remedies)
    }
  }

  var until = now
  for edit attempt in @episode.attempts {
    if attempt.is_running { (attempt.is_running, attempt.is_end_unseen) = (false, true) }
    if replay.wait_end(attempt, remedies, now) is some(end) {
      @wait_end = end
      until = max(until, @wait_end)
      @ladder.note_remedy(attempt.step, until)
    }
  }

  until
}

pub fn Retired.set_new_grown(edit self, has_grown: Bool) { @episode.has_new_grown = has_grown }

// The service has gone missing, or the new file has lost its writers. If a remedy may have killed
// them, what they wrote after it began isn't a sign that the service has switched.
pub fn Retired.discount_dying_lines(edit self) {
  claim if not @episode.is_settled() and @episode.attempts.last() is some(attempt) {
    attempt.was_outlasted or @is_awaiting_sign_of_life()
  }

  if @episode.is_settled() { return }
  if @episode.attempts.last() is some(attempt) and not attempt.was_outlasted {
    @await_sign_of_life()
  }
}

spec fn Retired.is_awaiting_sign_of_life(self) -> Bool {
  not @episode.has_new_grown and @episode.silence is not :absent
}

fn Retired.await_sign_of_life(edit self) {
  @episode.has_new_grown = false
  silence.note_remedy(edit @episode)
}

pub fn Retired.note_census(edit self, census: Census, successor: Identity?) {
  claim @activity.has_had_census
  claim every pid: Int {
    @episode.old_writers.has(pid) == census.shows_writer(pid, @held.identity)
  }

  claim every pid: Int {
    @episode.new_writers.has(pid) == (successor is some(file) and census.shows_writer(pid, file))
  }

  claim if not @episode.old_writers.is_empty() { not @episode.is_settled() }

  earlier = @episode.old_writers + @episode.hidden_writers
  writers = census.pids_of(@held.identity)
  hidden = earlier.filter(pid => not writers.has(pid) and census.may_have_missed(pid))
  if not writers.is_empty() {
    @unsettle()
  } else if hidden.is_empty() and not earlier.is_empty() {
    // They may have written since the latest look, which mustn't pass for a hidden writer's growth.
    @look()
    @episode.is_vacated = true
  }

  (@episode.old_writers, @episode.hidden_writers) = (writers, hidden)
  @episode.new_writers = if successor is some(file) { census.pids_of(file) } else { [] }
  @activity.note_census(
    has_writer: not @episode.old_writers.is_empty(),
    is_complete: census.is_complete,
  )
}

// Call this after `note_census`.
pub fn Retired.note_whereabouts(edit self, whereabouts: Whereabouts) {
  claim @episode == Episode {
    ..old @episode,
    sighting: @episode.sighting,
    is_open_in_service: whereabouts is :on_file,
    switched_at: if whereabouts is :on_file { none } else { old @episode.switched_at },
  }

  claim if whereabouts is :on_neither and @episode.hidden_writers.is_empty() {
    @episode.sighting.is_missing == (old @episode.sighting is not :unseen)
  }

  @grace_cut.set_left(whereabouts is :on_newer_file)
  @episode.is_open_in_service = whereabouts is :on_file
  if whereabouts is :on_file { @episode.switched_at = none }

  // A writer that has gone out of sight may be the service's.
  may_be_hidden = whereabouts is :on_neither and not @episode.hidden_writers.is_empty()
  @episode.sighting =
    sighting.after_census(@episode.sighting, if may_be_hidden { :unknown } else { whereabouts })
}

fn Retired.standing(self) -> Standing {
  has_just_grown = @activity.has_grown_within(@timing.grace)
  is_new_in_use = @episode.has_new_grown or not @episode.new_writers.is_empty()
  is_growing = @ladder.is_overdue or @activity.has_stray_growth or has_just_grown
  compared = standing.compare(@activity.openness(@episode, @timing.hold), is_growing, is_new_in_use)
  if @episode.attempts.is_empty() {
    compared
  } else {
    sighting.correct(compared, @episode.sighting)
  }
}

// Brings the standing up to date, and then what follows from it: the credit, the rotation's end and
// the alarm.
pub fn Retired.judge(edit self) {
  claim if old @episode.is_settled() { @episode.standing == old @episode.standing }
  claim @episode.attempts == old @episode.attempts
  claim @episode.was_left_stopped == old @episode.was_left_stopped
    or (@episode.was_left_stopped
      and credit.is_without_service(@episode)
      and not old @episode.is_settled())

  // A service that's missing after the wait costs the remedy its credit, even within the grace.
  claim if old @episode.ended_at is none and @episode.attempts.last()?.is_wait_over == true {
    if @episode.standing is :stopped { @episode.was_left_stopped }
  }

  // A stop after a remedy raises the alarm.
  claim if old @episode.ended_at is none and old @episode.silence is not :absent {
    if @episode.standing is :stopped { @episode.silence.is_alarming }
  }

  if @episode.ended_at is not none { return }
  @update_standing()

  // A service that has closed the file gets the rest of its time to open the new one.
  has_stopped = @episode.standing is :stopped
    and Clock.monotonic() >= @grace_cut.time_to_reopen(@ladder, @episode)
  credit.note_judgment(edit @episode, has_stopped)

  is_decided = has_stopped or @episode.standing is :switched
  if is_decided and @is_drained() { @episode.ended_at = Clock.now() }

  // This comes last, since an alarm is only confirmed once the rotation has ended.
  silence.note_judgment(edit @episode)
}

fn Retired.update_standing(edit self) {
  if @episode.standing is not :switched { @episode.standing = @standing() }
  if @episode.standing is :switched { @episode.switched_at = @episode.switched_at else Clock.now() }
}

// Whether no writer is in sight, and every line has been rescued.
fn Retired.is_drained(self) -> Bool {
  @activity.has_no_writer_in_sight() and @was_readable and @rescue.is_caught_up()
}

// Whether to let go of the file, which frees a deleted one's space.
pub fn Retired.is_finished(self) -> Bool {
  claim if result { @rescue.searched >= @rescue.progress.extent.size }
  claim if result {
    @episode.old_writers.is_empty() and @activity.empty_censuses >= 2 and @was_readable
  }

  @episode.ended_at is not none
    and @is_drained()
    and @activity.has_no_hidden_writer(@timing.hold)
    and not @grace_cut.is_owed_grace(@episode)
}

pub fn Retired.rescue_lines(edit self, folder: StateFolder) {
  if not @was_readable { return }
  if not @rescue.is_caught_up() {
    {
      if not io.exists(folder.rescue_folder()) { io.make_folders(folder.rescue_folder()) }
      if not @rescue.step_over_hole(@held, batch_size) { @rescue.advance(@held, batch_size) }
    } catch e {
      return @note_problem("can't rescue lines: {e}")
    }
  }

  @note_problem(none)
}

fn Retired.note_problem(edit self, take problem: Text?) {
  events.note_problem(edit @episode.problem, @subject, problem)
}

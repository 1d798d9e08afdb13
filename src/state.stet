// The state folder, and the records that the watcher saves there.
import error
import io
import json { Json }
import time
import ./credit
import ./held { Extent, Identity }
import ./rescue { Progress }
import ./sighting { Sighting }
import ./silence { Silence, Write }
import ./standing { Standing }

// A watcher saves at least this often. The sizes of healthy logs are only saved then, so if it's
// killed and a log is rotated meanwhile, the lines since that save are taken for stranded.
pub const save_period = 30s

pub data State {
  saved_at: Moment,
  poll: time.Milliseconds,
  logs: List<LogRecord>,
  // Rotations that have left the report, and whose files may yet be found.
  unlisted: List<Episode> = [],
}

pub State is Json { is_saved = true }

pub data LogRecord {
  service: Text,
  path: Text,
  live: LiveRecord? = none,
  problem: Text? = none,
  // The config's, since a report reads no config.
  deleted_limit: Int? = none,
  // The retired files that are still held, and the latest of those that aren't. Oldest first.
  retired: List<Episode> = [],
  past: List<Episode> = [],
}

pub LogRecord is Json {
  version = 2

  fn upgrade(take old: LogRecordV1) -> LogRecord {
    LogRecord {
      service: old.service,
      path: old.path,
      live: old.live,
      problem: old.problem,
      retired: old.retired.map(episode => Episode { ..episode, silence: old.silence_of(episode) }),
      past: old.past.map(episode => Episode { ..episode, silence: old.silence_of(episode) }),
    }
  }
}

// Its episodes didn't record their silence.
data LogRecordV1 {
  service: Text,
  path: Text,
  live: LiveRecord? = none,
  problem: Text? = none,
  retired: List<Episode> = [],
  past: List<Episode> = [],
}

pub LogRecordV1 is Json

fn LogRecordV1.silence_of(self, episode: Episode) -> Silence {
  attempt = episode.attempts.last() else return :absent
  is_later_write = (@live?.last_growth is some(at) and at > (episode.ended_at else attempt.at))
    or [@past[..], @retired[..]].any(episodes => {
      episodes.any(
        later => later.retired_at > episode.retired_at and later.progress.extent.size > 0
      )
    })

  if is_later_write { return :absent }
  silence.after_judging(:possible, episode.standing, episode.ended_at is not none)
}

// The file that has the log's name.
pub data LiveRecord is Json { file: Identity, extent: Extent, last_growth: Moment? = none }

// What has happened to one file since it was retired.
pub data Episode is Json {
  file: Identity,
  retired_at: Moment,
  // Whether a search found it, and how many of the bytes that it had then are left out of the
  // rescue.
  was_found: Bool = false,
  passed_over: Size = 0,
  // This is none for a file that was gone before the watcher could look at it again.
  rescue_name: Text?,
  progress: Progress,
  is_deleted: Bool = false,
  standing: Standing = :quiet,
  // The processes that have the old file and the new one open for writing.
  old_writers: List<Int> = [],
  new_writers: List<Int> = [],
  // Those that were seen writing the old file, and can no longer be inspected.
  hidden_writers: List<Int> = [],
  sighting: Sighting = :unseen,
  // Whether the pid file's process or a descendant is among the old file's writers.
  is_open_in_service: Bool = false,
  // Whether it had writers in sight, they have all closed it, and it hasn't grown since.
  is_vacated: Bool = false,
  last_growth: Moment? = none,
  has_new_grown: Bool = false,
  attempts: List<Attempt> = [],
  // These two are the "stopped writing" alarm, whose rules are in silence.stet. The second says
  // whether another of the service's logs has been written to since it was raised.
  silence: Silence = :absent,
  has_written_elsewhere: Bool = false,
  // Whether the service had stopped when its last remedy's time was up.
  was_left_stopped: Bool = false,
  problem: Text? = none,
  // When it was first shown as switched, since the service was last seen on the old file.
  switched_at: Moment? = none,
  // When the rotation was over. Its file may be held for longer, in case of a hidden writer.
  ended_at: Moment? = none,
}

// Whether its standing and attempts stay as they are, unless the file grows or gains a writer.
pub fn Episode.is_settled(self) -> Bool {
  claim if @standing is :switched { result }

  @standing is :switched or @ended_at is not none
}

// Whether the file is only held in case it has a writer that was never seen.
pub fn Episode.is_held_in_case(self) -> Bool { @is_vacated and @ended_at is not none }

// This only has a meaning for a file that's still held.
pub fn Episode.is_over_limit(self, limit: Int?) -> Bool {
  claim result == (@is_deleted and limit is some(size) and @progress.extent.size > size)

  @is_deleted and @progress.extent.size > (limit else return false)
}

// What a log passes on to all of its rotations, whether or not their files are still held.
pub type News =
  | log_write(Write)
  // This one is to any of the service's logs.
  | service_write(Write)
  // The service is seen with the log's current file open.
  | reopened
  | remedy_ended(failure: Text?, wait_end: MonotonicTime)
  | vigil_ended(has_died: Bool)

pub spec fn News.may_end_alarm(self) -> Bool { self is :log_write(_) | :reopened }

pub fn Episode.note(edit self, news: News) {
  claim before silence.note_log_write(_, _) { news is :log_write(_) }
  claim before silence.note_reopened(_) { news is :reopened }
  claim if news is :reopened and not old @has_written_elsewhere { self == old self }

  // A command that has killed the service raises the alarm, even if the rotation had switched.
  claim if news is :vigil_ended(has_died) {
    @silence
      == if has_died and any attempt in old @attempts { attempt.is_under_vigil } {
        :confirmed
      } else {
        old @silence
      }
  }

  claim if old @is_settled() { @was_left_stopped == old @was_left_stopped }

  match news {
    :log_write(write) => silence.note_log_write(edit self, write)
    :service_write(write) => silence.note_service_write(edit self, write)
    :reopened => silence.note_reopened(edit self)
    :remedy_ended(failure, _) => @note_outcome(failure)
    :vigil_ended(has_died) => {
      was_killed = silence.end_vigil(edit self, has_died)
      if was_killed { credit.note_death(edit self) }
    }
  }
}

fn Episode.note_outcome(edit self, failure: Text?) {
  is_settled = @is_settled()
  if edit @attempts.last() is some(attempt) and attempt.is_running {
    attempt.is_running = false
    if not is_settled { attempt.failure = failure }
  }
}

// Returns the last record of a file that's been lost or restored. `has_writer` says whether anyone
// is seen on the log.
pub fn Episode.cut_short(self, standing: Standing, has_writer: Bool) -> Episode {
  claim if @is_settled() { result == self }
  claim if @silence.is_alarming { result.silence.is_alarming }
  claim if @silence is :possible and not @is_settled() {
    result.silence.is_alarming == (not has_writer or @sighting.is_missing)
  }

  if @is_settled() { return self }
  var ended = Episode { ..self, standing }
  silence.note_cut_short(edit ended, has_writer)
  ended
}

// A remedy that a service was given while it had a retired file open.
pub data Attempt is Json {
  step: Size,
  remedy: Text,
  at: Moment,
  is_running: Bool = true,
  // Whether a watcher stopped while its command ran. The command goes on, and its end isn't seen.
  is_end_unseen: Bool = false,
  failure: Text? = none,
  // Whether the file has been looked at since the remedy's wait ended.
  is_wait_over: Bool = false,
  // Whether the file went on growing after the remedy had had its time.
  was_outlasted: Bool = false,
  // Whether it's a command, and the service is still to be looked for when its wait ends.
  is_under_vigil: Bool = false,
}

pub fn State.record_of(self, log: Path) -> read LogRecord? {
  name = log.display()
  @logs.first_where(record => record.path == name)
}

// Whether a running watcher should have saved again by now, with a minute to spare.
pub fn State.is_stale(self, now: Moment) -> Bool { now - @saved_at > save_period + @poll + 1m }

// Returns the records without what changes at every write to a healthy log.
pub fn State.without_live_growth(self) -> List<LogRecord> {
  claim result.size == @logs.size
  claim every index, log in @logs { result[index].retired == log.retired }

  var logs = copy @logs
  for edit log in logs {
    if edit log.live is some(live) { live = LiveRecord { file: live.file, extent: Extent {} } }
  }

  logs
}

pub data StateFolder { path: Path }

fn StateFolder.state_file(self) -> Path { "{@path}/state.json" }
pub fn StateFolder.rescue_folder(self) -> Path { "{@path}/rescued" }
pub fn StateFolder.rescue_file(self, name: Str) -> Path { "{@rescue_folder()}/{name}" }

// Keeps other watchers out until the result is dropped.
pub fn StateFolder.lock(self) -> io.Lock {
  io.make_folders(@path)
  io.lock("{@path}/", 2s)
}

pub fn StateFolder.has_watcher(self) -> Bool {
  _lock = io.lock("{@path}/", 0s, shared: true) catch io.Error { reason: :busy, .. } { return true }
  false
}

// Returns none if no watcher has saved anything here.
pub fn StateFolder.load(self) -> State? {
  text = io.read(@state_file()) catch io.Error { reason: :missing, .. } { return none }
  json.decode_saved<State>(text) catch e {
    fail error.other("{@state_file().display()} is damaged: {e}")
  }
}

pub fn StateFolder.save(self, state: State) { io.save(@state_file(), json.encode(state)) }

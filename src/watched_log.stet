// One log's name, the file that has it now, and the files that used to.
import error
import io
import ./census { Census }
import ./config { ByteCount }
import ./events
import ./held { Extent, Held, Identity }
import ./history { Beginning, History }
import ./recovery { Recovered, Wanted }
import ./rescue { Progress, Rescue }
import ./retired { Retired, Timing }
import ./search { FoundFile }
import ./sighting { Whereabouts }
import ./silence { Write }
import ./state { Episode, LiveRecord, LogRecord, News, State, StateFolder }

const max_past_episodes = 10

pub type WatchedLog {
  service: Text,
  pub readonly path: Path,
  pub readonly timing: Timing,
  live: Live? = none,
  pub retired: List<Retired> = [],
  pub readonly past: List<Episode> = [],
  // Those that have left `past`, until the watcher collects them.
  pub dropped: List<Episode> = [],
  // The writes that have been seen, until the service collects them.
  pub writes: List<Write> = [],
  problem: Text? = none,
  // Why a file that the latest search found couldn't be taken up.
  search_problem: Text? = none,
}
  claim every method { @timing == old @timing }
  // Once a rotation is over, nothing but a write to the log or the service's return ends its alarm.
  claim every method {
    if has_alarm(old @past) {
      has_alarm(@past) or any Episode.note(_, news) returned _ { news.may_end_alarm() }
    }
  }

// `extent` is from the latest time that the file was known to have the log's name. `writers` is
// only kept up while there's a retired file.
type Live { held: Held, extent: Extent, last_growth: Moment? = none, writers: List<Int> = [] }

pub fn WatchedLog.new(service: Str, path: Path, timing: Timing) -> WatchedLog {
  WatchedLog { service, path, timing }
}

// Returns the files that an earlier run held for this log.
pub fn WatchedLog.wanted_files(self, state: State) -> List<Wanted> {
  record = state.record_of(@path) else return []
  var files =
    record.retired.map(old => Wanted { log: @path, file: old.file, extent: old.progress.extent })
  if record.live is some(live) {
    files.push(Wanted { log: @path, file: live.file, extent: live.extent })
  }

  files
}

// Takes up where an earlier run left off. Each service's time to switch starts again. `in_use` is
// as for `note_census`.
pub fn WatchedLog.resume(
  edit self,
  record: LogRecord,
  edit recovered: Recovered,
  census: Census,
  in_use: List<Identity>?,
  folder: StateFolder,
) {
  claim before Retired.new(_, _, episode, _, timing) {
    timing == old @timing and any saved in record.retired { saved.attempts == episode.attempts }
  }

  claim if has_alarm(record.past) { has_alarm(@past) }

  @past += record.past
  for episode in record.retired {
    if not @resume_episode(episode, edit recovered, folder) {
      @end_episode(as_lost(episode, record.live?.file, census, in_use))
    }
  }

  // If the live file has been rotated meanwhile, the next look retires it in the usual way.
  LiveRecord { file, extent, last_growth } = record.live else return
  if recovered.swap_remove(file) is some(found) {
    // If its writers have gone meanwhile, the first census has to notice.
    writers = record.retired.last()?.new_writers else []
    @live = Live { held: found, extent, last_growth, writers }
  } else {
    progress = Progress { extent, offset: extent.size }
    @end_episode(Episode {
      file,
      retired_at: Clock.now(),
      rescue_name: none,
      progress,
      standing: :lost,
    })
  }
}

// Returns false if the file can't be found.
fn WatchedLog.resume_episode(
  edit self,
  episode: Episode,
  edit recovered: Recovered,
  folder: StateFolder,
) -> Bool {
  // The rescue carries on from where it was saved.
  claim before Retired.new(_, rescue, _, _, _) { rescue.progress == episode.progress }

  target = folder.rescue_file(
    episode.rescue_name else fail error.other("the saved state lacks a rescue file's name")
  )
  rescue.trim_torn_line(target, episode.progress) catch e {
    events.announce(@subject(), "a rescue file may end in part of a line: {e}")
  }

  found = recovered.swap_remove(episode.file) else return false
  resumed = Episode { ..episode, file: found.identity, problem: none }
  @retired.push(
    Retired.new(found, Rescue.resume(episode.progress, target), resumed, @subject(), @timing)
  )

  true
}

// With its old file lost, the service can only be seen on the live one.
fn as_lost(episode: Episode, live: Identity?, census: Census, in_use: List<Identity>?) -> Episode {
  file = live else return episode.cut_short(:lost, has_writer: false)
  latest = sighting.after_census(episode.sighting, whereabouts(file, in_use, left: []))
  Episode { ..episode, sighting: latest }.cut_short(:lost, not census.pids_of(file).is_empty())
}

fn WatchedLog.subject(self) -> Text { "{@service}: {@path}" }

pub fn WatchedLog.live_file(self) -> Identity? { @live?.held.identity }

pub fn WatchedLog.record(self) -> LogRecord {
  claim result.past == @past and result.retired.size == @retired.size
  claim result.deleted_limit == @timing.deleted_limit
  claim every index, file in @retired { result.retired[index] == file.record() }

  LogRecord {
    service: @service,
    path: @path.display(),
    live: @live.map(live => LiveRecord {
      file: live.held.identity,
      extent: live.extent,
      last_growth: live.last_growth,
    }),
    problem: @problem else @search_problem,
    deleted_limit: @timing.deleted_limit,
    retired: @retired.map(file => file.record()),
    past: @past,
  }
}

// Looks at every file that's held, and retires the live one if it has lost its name.
pub fn WatchedLog.look(edit self, folder: StateFolder) {
  claim before Retired.new(_, _, _, _, timing) { timing == old @timing }

  for edit file in @retired { file.look() }
  if @live is none { return }
  {
    if not @follow_live(is_first_look: false) { @retire_live(folder) }
  } catch e {
    return @note_problem("can't look at the log: {e}")
  }

  @note_problem(none)
}

// Returns false if the live file has lost its name.
fn WatchedLog.follow_live(edit self, is_first_look: Bool) -> Bool {
  // Bytes only count as the log's if the file still had its name after they were seen.
  claim @live?.extent == old @live?.extent or has_seen_under_name(@live?.extent, old @live_file())

  // The same goes for growth, which is all that can pass for a write to the log.
  claim WatchedLog.set_new_grown never called or @has_grown_from(old @live?.extent)
  claim WatchedLog.note_write never called or @has_grown_from(old @live?.extent)

  edit live = @live else panic("the caller holds a live file")

  // The size is read first. If the file still has its name afterward, none of that is stranded.
  extent = live.held.extent()
  has_name = held.stat_by_name(@path) is some(named) and live.held.identity.is_of(named)
  if not has_name { return false }

  has_grown = extent.size > extent.kept_from(live.extent)
  live.extent = extent
  if has_grown {
    live.last_growth = Clock.now()
    @set_new_grown(true)
    @note_write(is_start_of_file: is_first_look)
  }

  true
}

spec fn WatchedLog.has_grown_from(self, earlier: Extent?) -> Bool {
  @live is some(live)
    and earlier is some(extent)
    and live.extent.size > live.extent.kept_from(extent)
}

spec fn has_seen_under_name(extent: Extent?, file: Identity?) -> Bool {
  (last Held.extent returned seen and extent == seen)
    and after Held.extent(_) returned _ {
      any io.stat(_) returned some(named) {
        file is some(own) and own.device == named.device and own.inode == named.inode
      }
    }
}

fn WatchedLog.set_new_grown(edit self, has_grown: Bool) {
  claim @retired.size == old @retired.size
  claim every file in @retired { file.episode.has_new_grown == has_grown }

  for edit file in @retired { file.set_new_grown(has_grown) }
}

pub fn WatchedLog.note(edit self, news: News) {
  claim before Episode.note(_, passed_on) { passed_on == news }

  for edit file in @retired { file.note(news) }
  for edit episode in @past { episode.note(news) }
}

fn WatchedLog.note_write(edit self, is_start_of_file: Bool) {
  claim before WatchedLog.note(_, news) { news is :log_write(_) }

  write = Write { is_start_of_file }
  @note(:log_write(write))
  @writes.push(write)
}

// Returns the live file, if an alarm ends once the service is seen with that open.
pub fn WatchedLog.file_to_reopen(self) -> Identity? {
  is_awaited = @past.any(old => silence.awaits_reopening(old))
    or @retired.any(old => silence.awaits_reopening(old.episode))
  if is_awaited { @live_file() } else { none }
}

// `in_use` has the files that the service is seen to have open.
pub fn WatchedLog.end_alarms_if_reopened(edit self, in_use: [Identity]) {
  claim before WatchedLog.note(_, news) {
    news is :reopened and old @live_file() is some(live) and in_use.has(live)
  }

  if @file_to_reopen() is some(live) and in_use.has(live) { @note(:reopened) }
}

// Notes what has been written to the live file since the latest look.
pub fn WatchedLog.catch_up(edit self) {
  if @live is none { return }
  _ = @follow_live(is_first_look: false) catch e { @note_problem("can't look at the log: {e}") }
}

// Returns the rotations that are in the report.
pub fn WatchedLog.episodes(self) -> List<Episode> { @past + @retired.map(old => old.record()) }

fn WatchedLog.retire_live(edit self, folder: StateFolder) {
  claim before Rescue.begin(_, last_live, _) { last_live == old @live?.extent }

  // What was written to this file says nothing of the next.
  claim if succeeds {
    every file in @retired { not file.episode.has_new_grown }
  }

  live = @live else panic("the caller holds a live file")
  name = retired.rescue_name(@service, @path, live.held.identity)
  rescue = Rescue.begin(live.held, live.extent, folder.rescue_file(name))
  is_deleted = live.held.is_deleted()
  extent = rescue.progress.extent
  if extent.size > extent.kept_from(live.extent) { @note_write(is_start_of_file: false) }

  // Nothing can fail from here on, so the file is never dropped by accident.
  Live { held: file, .. } = @live.take() else panic("it was there just now")
  episode = Episode {
    file: file.identity,
    retired_at: Clock.now(),
    rescue_name: name,
    progress: rescue.progress,
    is_deleted,
  }

  @retired.push(Retired.new(file, rescue, episode, @subject(), @timing))
  @set_new_grown(false)
  events.announce(@subject(), "rotated or deleted")
}

// Opens the file that has the log's name, if none is held. `live_files` has every log's, so that
// two names for one file don't have its lines rescued twice.
pub fn WatchedLog.open_successor(edit self, edit live_files: Set<Identity>) {
  claim @retired.size == old @retired.size
  claim every index, file in @retired {
    if file.episode.has_new_grown { (old @retired)[index].episode.has_new_grown }
  }

  if @live is not none { return }
  file = Held.open(@path) catch e {
    return @note_problem(if e.reason is :missing { none } else { "can't open the log: {e}" })
  }

  if not live_files.add(file.identity) { return @note_problem("is the same file as another log") }

  // A file that has got its name back has been dealt with up to here already, even if it was let
  // go.
  episodes = @episodes()
  extent = episodes.last_where(old => old.file == file.identity)?.progress.extent else Extent {}
  @live = Live { held: file, extent }

  // If it has lost the name again already, it's left for the next round, so that `live_files` stays
  // true.
  _ = @follow_live(is_first_look: true) catch e {
    return @note_problem("can't look at the log: {e}")
  }

  @note_problem(none)

  // What a new file starts with may be a header, or a copy of the old one.
  @set_new_grown(false)
}

// Takes up the files that a search has found, and that no log holds.
pub fn WatchedLog.take_up(
  edit self,
  found: [FoundFile],
  backlog: ByteCount?,
  history: History,
  folder: StateFolder,
) {
  // The service's own files count as the newer, so that a stranger's lines in the others don't
  // bring on a remedy.
  var problem: Text? = none
  for old in found.sorted_by(old => old.is_open_in_service) {
    @retire_found(old, backlog, history, folder) catch e {
      problem = "can't take up {old.path}: {e}"
    }
  }

  events.note_problem(edit @search_problem, @subject(), problem)
}

fn WatchedLog.retire_found(
  edit self,
  found: FoundFile,
  backlog: ByteCount?,
  history: History,
  folder: StateFolder,
) {
  // Its grace is the config's, and what it or the log already holds is neither growth nor use.
  claim before Retired.new(_, _, episode, _, timing) {
    timing == old @timing and episode.last_growth is none and not episode.has_new_grown
  }

  file = found.open() else return

  // A file that still has a name keeps its earlier lines.
  limit: ByteCount? = if found.is_deleted { backlog } else { 0 }
  new_name = retired.rescue_name(@service, @path, file.identity)
  Beginning { rescue, rescue_name, passed_over } =
    take history.begin_rescue(file, limit, new_name, folder)
  episode = Episode {
    file: file.identity,
    retired_at: Clock.now(),
    was_found: true,
    passed_over,
    rescue_name,
    progress: rescue.progress,
    is_deleted: found.is_deleted,
    old_writers: found.pids,
  }

  @retired.push(Retired.new(file, rescue, episode, @subject(), @timing))
  events.announce(@subject(), "found {found.description()}")
}

pub fn WatchedLog.holds(self, file: Identity) -> Bool {
  (@live_file() is some(live) and live.has_inode_of(file))
    or @retired.any(old => old.held.identity.has_inode_of(file))
}

// Returns the retired files, oldest first, and then the live one if there are any.
pub fn WatchedLog.retired_and_successor(self) -> List<Identity> {
  claim every index, file in @retired {
    index < result.size and result[index] == file.held.identity
  }

  claim if not @retired.is_empty() and @live_file() is some(live) {
    result.size == @retired.size + 1 and result[@retired.size] == live
  } else {
    result.size == @retired.size
  }

  var files = @retired.map(file => file.held.identity)
  if not files.is_empty() and @live_file() is some(successor) { files.push(successor) }
  files
}

// Whether a service that has these files open has left this retired one for a newer one. That may
// have been retired too, and then calls for remedies of its own if it grows.
pub spec fn WatchedLog.has_left(self, index: Int, in_use: [Identity]) -> Bool {
  0 <= index < @retired.size
    and not in_use.has(@retired[index].held.identity)
    and ((@live_file() is some(live) and in_use.has(live))
      or any newer in index + 1..@retired.size { in_use.has(@retired[newer].held.identity) })
}

pub fn WatchedLog.files_left(self, in_use: [Identity]) -> List<Identity> {
  claim every index, file in @retired {
    if @has_left(index, in_use) { result.has(file.held.identity) }
  }

  claim every left in result {
    any index, file in @retired { file.held.identity == left and @has_left(index, in_use) }
  }

  oldest_first = @retired_and_successor()
  newest_in_use = oldest_first.find_last_where(file => in_use.has(file)) else return []
  oldest_first[..newest_in_use].filter(file => not in_use.has(file))
}

// `in_use` has the files that the service has open, or is none if it can't be looked for.
pub fn WatchedLog.note_census(edit self, census: Census, in_use: List<Identity>?) {
  claim every file in @retired {
    every pid in file.episode.new_writers {
      @live_file() is some(live) and census.shows_writer(pid, live)
    }
  }

  successor = @live_file()
  left = @files_left(in_use else [])
  for edit file in @retired {
    file.note_census(census, successor)
    file.note_whereabouts(whereabouts(file.held.identity, in_use, left))
  }

  if @retired.is_empty() { return }
  have_writers_gone = @note_live_writers(census)
  if not (have_writers_gone or @retired.any(file => file.episode.sighting is :missed)) { return }

  // They may have written a last line since the latest look.
  @catch_up()
  for edit file in @retired {
    if have_writers_gone or file.episode.sighting is :missed { file.discount_dying_lines() }
  }
}

// Returns whether the live file has just lost its last writer.
fn WatchedLog.note_live_writers(edit self, census: Census) -> Bool {
  edit live = @live else return false
  earlier = replace(edit live.writers, census.pids_of(live.held.identity))
  not earlier.is_empty()
    and live.writers.is_empty()
    and not earlier.any(pid => census.may_have_missed(pid))
}

fn whereabouts(file: Identity, in_use: List<Identity>?, left: [Identity]) -> Whereabouts {
  files = in_use else return :unknown
  if files.has(file) { return :on_file }
  if left.has(file) { :on_newer_file } else { :on_neither }
}

pub fn WatchedLog.judge_and_release(edit self) {
  // Only a file whose lines have all been rescued is let go.
  claim before WatchedLog.end_episode(_, episode) {
    last Retired.is_finished(file) returned true and file.record() == episode
  }

  for edit file in @retired { file.judge() }
  while @retired.find_where(file => file.is_finished()) is some(index) {
    @end_episode(@retired.remove(index).record())
  }
}

// A file that has been given a log's name again is no longer the wrong one to write to.
pub fn WatchedLog.release_restored(edit self, live_files: Set<Identity>) {
  while @retired.find_where(file => live_files.has(file.held.identity)) is some(index) {
    @end_episode(@retired.remove(index).record_as_restored())
  }
}

fn WatchedLog.end_episode(edit self, take episode: Episode) {
  claim if episode.silence.is_alarming or has_alarm(old @past) { has_alarm(@past) }
  claim @past.last() is some(ended) and ended.ended_at is not none

  lines = episode.progress.lines.with_noun("line", "lines")
  events.announce(@subject(), "{episode.standing.label}, with {lines} rescued")
  episode.ended_at = episode.ended_at else Clock.now()
  if @past.size >= max_past_episodes { @dropped.push(forget_one(edit @past)) }
  @past.push(episode)
}

spec fn has_alarm(episodes: [Episode]) -> Bool {
  any episode in episodes { episode.silence is :suspected | :confirmed }
}

// Rotations that needed no remedy are forgotten first, and those that raise an alarm last.
fn forget_one(edit past: List<Episode>) -> Episode {
  require past.size >= 2
  claim has_alarm(past) == has_alarm(old past)

  index = past.find_where(old => old.attempts.is_empty() and not old.silence.is_alarming)
    else past.find_where(old => not old.silence.is_alarming)
    else 0
  past.remove(index)
}

fn WatchedLog.note_problem(edit self, take problem: Text?) {
  events.note_problem(edit @problem, @subject(), problem)
}

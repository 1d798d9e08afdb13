// What the looks and the censuses have shown of whether a retired file is still in use.
import ./standing { Openness }
import ./state { Episode }

pub type Activity {
  held_since: MonotonicTime,
  grew_at: MonotonicTime?,
  // Whether it has had late growth that the ladder has forgotten, since it wasn't the service's.
  pub readonly has_stray_growth: Bool = false,
  pub readonly has_had_census: Bool = false,
  // How many censuses in a row have found no writer since the file last grew, and how many in a row
  // have been complete.
  pub readonly empty_censuses: Int = 0,
  complete_censuses: Int = 0,
}

pub fn Activity.new(now: MonotonicTime, has_just_grown: Bool) -> Activity {
  Activity { held_since: now, grew_at: if has_just_grown { some(now) } else { none } }
}

pub fn Activity.note_growth(edit self, now: MonotonicTime) {
  (@grew_at, @empty_censuses) = (now, 0)
}

pub fn Activity.note_stray_growth(edit self) { @has_stray_growth = true }
pub fn Activity.forget_stray_growth(edit self) { @has_stray_growth = false }

pub fn Activity.note_census(edit self, has_writer: Bool, is_complete: Bool) {
  @has_had_census = true
  @empty_censuses = if has_writer { 0 } else { @empty_censuses + 1 }
  @complete_censuses = if is_complete { @complete_censuses + 1 } else { 0 }
}

pub fn Activity.has_grown_within(self, time: Duration) -> Bool {
  @grew_at is some(at) and Clock.monotonic() - at < time
}

// One census can miss a process that forks and exits while it's being taken, or that writes a last
// line after the latest look. So it takes two, with no growth between them.
pub fn Activity.has_no_writer_in_sight(self) -> Bool { @empty_censuses >= 2 }

pub fn Activity.has_no_hidden_writer(self, hold: Duration) -> Bool {
  @complete_censuses >= 2 or Clock.monotonic() - (@grew_at else @held_since) >= hold
}

pub fn Activity.openness(self, episode: Episode, hold: Duration) -> Openness {
  if not @has_had_census { return :unknown }
  if not episode.old_writers.is_empty() { return :open }
  if not @has_no_writer_in_sight() { return :unknown }
  if episode.is_vacated or @has_no_hidden_writer(hold) { :closed } else { :unknown }
}

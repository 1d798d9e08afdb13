// The "stopped writing" alarm, which says that a remedy has silenced a service. One that's killed
// closes the old file too, but never writes to the log again.
//
// Each rotation has an alarm of its own, in its `silence` and `has_written_elsewhere`. Only this
// module changes those. The alarm is raised
// - when a rotation that has had a remedy is judged as stopped (`note_judgment`),
// - or is lost or restored with no sign of the service (`note_cut_short`),
// - or when the service is gone at the end of a command's wait (`end_vigil`).
// It's ended by
// - a write to the log (`note_log_write`),
// - a switch that comes before the rotation has ended (`note_judgment`),
// - or a write to another log, with the service back on this one (`note_service_write` and
//   `note_reopened`).
import json { Json }
import ./standing { Standing }
import ./state { Episode }

pub table Silence | is_alarming: Bool {
  // It has had no remedy, or there's been a sign of life since.
  absent          | false
  // The log hasn't been written to since a remedy,
  possible        | false
  // and the old file was closed, lost or restored with no sign of the service,
  suspected       | true
  // and it stayed that way until the remedy's time was up. A death in a vigil comes straight here.
  confirmed       | true
}

pub Silence is Json

// The remedy may kill the service, so only what's written from here on is a sign of life.
pub fn note_remedy(edit episode: Episode) {
  if episode.silence is :absent { episode.silence = :possible }
  episode.has_written_elsewhere = false
}

pub fn note_judgment(edit episode: Episode) {
  episode.silence = after_judging(episode.silence, episode.standing, episode.ended_at is not none)
}

pub table after_judging(silence: Silence, standing: Standing, has_ended: Bool) -> Silence {
  :absent or :confirmed | _         | _     => silence
  _                     | :stopped  | true  => :confirmed
  _                     | :stopped  | false => :suspected
  _                     | :switched | _     => :absent
  _                     | _         | _     => silence
}

// A stop raises the alarm exactly if it follows a remedy. Judging only ends it for a switch that
// comes before the rotation has ended.
claim every silence: Silence, standing: Standing, has_ended: Bool {
  after_judging(silence, standing, has_ended).is_alarming == match standing {
    :stopped => silence is not :absent
    :switched => silence is :confirmed
    else => silence.is_alarming
  }
}

// A rotation that's lost or restored isn't judged again, so this is its last chance of an alarm.
// `has_writer` says whether anyone is seen on the log.
pub fn note_cut_short(edit episode: Episode, has_writer: Bool) {
  is_service_seen = has_writer and not episode.sighting.is_missing
  if episode.silence is :possible and not is_service_seen { episode.silence = :suspected }
}

// A command can kill the service even after a switch, so its wait is also a vigil. A write to any
// of the service's logs ends that early. Otherwise the service is looked for at `until`.
//
// This only says when, by a clock that doesn't survive a restart. Which rotations it's for is saved
// with them, as `Attempt.is_under_vigil`, and a restart makes a new Vigil from that.
pub data Vigil { from: MonotonicTime, until: MonotonicTime }

pub fn Vigil.is_ended_by(self, write: Write, now: MonotonicTime) -> Bool {
  not write.is_start_of_file and now >= @from
}

// Returns whether the death is put down to a command that counted for this rotation.
pub fn end_vigil(edit episode: Episode, has_died: Bool) -> Bool {
  claim result == (has_died and any attempt in old episode.attempts { attempt.is_under_vigil })
  claim episode.silence == if result { :confirmed } else { old episode.silence }

  if not episode.attempts.any(attempt => attempt.is_under_vigil) { return false }
  for edit attempt in episode.attempts { attempt.is_under_vigil = false }
  if has_died {
    (episode.silence, episode.has_written_elsewhere) = (:confirmed, false)
  }

  has_died
}

pub data Write { is_start_of_file: Bool }

// What a new file starts with may be a header, or the last words of a service that failed to start.
// So that doesn't count until the remedy's time is up.
fn Write.is_sign_of_life(self, silence: Silence) -> Bool {
  not @is_start_of_file or silence is :confirmed
}

pub fn note_log_write(edit episode: Episode, write: Write) {
  if write.is_sign_of_life(episode.silence) { episode.silence = :absent }
}

// The write may be to any of the service's logs. One to this log has ended the alarm already. One
// that comes before the alarm may be a dying service's.
pub fn note_service_write(edit episode: Episode, write: Write) {
  if episode.silence.is_alarming and write.is_sign_of_life(episode.silence) {
    episode.has_written_elsewhere = true
  }
}

// Whether its alarm ends as soon as the service is seen with the log open.
pub fn awaits_reopening(episode: Episode) -> Bool {
  episode.silence.is_alarming and episode.has_written_elsewhere
}

pub fn note_reopened(edit episode: Episode) {
  claim episode
    == if old episode.silence is :suspected | :confirmed and old episode.has_written_elsewhere {
      Episode { ..old episode, silence: :absent }
    } else {
      old episode
    }

  if awaits_reopening(episode) { episode.silence = :absent }
}

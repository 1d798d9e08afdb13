// Records what costs a remedy the credit for a switch: that the file grew after its wait
// (`was_outlasted`), or that it left the service stopped (`was_left_stopped`). `report.verdict`
// reads those.
import ./state { Episode }

// `is_late` says whether the look came after the wait of the file's latest remedy. As for the
// ladder, it takes two late looks to show late growth.
pub fn note_look(edit episode: Episode, has_grown: Bool, is_late: Bool) {
  edit attempt = episode.attempts.last() else return
  if has_grown and attempt.is_wait_over { attempt.was_outlasted = true }
  if is_late and not attempt.is_running { attempt.is_wait_over = true }
}

// A new remedy doesn't answer for an earlier one's stop.
pub fn note_remedy(edit episode: Episode) { episode.was_left_stopped = false }

// `has_stopped` says that the rotation is stopped, and its time to reopen is up. A service that's
// missing after the wait costs the remedy its credit before that, even within the grace.
pub fn note_judgment(edit episode: Episode, has_stopped: Bool) {
  is_wait_over = episode.attempts.last()?.is_wait_over == true
  if has_stopped or (is_wait_over and is_without_service(episode)) {
    episode.was_left_stopped = true
  }
}

// Strangers can keep a rotation from reading as stopped.
pub fn is_without_service(episode: Episode) -> Bool {
  episode.standing is :stopped or (episode.standing is not :switched and episode.sighting is :gone)
}

// The service was gone at the end of a vigil. A settled rotation keeps its result even so.
pub fn note_death(edit episode: Episode) {
  if not episode.is_settled() { episode.was_left_stopped = true }
}

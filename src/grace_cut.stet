// What the deleted limit does to one file's grace. It only hurries the remedies, so for anything
// else the file still has the grace that it would have had.
import ./ladder { Ladder }
import ./state { Episode }

pub type GraceCut {
  // Whether the service was on a newer file alone when it was last looked for.
  pub readonly is_left: Bool = false,
  // When the grace would have ended, if it was cut short.
  full_grace_end: MonotonicTime = MonotonicTime.distant_past(),
}

pub fn GraceCut.new() -> GraceCut { GraceCut {} }
pub fn GraceCut.set_left(edit self, is_left: Bool) { @is_left = is_left }

// A file that the service has left keeps its grace, since no remedy could follow, and
// `Retired.excuse_growth` would start the grace over at every poll.
pub fn GraceCut.can_cut(self, ladder: Ladder, end: MonotonicTime) -> Bool {
  ladder.deadline > end and not @is_left
}

pub fn GraceCut.cut(edit self, edit ladder: Ladder, end: MonotonicTime) {
  @full_grace_end = ladder.deadline
  ladder.bring_forward(end)
}

// A service that has had no remedy keeps its whole grace to open the new file.
pub fn GraceCut.time_to_reopen(self, ladder: Ladder, episode: Episode) -> MonotonicTime {
  if episode.attempts.is_empty() { max(ladder.deadline, @full_grace_end) } else { ladder.deadline }
}

// A writer that no census can show, as on another machine, has its lines rescued until the grace
// ends. Cutting that short mustn't lose them.
pub fn GraceCut.is_owed_grace(self, episode: Episode) -> Bool {
  episode.standing is :stopped and not episode.is_vacated and Clock.monotonic() < @full_grace_end
}

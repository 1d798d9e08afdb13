// Decides what time a saved remedy gets after a restart of the watcher. How much of it has passed
// isn't known, so it gets all of it again.
import ./config { Remedy }
import ./silence { Vigil }
import ./state { Attempt }

// The time until a remedy's wait begins, and the wait itself.
data Allowance { delay: Duration, wait: Duration }

// Returns none for a remedy that the config has changed, which counts as not tried.
fn allowance(attempt: Attempt, remedies: [Remedy], may_be_running: Bool) -> Allowance? {
  remedy = try remedies.get(attempt.step)
  if remedy.name() != attempt.remedy { return none }
  Allowance {
    delay: if may_be_running { remedy.timeout.length } else { 0s },
    wait: remedy.wait.length,
  }
}

fn has_unseen_end(attempt: Attempt) -> Bool { attempt.is_running or attempt.is_end_unseen }

// A file that has outlasted a command has already given it the whole timeout. Giving that again at
// every restart would only hold up the next remedy.
pub fn wait_end(attempt: Attempt, remedies: [Remedy], now: MonotonicTime) -> MonotonicTime? {
  may_be_running = has_unseen_end(attempt) and not attempt.was_outlasted
  Allowance { delay, wait } = try allowance(attempt, remedies, may_be_running)
  now + delay + wait
}

// A vigil gets the timeout even then. It's for the whole service, and one file's growth doesn't
// show that the command has ended. Looking too soon could take a restart in progress for a death.
pub fn vigil(attempt: Attempt, remedies: [Remedy], now: MonotonicTime) -> Vigil? {
  Allowance { delay, wait } = try allowance(attempt, remedies, has_unseen_end(attempt))
  Vigil { from: now + delay, until: now + delay + wait }
}

pub spec fn is_in_config(attempt: Attempt, remedies: [Remedy]) -> Bool {
  attempt.step < remedies.size and remedies[attempt.step].name() == attempt.remedy
}

// Whether `until` leaves the remedy all of its wait, and before that all of its timeout if its
// command may be running.
pub spec fn has_time_again(
  attempt: Attempt,
  remedies: [Remedy],
  now: MonotonicTime,
  until: MonotonicTime,
) -> Bool {
  if is_in_config(attempt, remedies) {
    remedy = remedies[attempt.step]
    until >= now + remedy.wait.length
      and if (attempt.is_running or attempt.is_end_unseen) and not attempt.was_outlasted {
        until >= now + remedy.timeout.length + remedy.wait.length
      }
  }
}

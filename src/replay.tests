import ./config { Period }

const now = MonotonicTime.distant_past()

const remedies = [
  Remedy { run: ["restart"], wait: Period { length: 14s }, timeout: Period { length: 40s } },
]

const ended = Attempt { step: 0, remedy: "restart", at: Moment.epoch(), is_running: false }

test "a remedy that the config has changed or dropped gets no time" {
  attempt = each(Attempt { ..ended, remedy: "reload" }, Attempt { ..ended, step: 1 })
  expect wait_end(attempt, remedies, now) is none and vigil(attempt, remedies, now) is none
}

test "one that was seen to end gets its wait" {
  expect wait_end(ended, remedies, now) == now + 14s
  expect vigil(ended, remedies, now) == Vigil { from: now, until: now + 14s }
}

test "one that wasn't gets its timeout too, which only a vigil keeps once it's been outlasted" {
  unseen = each(Attempt { ..ended, is_running: true }, Attempt { ..ended, is_end_unseen: true })
  was_outlasted = each(false, true)
  attempt = Attempt { ..unseen, was_outlasted }
  expect wait_end(attempt, remedies, now) == now + if was_outlasted { 14s } else { 54s }
  expect vigil(attempt, remedies, now) == Vigil { from: now + 40s, until: now + 54s }
}

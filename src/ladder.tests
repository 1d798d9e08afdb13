fn at(second: Int) -> MonotonicTime { MonotonicTime.distant_past() + 1s * second }

// Each look is a second and a size.
fn Ladder.observe_all(edit self, looks: [(Int, Size)]) {
  for (second, size) in looks { @observe(Look { at: at(second), size }) }
}

fn step_after(looks: [(Int, Size)]) -> Size? {
  var ladder = Ladder.new(at(10))
  ladder.observe_all(looks)
  due_step([ladder], 2)
}

test "only growth that certainly came after the deadline calls for a remedy" {
  expect step_after([]) is none
  expect step_after([(0, 5), (10, 5), (9999, 5)]) is none
  expect step_after([(0, 5), (9, 50), (11, 500), (12, 500)]) is none
  expect step_after([(10, 5), (11, 6)]) == 0
}

test "a file that shrinks hasn't grown, until it's written to again" {
  expect step_after([(10, 50), (11, 0)]) is none
  expect step_after([(10, 50), (11, 0), (12, 1)]) == 0
}

test "each remedy gets its time, and there's nothing after the last" {
  var ladder = Ladder.new(at(0))
  ladder.note_remedy(0, at(10))
  ladder.observe_all([(8, 1), (9, 2), (10, 3)])
  expect due_step([ladder], 2) is none
  ladder.observe_all([(11, 4)])
  expect due_step([ladder], 2) == 1

  ladder.note_remedy(1, at(20))
  ladder.observe_all([(20, 5), (21, 6)])
  expect ladder.is_overdue and due_step([ladder], 2) is none
}

test "a newer file starts with the gentlest remedy, whatever an older one has had" {
  var older = Ladder.new(at(0)), newer = Ladder.new(at(0))
  older.note_remedy(0, at(0))
  older.note_remedy(1, at(0))
  newer.note_remedy(1, at(0))
  older.observe_all([(1, 1), (2, 2)])
  newer.observe_all([(1, 1), (2, 2)])
  expect due_step([older], 3) == 2 and due_step([older, newer], 3) == 0
}

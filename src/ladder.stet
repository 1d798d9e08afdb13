// Decides when a retired file calls for a remedy, and for which one. Remedies are numbered from 0,
// the gentlest.
must only panic explicitly

// The file had this size at some moment that's no earlier than `at`.
pub data Look { at: MonotonicTime, size: Size }

// How far up the remedies one retired file has come.
pub type Ladder {
  // Every remedy below this one has been tried since the file was retired.
  pub readonly next_step: Size = 0,
  // When the service's time to switch runs out.
  pub readonly deadline: MonotonicTime,
  // Whether the file has grown since the deadline.
  pub readonly is_overdue: Bool = false,
  // The size at the latest look, unless that was before the deadline.
  late_size: Size? = none,
  // The looks since the service was last given time.
  pub readonly looks: ProofOnly<List<Look>> = proof_only([]),
}
  claim @is_overdue == grew_after(@looks, @deadline)
  claim @late_size
    == if @looks.last() is some(look) and look.at >= @deadline { some(look.size) } else { none }

// Growth between an early look and a late one may have come before the deadline, so it takes two
// late looks to show growth after it.
pub spec fn grew_after(looks: [Look], deadline: MonotonicTime) -> Bool {
  any i in 1..looks.size {
    looks[i - 1].at >= deadline and looks[i].size > looks[i - 1].size
  }
}

pub fn Ladder.new(deadline: MonotonicTime) -> Ladder {
  claim result.next_step == 0 and result.deadline == deadline and result.looks.is_empty()

  Ladder { deadline }
}

pub fn Ladder.observe(edit self, look: Look) {
  claim @looks == old @looks + [look]
  claim @next_step == old @next_step and @deadline == old @deadline

  if @late_size is some(size) and look.size > size { @is_overdue = true }
  @late_size = if look.at >= @deadline { look.size } else { none }
  @looks = proof_only(@looks + [look])
}

// Gives the service until this time at least, and forgets the growth so far.
pub fn Ladder.give_time(edit self, until: MonotonicTime) {
  claim @deadline == max(old @deadline, until) and @looks.is_empty()
  claim @next_step == old @next_step

  self = Ladder { next_step: @next_step, deadline: max(@deadline, until) }
}

// Only growth that's seen from here on counts, so a quiet service stays in the clear.
pub fn Ladder.bring_forward(edit self, deadline: MonotonicTime) {
  claim @deadline == deadline and @looks.is_empty() and @next_step == old @next_step

  self = Ladder { next_step: @next_step, deadline }
}

// Notes that the service has been given a remedy, perhaps on account of another file. A remedy that
// is out of turn for this file gets its time too, but doesn't count as a step.
pub fn Ladder.note_remedy(edit self, step: Size, until: MonotonicTime) {
  require step < 1 << 56
  claim @next_step == if step == old @next_step { step + 1 } else { old @next_step }
  claim @deadline >= until and @looks.is_empty()

  if step == @next_step { @next_step += 1 }
  @give_time(until)
}

pub spec fn calls_for(ladder: Ladder, step: Int) -> Bool {
  ladder.next_step == step and grew_after(ladder.looks, ladder.deadline)
}

// Returns the gentlest remedy that one of a service's retired files calls for.
pub fn due_step(ladders: [Ladder], remedy_count: Size) -> Size? {
  claim if result is some(step) {
    step < remedy_count and any ladder in ladders { calls_for(ladder, step) }
  }

  claim every ladder in ladders {
    if ladder.next_step < remedy_count and calls_for(ladder, ladder.next_step) {
      result is some(step) and step <= ladder.next_step
    }
  }

  // A quiet service is left alone, however long it stays quiet.
  claim if every ladder in ladders { is_quiet(ladder.looks) } { result is none }

  // So is one that's still within its time, however much it writes.
  claim if every ladder in ladders { is_early(ladder.looks, ladder.deadline) } { result is none }

  due = ladders.filter(ladder => ladder.is_overdue and ladder.next_step < remedy_count)
  due.min_by(ladder => ladder.next_step)?.next_step
}

spec fn is_quiet(looks: [Look]) -> Bool {
  every look in looks { look.size == looks[0].size }
}

spec fn is_early(looks: [Look], deadline: MonotonicTime) -> Bool {
  every look in looks { look.at < deadline }
}

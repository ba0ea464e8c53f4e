// What the counts in the slots and the ranking stand for, whatever the answers are. None of this is
// compiled.

part of parking

// Each parked instruction knows how many are waiting for it, and the ranking has each question's
// number of parked `ask`s.
spec fn State.is_counted(self, linked: Linked) -> Bool {
  @slots.size == linked.program.code.size
    and @codes.size == linked.asks.count()
    and @released.size == 0
    and ranks(@ranking, linked, parked_in(@slots))
    and every at, slot in @slots {
      if slot.waiters > 0 {
        slot.waiters == linked.waiters_of(at, parked_in(@slots))
      } else {
        slot.pending == 0
      }
    }
}

spec fn ranks(ranking: Ranking, linked: Linked, marks: [Bool]) -> Bool {
  ranking.counts.size == linked.asks.count() and every question, count in ranking.counts {
    count == marked(linked.asks.row_or_empty(question), marks)
  }
}

spec fn parked_in(slots: [Slot]) -> [Bool] {
  opaque

  claim result.size == slots.size and every at, slot in slots { result[at] == (slot.waiters > 0) }

  slots.map(slot => slot.waiters > 0)
}

// How many of the addresses in a row are marked.
spec fn marked(row: [u32], marks: [Bool]) -> Int {
  opaque

  claim 0 <= result <= row.size and (result > 0) == any item in row { marks.get(item) == true }

  row.count(item => marks.get(item) == true)
}

// How many wait for an instruction, if the marked ones are waiting. The caller waits for a
// `conclude`.
spec fn Linked.waiters_of(self, at: Int, marks: [Bool]) -> Int {
  marked(@users.row_or_empty(at), marks) + Int(@program.code.get(at) is some(:conclude(_)))
}

spec fn Linked.operands_of(self, at: Int) -> [u32] { @program.operands.row_or_empty(at) }

spec fn Linked.rule_at(self, at: Int) -> Int { rule_of(@program.rule_starts, at) }

spec fn asks_for(program: Program, at: Int, question: Int) -> Bool {
  program.code.get(at) is some(:ask(ask)) and ask.question == question
}

proof fn marks_differ_at(row: [u32], more: [Bool], fewer: [Bool], at: Int) {
  require every item in row {
    item == at or (more.get(item) == true) == (fewer.get(item) == true)
  }

  require more.get(at) == true, fewer.get(at) != true

  claim marked(row, more) == marked(row, fewer) + occurrences(row, at)
}

proof fn marks_agree(row: [u32], first: [Bool], second: [Bool]) {
  require every item in row { (first.get(item) == true) == (second.get(item) == true) }

  claim marked(row, first) == marked(row, second)
}

// What one more mark adds to each count.
proof fn one_more_mark(linked: Linked, more: [Bool], fewer: [Bool], at: Int) {
  require more.size == fewer.size, 0 <= at < more.size, more[at], not fewer[at]
  require every other in 0..more.size { other == at or more[other] == fewer[other] }

  claim every other in 0..linked.program.code.size {
    linked.waiters_of(other, more)
      == linked.waiters_of(other, fewer) + occurrences(linked.operands_of(at), other)
  } by {
    marks_differ_at(linked.users.row_or_empty(other), more, fewer, at)
  }

  claim every other in 0..linked.program.code.size {
    linked.waiters_of(other, more) <= u32.max_value()
  } by {
    users_follow(linked, other)
  }

  claim every question in 0..linked.asks.count() {
    marked(linked.asks.row_or_empty(question), more)
      == marked(linked.asks.row_or_empty(question), fewer)
        + Int(asks_for(linked.program, at, question))
  } by {
    marks_differ_at(linked.asks.row_or_empty(question), more, fewer, at)
  }
}

// An instruction's users are those that have it as an operand, so they come later in its rule.
proof fn users_follow(linked: Linked, at: Int) {
  require 0 <= at < linked.program.code.size

  claim every user in linked.users.row_or_empty(at) {
    at < user < linked.program.code.size
      and linked.rule_at(user) == linked.rule_at(at)
      and occurrences(linked.operands_of(user), at) > 0
      and (linked.program.code[user] is :within(_) | :outside(_))
        == (linked.program.code[at] is :ask(_))
      and linked.program.code[user] is not :ask(_)
      and linked.program.code[at] is not :conclude(_)
  } by {
    prove occurrences(linked.users.row_or_empty(at), user) > 0
  }
}

// Nothing in a rule is parked unless its `conclude` is.
proof fn parked_up_to_the_end(state: State, linked: Linked, at: Int) {
  require state.is_counted(linked), 0 <= at < state.slots.size, state.slots[at].waiters > 0
  decreases state.slots.size - at

  claim state.slots.get(linked.program.end_of(linked.rule_at(at))) is some(slot)
    and slot.waiters > 0

  users_follow(linked, at)
  if linked.users.row_or_empty(at).first_where(user => parked_in(state.slots).get(user) == true)
      is some(user) {
    parked_up_to_the_end(state, linked, user)
  }
}

spec fn State.is_clear(self, linked: Linked, rule: Int) -> Bool {
  every at, slot in @slots {
    if linked.rule_at(at) == rule { slot.waiters == 0 }
  }
}

// Whether the slots of every other rule are as they were.
spec fn State.differs_in(self, earlier: State, linked: Linked, rule: Int) -> Bool {
  @slots.size == earlier.slots.size
    and every at, slot in @slots { linked.rule_at(at) == rule or slot == earlier.slots[at] }
}

spec fn State.has_replies_of(self, other: State) -> Bool {
  @codes == other.codes and @ranking.is_retired == other.ranking.is_retired
}

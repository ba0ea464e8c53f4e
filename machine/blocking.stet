// Why the parked `ask`s are exactly what blocks each rule. None of this is compiled.

part of parking

// The number of rules that a question blocks.
internal spec fn blocked_count(program: Program, question: Int, codes: [Int?]) -> Int {
  range_list(0, program.rule_count()).count(rule => is_blocked(program, rule, question, codes))
}

internal spec fn is_blocked(program: Program, rule: Int, question: Int, codes: [Int?]) -> Bool {
  program.waits_for(program.end_of(rule), question, codes)
}

spec fn State.has_parked_ask(self, linked: Linked, rule: Int, question: Int) -> Bool {
  any at, slot in @slots {
    slot.waiters > 0 and linked.rule_at(at) == rule and asks_for(linked.program, at, question)
  }
}

proof fn parked_is_unknown(state: State, linked: Linked, at: Int) {
  require state.is_valid(linked), 0 <= at < state.slots.size, state.slots[at].waiters > 0
  decreases at

  claim linked.program.truth_at(at, state.codes) == :unknown
  claim every operand in linked.operands_of(at) {
    (state.slots[operand].waiters > 0)
      == (linked.program.truth_at(operand, state.codes) == :unknown)
  }

  prove every operand in linked.operands_of(at) {
    if state.slots[operand].waiters > 0 {
      linked.program.truth_at(operand, state.codes) == :unknown
    }
  } by {
    parked_is_unknown(state, linked, operand)
  }
}

proof fn blocker_is_parked(state: State, linked: Linked, question: Int, at: Int) {
  require state.is_valid(linked), 0 <= at < state.slots.size, state.slots[at].waiters > 0
  require linked.program.waits_for(at, question, state.codes)
  decreases at

  claim state.has_parked_ask(linked, linked.rule_at(at), question)

  if linked.operands_of(at)
        .first_where(operand => linked.program.waits_for(operand, question, state.codes))
      is some(operand) {
    blocker_is_parked(state, linked, question, operand)
  }
}

proof fn parked_is_a_blocker(state: State, linked: Linked, question: Int, at: Int) {
  require state.is_valid(linked), 0 <= at < state.slots.size, state.slots[at].waiters > 0
  require linked.program.waits_for(at, question, state.codes)
  decreases state.slots.size - at

  claim is_blocked(linked.program, linked.rule_at(at), question, state.codes)

  users_follow(linked, at)
  if linked.users.row_or_empty(at).first_where(user => parked_in(state.slots).get(user) == true)
      is some(user) {
    parked_is_unknown(state, linked, user)
    parked_is_a_blocker(state, linked, question, user)
  }
}

proof fn blockers_are_parked_asks(state: State, linked: Linked, rule: Int, question: Int) {
  require state.is_valid(linked), 0 <= rule < linked.program.rule_count()

  claim is_blocked(linked.program, rule, question, state.codes)
    == state.has_parked_ask(linked, rule, question)

  end = linked.program.end_of(rule)
  prove state.is_right_at(linked, end, none) and linked.rule_at(end) == rule
  if is_blocked(linked.program, rule, question, state.codes) {
    blocker_is_parked(state, linked, question, end)
  }

  prove every at, slot in state.slots {
    if slot.waiters > 0 and asks_for(linked.program, at, question) {
      is_blocked(linked.program, linked.rule_at(at), question, state.codes)
    }
  } by {
    parked_is_a_blocker(state, linked, question, at)
  }
}

proof fn counts_are_right(state: State, linked: Linked) {
  require state.is_valid(linked)

  claim every question, count in state.ranking.counts {
    count == blocked_count(linked.program, question, state.codes)
  } by {
    counts_are_right_below(state, linked, question, linked.program.rule_count())
  }
}

// A rule has at most one `ask` for the question, so each adds 1 to both counts or to neither.
proof fn counts_are_right_below(state: State, linked: Linked, question: Int, limit: Int) {
  require state.is_valid(linked), 0 <= question < linked.asks.count()
  require 0 <= limit <= linked.program.rule_count()
  decreases limit

  spec asks = linked.asks.row_or_empty(question)
  spec more = parked_in(state.slots)[..linked.program.rule_starts[limit]]

  claim marked(asks, more)
    == range_list(0, limit).count(rule => is_blocked(linked.program, rule, question, state.codes))

  if limit == 0 { return }

  rule = limit - 1
  fewer = parked_in(state.slots)[..linked.program.rule_starts[rule]]
  counts_are_right_below(state, linked, question, rule)
  blockers_are_parked_asks(state, linked, rule, question)
  prove every at in asks {
    asks_for(linked.program, at, question)
      and is_sound_at(linked.program, at, linked.asks.count())
      and (linked.rule_at(at) == rule) == (fewer.size <= at < more.size)
  }

  if asks.first_where(at => at >= fewer.size and more.get(at) == true) is some(found) {
    prove every at in asks {
      if fewer.size <= at < more.size { linked.program.code[at] == linked.program.code[found] }
    }

    marks_differ_at(asks, more, fewer, found)
  } else {
    marks_agree(asks, more, fewer)
    prove every at in 0..state.slots.size {
      if asks_for(linked.program, at, question) { asks.has(u32(at)) }
    }
  }
}

// Why what's parked and concluded is right for the answers. None of this is compiled.

part of parking

// What's true of a state between one reply or withdrawal and the next.
internal spec fn State.is_valid(self, linked: Linked) -> Bool {
  @is_resuming(linked, none) and @settled.size == 0
}

// The same, except that instructions may still be waiting for a question that has just been
// answered, and those on the stack may be settled.
spec fn State.is_resuming(self, linked: Linked, answered: Int?) -> Bool {
  @is_counted(linked)
    and @concludes_only_rules(linked)
    and every at in 0..@slots.size { @is_right_at(linked, at, answered) }
}

spec fn State.concludes_only_rules(self, linked: Linked) -> Bool {
  every rule: Int {
    if @concluded.has(rule) { 0 <= rule < linked.program.rule_count() }
  }
}

spec fn State.is_right_at(self, linked: Linked, at: Int, answered: Int?) -> Bool {
  slot = @slots.get(at) else return false
  instruction = linked.program.code.get(at) else return false
  if instruction is :conclude(rule) {
    truth = linked.program.truth_at(at, @codes)
    if @concluded.has(rule) != (slot.waiters == 0 and truth == :holds) { return false }
    if slot.waiters == 0 and truth == :unknown { return false }
  }

  if slot.waiters == 0 { return true }

  operands = linked.operands_of(at)
  parked = parked_in(@slots)
  match instruction {
    :ask(ask) => slot.pending == 0
      and (@codes.get(ask.question) is some(none) or answered == Int(ask.question))
    :within(_) | :outside(_) => slot.pending == 1 and operands is [ask] and parked.get(ask) == true
    :all | :any | :conclude(_) => if slot.pending == 0 {
      occurrences(@settled, at) > 0
    } else {
      slot.pending == marked(operands, parked) and every operand in operands {
        parked.get(operand) == true
          or linked.program.truth_at(operand, @codes) == instruction.neutral()
      }
    }
  }
}

// Whether an instruction has just been found to hold, or not to.
spec fn State.may_settle(self, linked: Linked, at: Int, holds: Bool) -> Bool {
  linked.program.code.get(at) is some(instruction)
    and instruction is not :ask(_)
    and linked.program.truth_at(at, @codes) == if holds { Truth.holds } else { :ruled_out }
}

// What `tell_users` leaves pending, for an instruction that was told so many times.
spec fn pending_after(pending: Int, instruction: Instruction, holds: Bool, times: Int) -> Int {
  if times > 0 and (instruction is :any) == holds { 0 } else { max(pending - times, 0) }
}

// What `tell_users` does to the slots and the stack.
spec fn is_telling(
  slots: [Slot],
  settled: [u32],
  earlier: [Slot],
  earlier_settled: [u32],
  code: [Instruction],
  users: [u32],
  holds: Bool,
) -> Bool {
  slots.size == earlier.size
    and code.size == slots.size
    and earlier_settled.is_prefix_of(settled)
    and (every position in earlier_settled.size..settled.size {
      slots.get(settled[position]) is some(slot)
        and slot.pending == 0
        and earlier[settled[position]].pending > 0
    })
    and every at, slot in slots {
      slot.waiters == earlier[at].waiters
        and slot.pending
          == pending_after(earlier[at].pending, code[at], holds, occurrences(users, at))
        and (slot.pending > 0 or earlier[at].pending == 0 or occurrences(settled, at) > 0)
    }
}

spec fn parks_no_more(slots: [Slot], earlier: [Slot]) -> Bool {
  slots.size == earlier.size
    and every at, slot in slots { slot.waiters == 0 or earlier[at].waiters > 0 }
}

spec fn State.keeps_others_right(self, earlier: State, linked: Linked, rule: Int) -> Bool {
  every at in 0..@slots.size {
    if linked.rule_at(at) != rule and earlier.is_right_at(linked, at, none) {
      @is_right_at(linked, at, none)
    }
  }
}

// What `release` does to the slots.
spec fn is_release(slots: [Slot], earlier: [Slot], linked: Linked, first: Int) -> Bool {
  slots.size == earlier.size and every at, slot in slots {
    if slot.waiters > 0 {
      at != first and earlier[at].waiters > 0 and slot.pending == earlier[at].pending
    } else {
      earlier[at].waiters == 0 or at == first or linked.waiters_of(at, parked_in(slots)) == 0
    }
  }
}

// One pass of `settle` takes `first` off the stack, tells its users and releases it. This shows
// that any one instruction is still right after that.
proof fn settling_is_right(
  before: State,
  told: [Slot],
  after: State,
  linked: Linked,
  first: Int,
  holds: Bool,
  answered: Int?,
  at: Int,
) {
  require before.is_counted(linked), after.is_counted(linked), after.codes == before.codes
  require 0 <= at < before.slots.size, before.is_right_at(linked, at, answered)
  require before.may_settle(linked, first, holds), before.slots[first].waiters > 0
  require is_release(after.slots, told, linked, first)
  require every other, slot in told { slot.waiters == before.slots[other].waiters }
  require told[at].pending == pending_after(
    before.slots[at].pending,
    linked.program.code[at],
    holds,
    occurrences(linked.operands_of(at), first),
  )
  require at == first
    or occurrences(after.settled, at) > 0
    or (occurrences(before.settled, at) == 0
      and (told[at].pending > 0 or before.slots[at].pending == 0))
  require every rule: Int {
    after.concluded.has(rule)
      == (before.concluded.has(rule)
        or (holds and linked.program.code[first] is :conclude(number) and number == rule))
  }

  claim after.is_right_at(linked, at, answered)

  prove is_sound_at(linked.program, at, linked.asks.count())

  operands = linked.operands_of(at)
  if after.slots[at].waiters > 0 {
    prove every operand in operands {
      operand == first
        or parked_in(after.slots).get(operand) == parked_in(before.slots).get(operand)
    } by {
      waits_as_a_user(linked, parked_in(after.slots), at, operand)
    }

    marks_differ_at(operands, parked_in(before.slots), parked_in(after.slots), first)
  }
}

// A user that `tell_users` puts on the stack has the same truth as the operand that settled it.
proof fn user_is_settled(
  state: State,
  linked: Linked,
  first: Int,
  holds: Bool,
  answered: Int?,
  at: Int,
) {
  require state.is_counted(linked),
    0 <= at < state.slots.size,
    state.is_right_at(linked, at, answered)
  require state.may_settle(linked, first, holds), state.slots[first].waiters > 0
  require state.slots[at].pending > 0
  require pending_after(
    state.slots[at].pending,
    linked.program.code[at],
    holds,
    occurrences(linked.operands_of(at), first),
  ) == 0

  claim state.may_settle(linked, at, holds)
}

proof fn fewer_are_parked(slots: [Slot], earlier: [Slot], at: Int) {
  require parks_no_more(slots, earlier), 0 <= at < slots.size
  require slots[at].waiters == 0, earlier[at].waiters > 0

  claim slots.count(slot => slot.waiters > 0) < earlier.count(slot => slot.waiters > 0)
}

proof fn waits_as_a_user(linked: Linked, marks: [Bool], at: Int, operand: Int) {
  require 0 <= at < linked.program.code.size, marks.get(at) == true
  require occurrences(linked.operands_of(at), operand) > 0

  claim linked.waiters_of(operand, marks) > 0
}

// A change to one rule leaves the others right.
proof fn other_rules_stay_right(state: State, earlier: State, linked: Linked, rule: Int) {
  require state.differs_in(earlier, linked, rule)
  require state.codes == earlier.codes, state.settled == earlier.settled
  require every other: Int {
    other == rule or state.concluded.has(other) == earlier.concluded.has(other)
  }

  claim state.keeps_others_right(earlier, linked, rule)

  prove every at in 0..state.slots.size {
    if linked.rule_at(at) != rule and earlier.is_right_at(linked, at, none) {
      state.is_right_at(linked, at, none)
    }
  } by {
    prove is_sound_at(linked.program, at, linked.asks.count())
    marks_agree(linked.operands_of(at), parked_in(state.slots), parked_in(earlier.slots))
  }
}

// Just after an answer is recorded, all that's wrong is that its `ask`s are still parked.
proof fn answering_is_right(state: State, earlier: State, linked: Linked, question: Int) {
  require earlier.is_valid(linked), earlier.codes.get(question) is some(none)
  require state.slots == earlier.slots, identical(state.concluded, earlier.concluded)
  require state.codes.size == earlier.codes.size
  require every other, code in earlier.codes { other == question or code == state.codes[other] }

  claim every at in 0..state.slots.size { state.is_right_at(linked, at, question) } by {
    prove earlier.is_right_at(linked, at, none)
    prove every operand in linked.operands_of(at) {
      linked.program.truth_at(operand, earlier.codes) == :unknown
        or linked.program.truth_at(operand, state.codes)
          == linked.program.truth_at(operand, earlier.codes)
    } by {
      known_stays_known(linked.program, state.codes, earlier.codes, operand)
    }
  }
}

// A new answer changes no truth that was known.
proof fn known_stays_known(program: Program, codes: [Int?], earlier: [Int?], at: Int) {
  require codes.size == earlier.size
  require every question, code in earlier { code is none or code == codes[question] }
  decreases max(at, 0)

  claim program.truth_at(at, earlier) == :unknown
    or program.truth_at(at, codes) == program.truth_at(at, earlier)

  prove every operand in program.operands.row_or_empty(at) {
    if operand < at {
      program.truth_at(operand, earlier) == :unknown
        or program.truth_at(operand, codes) == program.truth_at(operand, earlier)
    }
  } by {
    known_stays_known(program, codes, earlier, operand)
  }
}

// An answer makes no difference to a rule that has no `ask` for it.
proof fn unasked_is_ignored(
  linked: Linked,
  codes: [Int?],
  earlier: [Int?],
  question: Int,
  at: Int,
) {
  require codes.size == earlier.size, 0 <= at < linked.program.code.size
  require every other, code in earlier { other == question or code == codes[other] }
  require every ask in 0..linked.program.code.size {
    if asks_for(linked.program, ask, question) { linked.rule_at(ask) != linked.rule_at(at) }
  }

  decreases at

  claim linked.program.truth_at(at, codes) == linked.program.truth_at(at, earlier)

  prove every operand in linked.operands_of(at) {
    linked.program.truth_at(operand, codes) == linked.program.truth_at(operand, earlier)
  } by {
    unasked_is_ignored(linked, codes, earlier, question, operand)
  }
}

proof fn unasked_stays_right(state: State, earlier: State, linked: Linked, question: Int, at: Int) {
  require identical(state, State { ..earlier, codes: state.codes }),
    state.codes.size == earlier.codes.size
  require every other, code in earlier.codes { other == question or code == state.codes[other] }

  require 0 <= question < linked.asks.count(), earlier.is_right_at(linked, at, none)
  require every ask in linked.asks.row_or_empty(question) {
    linked.rule_at(ask) != linked.rule_at(at)
  }

  claim state.is_right_at(linked, at, none)

  prove every ask in 0..linked.program.code.size {
    if asks_for(linked.program, ask, question) { linked.rule_at(ask) != linked.rule_at(at) }
  }

  prove every operand in linked.operands_of(at) {
    linked.program.truth_at(operand, state.codes) == linked.program.truth_at(operand, earlier.codes)
  } by {
    unasked_is_ignored(linked, state.codes, earlier.codes, question, operand)
  }
}

// What `park_rule` leaves in a slot is right.
proof fn parking_is_right(state: State, linked: Linked, truths: [Truth], start: Int, at: Int) {
  require state.is_counted(linked), 0 <= start <= at < start + truths.size <= state.slots.size
  require every operand in linked.operands_of(at) { operand >= start }
  require every other in start..start + truths.size {
    truths[other - start] == linked.program.truth_at(other, state.codes)
      and state.slots[other].waiters
        == if truths[other - start] == :unknown {
          linked.waiters_of(other, parked_in(state.slots))
        } else {
          0
        }
  }

  require state.slots[at].waiters == 0
    or state.slots[at].pending == unknown_among(linked.operands_of(at), truths, start)
  require if linked.program.code[at] is :conclude(rule) {
    state.concluded.has(rule) == (truths[at - start] == :holds)
  }

  claim state.is_right_at(linked, at, none)

  if state.slots[at].waiters > 0 {
    parked = parked_in(state.slots)
    prove every operand in linked.operands_of(at) {
      (parked.get(operand) == true) == (truths.get(operand - start) == Truth.unknown)
    } by {
      waits_as_a_user(linked, parked, at, operand)
    }
  }
}

spec fn unknown_among(operands: [u32], truths: [Truth], start: Int) -> Int {
  operands.count(operand => truths.get(operand - start) == Truth.unknown)
}

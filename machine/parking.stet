// Keeps the instructions that are waiting for an answer, and resumes them when it comes.
//
// An instruction is *parked* if its truth is unknown and a parked instruction has it as an operand,
// or if it's the `conclude` of an open rule. So a rule's parked `ask`s are what blocks it.
//
// Nothing is remembered about any other instruction. That makes the whole state depend only on the
// answers, and not on the order in which they came.

part blocking, counting, forgetting, resuming

import bitset { BitSet }
import ./bytecode { Address, Instruction, Program, Truth, compare }
import ./ranking { Ranking, counts_decide_the_keys }
import ./rows { Rows, occurrences }
import ./shape { is_sound_at, is_well_formed, rule_of }

// A program, with the indexes that lead from an answer to what's waiting for it.
internal type Linked {
  internal readonly program: Program,
  // For each instruction, those that have it as an operand.
  users: Rows,
  // For each question, its `ask` in each rule that uses it.
  asks: Rows,
}
  claim is_well_formed(@program, @asks.count()) and @users.reverses(@program.operands)
  claim every question in 0..@asks.count() {
    every at: Int {
      occurrences(@asks.row_or_empty(question), at) == Int(asks_for(@program, at, question))
    }
  }

// Both counts are 0 unless the instruction is parked.
data Slot {
  // How many parked instructions are waiting for this one.
  waiters: u32 = 0,
  // How many of this one's operands are unknown.
  pending: u32 = 0,
}

internal type State {
  // For each question, its answer's code, or none while the answer is missing.
  internal readonly codes: List<Int?>,
  slots: List<Slot>,
  concluded: BitSet = BitSet.new(),
  internal readonly ranking: Ranking,
  // These two stacks are empty between replies, and are only kept for their memory.
  settled: List<Address> = [],
  released: List<Address> = [],
}

internal fn Linked.new(take program: Program, question_count: Size) -> Linked {
  proved require is_well_formed(program, question_count)

  claim identical(result.program, program) and result.asks.count() == question_count

  var by_question = List.filled(question_count, List<Address>()), asks = Rows.new()
  for at, instruction in program.code {
    invariant by_question.size == question_count and every question, row in by_question {
      every other: Int {
        occurrences(row, other) == Int(other < at and asks_for(program, other, question))
      }
    }

    if instruction is :ask(ask) { by_question[ask.question].push(u32(at)) }
  }

  for done, row in by_question {
    invariant asks.count() == done

    asks.push(row)
  }

  users = program.operands.reversed()
  Linked { program, users, asks }
}

// Returns the state before any question has been answered.
internal fn State.new(linked: Linked) -> State {
  claim result.is_valid(linked)
  claim every question, code in result.codes {
    code is none and not result.ranking.is_retired[question]
  }

  var state = State {
    codes: List.filled(linked.asks.count(), none),
    slots: List.filled(linked.program.code.size, Slot {}),
    ranking: Ranking.new(linked.asks.count()),
  }

  var truths = List<Truth>()
  for rule in 0..linked.program.rule_count() {
    invariant every at, slot in state.slots {
      if linked.rule_at(at) < rule {
        state.is_right_at(linked, at, none)
      } else {
        slot.waiters == 0
      }
    }

    invariant every other: Int {
      if state.concluded.has(other) { 0 <= other < rule }
    }

    state.park_rule(linked, rule, edit truths)
  }

  state
}

internal fn State.truth(self, linked: Linked, rule: Size) -> Truth {
  proved require @is_valid(linked) and rule < linked.program.rule_count()

  claim never panics
  claim result == linked.program.truth_at(linked.program.end_of(rule), @codes)

  end = linked.program.conclude_address(rule)
  if @is_parked(end) {
    proof parked_is_unknown(self, linked, end)
    return :unknown
  }

  if @concluded.has(rule) { :holds } else { :ruled_out }
}

internal fn State.blockers(self, linked: Linked, rule: Size) -> List<u32> {
  proved require @is_valid(linked) and rule < linked.program.rule_count()

  claim never panics
  claim every question in result { question < @codes.size }
  claim every question in 0..@codes.size {
    occurrences(result, question) == Int(is_blocked(linked.program, rule, question, @codes))
  }

  claim every later in 1..result.size { result[later - 1] < result[later] }

  program = linked.program
  start = Int(program.rule_starts[rule])
  var blockers = List<u32>()
  for at in start..Int(program.rule_starts[rule + 1]) {
    invariant every question in blockers { question < @codes.size }
    invariant every question in 0..@codes.size {
      occurrences(blockers, question) == Int(any earlier in start..at {
        @slots[earlier].waiters > 0 and asks_for(program, earlier, question)
      })
    }

    if program.code[at] is :ask(ask) and @is_parked(u32(at)) { blockers.push(ask.question) }
  }

  prove every question in 0..@codes.size {
    occurrences(blockers, question) == Int(is_blocked(program, rule, question, @codes))
  } by {
    blockers_are_parked_asks(self, linked, rule, question)
  }

  blockers.sort()
  prove every later in 1..blockers.size { blockers[later - 1] != blockers[later] } by {
    prove occurrences(blockers, blockers[later]) <= 1
  }

  blockers
}

internal fn State.concluded_rules(self, linked: ProofOnly<Linked>) -> read BitSet {
  proved require @is_valid(linked)

  claim every rule: Int {
    if result.has(rule) { 0 <= rule < linked.program.rule_count() }
  }

  claim every rule in 0..linked.program.rule_count() {
    result.has(rule) == (linked.program.truth_at(linked.program.end_of(rule), @codes) == :holds)
  } by {
    end = linked.program.end_of(rule)
    if @slots[end].waiters > 0 { parked_is_unknown(self, linked, end) }
  }

  @concluded
}

internal fn State.next_question(self, linked: ProofOnly<Linked>) -> Int? {
  proved require @is_valid(linked)

  claim if result is some(next) {
    0 <= next < @codes.size
      and not @ranking.is_retired[next]
      and blocked_count(linked.program, next, @codes) > 0
  }

  claim every other in 0..@codes.size {
    count = blocked_count(linked.program, other, @codes)
    if not @ranking.is_retired[other] and count > 0 {
      result is some(next) and (count, next) <= (blocked_count(linked.program, next, @codes), other)
    }
  }

  proof counts_are_right(self, linked)
  @ranking.best()
}

// A rule is open exactly if some question blocks it, so this needn't go through the rules.
internal fn State.has_open_rule(self, linked: ProofOnly<Linked>) -> Bool {
  proved require @is_valid(linked)

  claim result
    == any question in 0..@codes.size { blocked_count(linked.program, question, @codes) > 0 }

  proof counts_are_right(self, linked)
  @ranking.has_blocker()
}

// Records the reply to a question that had no answer. If it's an answer, this resumes the tests
// that the question was blocking.
internal fn State.reply(edit self, linked: Linked, question: u32, code: Int?) {
  proved require @is_valid(linked) and @codes.get(question) is some(none)

  claim never panics
  claim @is_valid(linked) and @codes == (old @codes).with_item_at(question, code)
  claim @ranking.is_retired == (old @ranking.is_retired).with_item_at(question, true)

  @ranking.set_retired(question, true)
  known = code else return
  @codes[question] = known
  proof answering_is_right(self, old self, linked, question)

  asks = linked.asks.row(question)
  for done, ask in asks {
    // All that's wrong is that some of this question's `ask`s are still parked.
    invariant @is_resuming(linked, question) and @settled.size == 0
    invariant every earlier in 0..done {
      @slots.get(asks[earlier]) is some(slot) and slot.waiters == 0
    }

    prove occurrences(asks, ask) > 0
    if @is_parked(ask) { @resume(linked, ask, known, proof_only(question)) }
  }
}

// Runs the tests that are waiting for an `ask`, now that its question has an answer.
fn State.resume(edit self, linked: Linked, ask: Address, code: Int, question: ProofOnly<Int>) {
  proved require @is_resuming(linked, question) and @settled.size == 0
  proved require asks_for(linked.program, ask, question)
    and @codes.get(question) is some(some(recorded))
    and recorded == code

  claim never panics
  claim @is_resuming(linked, question) and @settled.size == 0 and @has_replies_of(old self)
  claim @slots[ask].waiters == 0 and parks_no_more(@slots, old @slots)

  tests = linked.users.row(ask)
  proof users_follow(linked, ask)
  for done, at in tests {
    invariant @is_resuming(linked, question) and @settled.size == 0 and @has_replies_of(old self)
    invariant every earlier in 0..done { @slots[tests[earlier]].waiters == 0 }

    if not @is_parked(at) { continue }

    truth = match linked.program.code[at] {
      :within(test) => compare(code, linked.program.ranges[test.range], true)
      :outside(test) => compare(code, linked.program.ranges[test.range], false)
      :ask(_) | :all | :any | :conclude(_) => panic("only a test has an ask as its operand")
    }

    prove is_sound_at(linked.program, at, linked.asks.count())
    @settle(linked, at, truth == :holds, question)
  }
}

// Forgets the reply to a question. An answer may have settled any part of a rule that uses it, so
// each of those rules is run again from its start.
internal fn State.withdraw(edit self, linked: Linked, question: u32) {
  proved require @is_valid(linked)
  proved require question < @codes.size

  claim never panics
  claim @is_valid(linked) and @codes == (old @codes).with_item_at(question, none)
  claim @ranking.is_retired == (old @ranking.is_retired).with_item_at(question, false)

  if @codes[question].take() is not none {
    var truths = List<Truth>()
    spec forgotten = self
    asks = linked.asks.row(question)
    prove every at in 0..@slots.size {
      @is_right_at(linked, at, none)
        or any ask in asks { linked.rule_at(ask) == linked.rule_at(at) }
    } by {
      unasked_stays_right(self, old self, linked, question, at)
    }

    for done, at in asks {
      invariant @is_counted(linked) and @has_replies_of(forgotten) and @settled.size == 0
      invariant @concludes_only_rules(linked)
      invariant every other in 0..@slots.size {
        @is_right_at(linked, other, none)
          or any later in done..asks.size { linked.rule_at(asks[later]) == linked.rule_at(other) }
      }

      prove occurrences(asks, at) > 0
      :ask(ask) = linked.program.code[at] else panic("`asks` only has the addresses of asks")
      @clear_rule(linked, ask.rule)
      @park_rule(linked, ask.rule, edit truths)
    }
  }

  @ranking.set_retired(question, false)
}

inline fn State.is_parked(self, at: Address) -> Bool { @slots[at].waiters > 0 }

// Forgets all that's known about a rule.
fn State.clear_rule(edit self, linked: Linked, rule: Int) {
  proved require @is_counted(linked)
  proved require 0 <= rule < linked.program.rule_count()

  claim never panics
  claim @is_counted(linked) and @has_replies_of(old self) and @settled == old @settled
  claim @is_clear(linked, rule) and @keeps_others_right(old self, linked, rule)
  claim every other: Int {
    @concluded.has(other) == (other != rule and (old @concluded).has(other))
  }

  @concluded.remove(rule)
  end = linked.program.conclude_address(rule)
  if @is_parked(end) { @release(linked, end) }
  prove every at, slot in @slots {
    if slot.waiters > 0 { linked.rule_at(at) != rule }
  } by {
    parked_up_to_the_end(self, linked, at)
  }

  proof other_rules_stay_right(self, old self, linked, rule)
}

// Runs a rule of which nothing is parked, and parks what's blocked.
fn State.park_rule(edit self, linked: Linked, rule: Int, edit truths: List<Truth>) {
  proved require @is_counted(linked) and @is_clear(linked, rule) and not @concluded.has(rule)
  proved require 0 <= rule < linked.program.rule_count()

  claim never panics
  claim @is_counted(linked) and @has_replies_of(old self) and @settled == old @settled
  claim @differs_in(old self, linked, rule) and @keeps_others_right(old self, linked, rule)
  claim every other: Int {
    other == rule or @concluded.has(other) == (old @concluded).has(other)
  }

  claim every at in 0..@slots.size {
    if linked.rule_at(at) == rule { @is_right_at(linked, at, none) }
  }

  program = linked.program
  program.run(rule, @codes, edit truths)
  start = Int(program.rule_starts[rule])
  end = start + truths.size
  prove every at in 0..@slots.size { (linked.rule_at(at) == rule) == (start <= at < end) }

  // The instructions that have been added to their operands' waiters.
  spec var waiting = parked_in(@slots)
  prove every at in start..end { marked(linked.users.row_or_empty(at), waiting) == 0 } by {
    users_follow(linked, at)
  }

  match truths[truths.size - 1] {
    :holds => @concluded.add(rule)
    :ruled_out => {}
    :unknown => @slots[end - 1].waiters = 1
  }

  // An instruction comes before all that use it, so its waiters are known by the time it's reached.
  for at in reverse start..end {
    invariant ranks(@ranking, linked, waiting) and @ranking.is_retired == old @ranking.is_retired
    invariant every other, slot in @slots {
      waiting[other] == (slot.waiters > 0 and not start <= other < at)
        and (waiting[other] or slot.pending == 0)
    }

    invariant every other, slot in @slots {
      if start <= other < end {
        slot.waiters
          == if truths[other - start] == :unknown { linked.waiters_of(other, waiting) } else { 0 }
      } else {
        slot.waiters == 0 or slot.waiters == linked.waiters_of(other, waiting)
      }
    }

    invariant every other in at..end {
      @slots[other].waiters == 0
        or @slots[other].pending == unknown_among(linked.operands_of(other), truths, start)
    }

    if not @is_parked(u32(at)) { continue }

    prove is_sound_at(program, at, linked.asks.count())
    prove every other in 0..@slots.size {
      start <= other < at or occurrences(linked.operands_of(at), other) == 0
    }

    proof one_more_mark(linked, waiting.with_item_at(at, true), waiting, at)
    if program.code[at] is :ask(ask) { @ranking.add_blocked_rule(ask.question) }
    pending = wait_for(edit @slots, program.operands.row(at), truths, start)
    @slots[at].pending = pending
    spec waiting = waiting.with_item_at(at, true)
  }

  prove waiting == parked_in(@slots)
  prove @is_counted(linked)
  prove every at in start..end { @is_right_at(linked, at, none) } by {
    prove is_sound_at(program, at, linked.asks.count())
    parking_is_right(self, linked, truths, start, at)
  }

  proof other_rules_stay_right(self, old self, linked, rule)
}

// Adds a waiter to each operand that's unknown, and returns how many are.
inline fn wait_for(
  edit slots: List<Slot>,
  operands: [Address],
  truths: [Truth],
  start: Int,
) -> u32 {
  proved require start >= 0 and operands.size <= u32.max_value()
  proved require every operand in operands {
    start <= operand < start + truths.size and operand < slots.size
  }

  proved require every at, slot in slots {
    if truths.get(at - start) == Truth.unknown {
      slot.waiters + occurrences(operands, at) <= u32.max_value()
    }
  }

  claim never panics
  claim result == unknown_among(operands, truths, start)
  claim slots.size == old slots.size and every at, slot in slots {
    slot.pending == (old slots)[at].pending
      and slot.waiters
        == (old slots)[at].waiters
          + if truths.get(at - start) == Truth.unknown { occurrences(operands, at) } else { 0 }
  }

  var pending: u32 = 0
  for done, operand in operands {
    invariant slots.size == old slots.size and every at, slot in slots {
      slot.pending == (old slots)[at].pending
        and slot.waiters
          == (old slots)[at].waiters
            + if truths.get(at - start) == Truth.unknown {
              occurrences(operands[..done], at)
            } else {
              0
            }
    }

    if truths[Int(operand) - start] == :unknown {
      slots[operand].waiters += 1
      pending += 1
    }
  }

  pending
}

// Passes a test's result up to whatever it settles. With no `not` in the code, everything that it
// settles gets the same truth as the test.
fn State.settle(edit self, linked: Linked, test: Address, holds: Bool, question: ProofOnly<Int>) {
  proved require @is_resuming(linked, question) and @settled.size == 0
  proved require @may_settle(linked, test, holds)

  claim never panics
  claim terminates
  claim @is_resuming(linked, question) and @settled.size == 0 and @has_replies_of(old self)
  claim @slots[test].waiters == 0 and parks_no_more(@slots, old @slots)

  @settled.push(test)
  while @settled.pop() is some(at) {
    decreases (@slots.count(slot => slot.waiters > 0), @settled.size)
    invariant @is_resuming(linked, question) and @has_replies_of(old self)
    invariant every other in @settled { @may_settle(linked, other, holds) }
    invariant @slots[test].waiters == 0 or occurrences(@settled, test) > 0

    // All that were waiting for it may have been settled while it was on the stack.
    if not @is_parked(at) { continue }

    spec before = State { ..self, settled: @settled + [at] }
    prove every other in 0..@slots.size { before.is_right_at(linked, other, question) }
    if holds and linked.program.code[at] is :conclude(rule) { @concluded.add(rule) }

    proof users_follow(linked, at)
    tell_users(edit @slots, edit @settled, linked.program.code, linked.users.row(at), holds)
    spec told = @slots
    prove parked_in(told) == parked_in(before.slots)
    prove every other in @settled { before.may_settle(linked, other, holds) } by {
      user_is_settled(before, linked, at, holds, question, other)
    }

    @release(linked, at)
    proof fewer_are_parked(@slots, before.slots, at)
    prove every other in 0..@slots.size { @is_right_at(linked, other, question) } by {
      settling_is_right(before, told, self, linked, at, holds, question, other)
    }
  }
}

// Tells the instructions that are waiting for one that it's settled, and stacks those that are
// settled by that.
inline fn tell_users(
  edit slots: List<Slot>,
  edit settled: List<Address>,
  code: [Instruction],
  users: [Address],
  holds: Bool,
) {
  proved require code.size == slots.size
  proved require every user in users { user < slots.size }

  claim never panics
  claim is_telling(slots, settled, old slots, old settled, code, users, holds)

  for user in users {
    edit slot = slots[user]
    if slot.pending == 0 { continue }

    is_decisive = (code[user] is :any) == holds
    slot.pending = if is_decisive { 0 } else { slot.pending - 1 }
    if slot.pending == 0 { settled.push(user) }
  }
}

// Unparks an instruction, and everything that nothing else was waiting for.
fn State.release(edit self, linked: Linked, first: Address) {
  proved require @is_counted(linked) and first < @slots.size and @slots[first].waiters > 0

  claim never panics
  claim terminates
  claim @is_counted(linked) and @has_replies_of(old self)
  claim @settled == old @settled and identical(@concluded, old @concluded)
  claim @differs_in(old self, linked, linked.rule_at(first))
  claim is_release(@slots, old @slots, linked, first)

  // The instructions that are still among their operands' waiters.
  spec var waiting = parked_in(@slots)
  @slots[first].waiters = 0
  @released.push(first)
  while @released.pop() is some(at) {
    decreases waiting.count(is_waiting => is_waiting)
    invariant ranks(@ranking, linked, waiting) and @ranking.is_retired == old @ranking.is_retired
    invariant every other in @released { other < @slots.size }
    invariant every other, slot in @slots {
      occurrences(@released, other) == Int(waiting[other] and slot.waiters == 0)
    }

    invariant every other, slot in @slots {
      if waiting[other] {
        (old @slots)[other].waiters > 0 and slot.pending == (old @slots)[other].pending
      } else {
        slot.waiters == 0 and slot.pending == 0
      }
    }

    invariant every other, slot in @slots {
      slot.waiters
        == if other == first or (old @slots)[other].waiters == 0 {
          0
        } else {
          linked.waiters_of(other, waiting)
        }
    }

    invariant @differs_in(old self, linked, linked.rule_at(first))

    prove waiting[at] and @slots[at].waiters == 0
    prove is_sound_at(linked.program, at, linked.asks.count())
    prove every other in 0..@slots.size {
      linked.rule_at(other) == linked.rule_at(first)
        or occurrences(linked.operands_of(at), other) == 0
    }

    proof one_more_mark(linked, waiting, waiting.with_item_at(at, false), at)
    spec waiting = waiting.with_item_at(at, false)
    @slots[at] = Slot {}
    if linked.program.code[at] is :ask(ask) { @ranking.remove_blocked_rule(ask.question) }
    stop_waiting(edit @slots, edit @released, linked.program.operands.row(at))
  }

  prove waiting == parked_in(@slots)
}

// Takes a waiter from each operand that's parked, and stacks those that have none left.
inline fn stop_waiting(edit slots: List<Slot>, edit released: List<Address>, operands: [Address]) {
  proved require every operand in operands { operand < slots.size }

  claim never panics
  claim slots.size == old slots.size and every at, slot in slots {
    slot.pending == (old slots)[at].pending
      and slot.waiters == max((old slots)[at].waiters - occurrences(operands, at), 0)
      and occurrences(released, at)
        == occurrences(old released, at) + Int(slot.waiters == 0 and (old slots)[at].waiters > 0)
  }

  claim if every at in old released { at < slots.size } {
    every at in released { at < slots.size }
  }

  for operand in operands {
    edit slot = slots[operand]
    if slot.waiters == 0 { continue }

    slot.waiters -= 1
    if slot.waiters == 0 { released.push(operand) }
  }
}

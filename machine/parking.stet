// Keeps the instructions that are waiting for an answer, and resumes them when it comes.
//
// An instruction is *parked* if its truth is unknown and a parked instruction has it as an operand,
// or if it's the `conclude` of an open rule. So a rule's parked `ask`s are what blocks it.
//
// Nothing is remembered about any other instruction. That makes the whole state depend only on the
// answers, and not on the order in which they came.

import bitset { BitSet }
import ./bytecode { Address, Program, Truth, compare }
import ./ranking { Ranking }
import ./rows { Rows }

// A program, with the indexes that lead from an answer to what's waiting for it.
internal type Linked {
  internal program: Program,
  // For each instruction, those that have it as an operand.
  users: Rows,
  // For each question, its `ask` in each rule that uses it.
  asks: Rows,
}

// Both counts are 0 unless the instruction is parked.
data Slot {
  // How many parked instructions are waiting for this one.
  waiters: u32 = 0,
  // How many of this one's operands are unknown.
  pending: u32 = 0,
}

internal type State {
  answers: List<Int?>,
  slots: List<Slot>,
  concluded: BitSet = BitSet.new(),
  ranking: Ranking,
  // These two stacks are empty between calls, and are only kept for their memory.
  settled: List<Address> = [],
  released: List<Address> = [],
}

internal fn Linked.new(take program: Program, question_count: Size) -> Linked {
  var by_question = List.filled(question_count, List<Address>()), asks = Rows.new()
  for at, instruction in program.code {
    if instruction is :ask(ask) { by_question[ask.question].push(u32(at)) }
  }

  for row in by_question { asks.push(row) }
  users = program.operands.reversed()
  Linked { program, users, asks }
}

// Returns the state before any question has been answered.
internal fn State.new(linked: Linked) -> State {
  var state = State {
    answers: List.filled(linked.asks.count(), none),
    slots: List.filled(linked.program.code.size, Slot {}),
    ranking: Ranking.new(linked.asks.count()),
  }

  var truths = List<Truth>()
  for rule in 0..linked.program.rule_count() { state.park_rule(linked.program, rule, edit truths) }
  state
}

internal fn State.truth(self, program: Program, rule: Int) -> Truth {
  if @is_parked(program.conclude_address(rule)) { return :unknown }
  if @concluded.has(rule) { :holds } else { :ruled_out }
}

internal fn State.blockers(self, program: Program, rule: Int) -> List<u32> {
  var blockers = List<u32>()
  for at in program.rule_starts[rule]..program.rule_starts[rule + 1] {
    if program.code[at] is :ask(ask) and @is_parked(at) { blockers.push(ask.question) }
  }

  blockers.sort()
  blockers
}

internal fn State.concluded_rules(self) -> read BitSet { @concluded }

internal fn State.next_question(self) -> Int? { @ranking.best() }

// Records the reply to a question that had none. If it's an answer, this resumes the tests that the
// question was blocking.
internal fn State.reply(edit self, linked: Linked, question: u32, answer: Int?) {
  @ranking.set_retired(question, true)
  code = answer else return
  @answers[question] = code
  for ask in linked.asks.row(question) {
    if not @is_parked(ask) { continue }

    for at in linked.users.row(ask) {
      if not @is_parked(at) { continue }

      truth = match linked.program.code[at] {
        :within(check) => compare(code, linked.program.ranges[check.range], true)
        :outside(check) => compare(code, linked.program.ranges[check.range], false)
        :ask(_) | :all | :any | :conclude(_) => panic("only a test has an ask as its operand")
      }

      @settle(linked, at, truth == :holds)
    }
  }
}

// Forgets the reply to a question. An answer may have settled any part of a rule that uses it, so
// each of those rules is run again from its start.
internal fn State.withdraw(edit self, linked: Linked, question: u32) {
  if @answers[question].take() is not none {
    var truths = List<Truth>()
    for at in linked.asks.row(question) {
      :ask(ask) = linked.program.code[at] else panic("`asks` only has the addresses of asks")
      @concluded.remove(ask.rule)
      @release(linked.program, linked.program.conclude_address(ask.rule))
      @park_rule(linked.program, ask.rule, edit truths)
    }
  }

  @ranking.set_retired(question, false)
}

fn State.is_parked(self, at: Address) -> Bool { @slots[at].waiters > 0 }

// Runs a rule of which nothing is parked, and parks what's blocked.
fn State.park_rule(edit self, program: Program, rule: Int, edit truths: List<Truth>) {
  program.run(rule, @answers, edit truths)
  start = Int(program.rule_starts[rule])
  end = start + truths.size
  match truths[truths.size - 1] {
    :holds => @concluded.add(rule)
    :ruled_out => {}
    :unknown => @slots[end - 1].waiters = 1
  }

  // An instruction comes before all that use it, so its waiters are known by the time it's reached.
  for at in reverse start..end {
    if not @is_parked(u32(at)) { continue }
    if program.code[at] is :ask(ask) { @ranking.add_blocked_rule(ask.question) }

    for operand in program.operands.row(at) {
      if truths[Int(operand) - start] == :unknown {
        @slots[operand].waiters += 1
        @slots[at].pending += 1
      }
    }
  }
}

// Passes a test's result up to whatever it settles. With no `not` in the code, everything that it
// settles gets the same truth as the test.
fn State.settle(edit self, linked: Linked, check: Address, holds: Bool) {
  @settled.push(check)
  while @settled.pop() is some(at) {
    // All that were waiting for it may have been settled while it was on the stack.
    if not @is_parked(at) { continue }
    if holds and linked.program.code[at] is :conclude(rule) { @concluded.add(rule) }

    for user in linked.users.row(at) {
      edit slot = @slots[user]
      if slot.pending == 0 { continue }

      is_decisive = (linked.program.code[user] is :any) == holds
      slot.pending = if is_decisive { 0 } else { slot.pending - 1 }
      if slot.pending == 0 { @settled.push(user) }
    }

    @release(linked.program, at)
  }
}

// Unparks an instruction, and everything that nothing else was waiting for.
fn State.release(edit self, program: Program, first: Address) {
  @released.push(first)
  while @released.pop() is some(at) {
    @slots[at] = Slot {}
    if program.code[at] is :ask(ask) { @ranking.remove_blocked_rule(ask.question) }

    for operand in program.operands.row(at) {
      edit slot = @slots[operand]
      if slot.waiters == 0 { continue }

      slot.waiters -= 1
      if slot.waiters == 0 { @released.push(operand) }
    }
  }
}

// The instruction set, and what each instruction means in three-valued logic.
//
// An instruction's operands are earlier instructions of the same rule. There is no `not`, because
// the compiler moves each negation down to the tests.

import ./questions { Range }
import ./rows { Rows }
import ./shape { is_sound_at, is_well_formed }

pub type Truth = holds | ruled_out | unknown

internal type Address = u32

// `range` is a position in the program's `ranges`.
internal data Test { question: u32, range: u32 }

internal data Ask { question: u32, rule: u32 }

internal type Instruction =
  // Holds once its question has an answer. A rule has one for each question that it uses, which is
  // the operand of all the rule's tests of that question.
  | ask(Ask)
  | within(Test)
  | outside(Test)
  | all
  | any
  // Ends the rule with this number, whose truth is that of the one operand.
  | conclude(u32)

// The code of rule r is from rule_starts[r] up to rule_starts[r + 1].
internal data Program {
  code: List<Instruction> = [],
  operands: Rows = Rows.new(),
  ranges: List<Range> = [],
  rule_starts: List<Address> = [0],
}

internal fn Program.rule_count(self) -> Int { @rule_starts.size - 1 }

internal inline fn Program.conclude_address(self, rule: Int) -> Address {
  @rule_starts[rule + 1] - 1
}

// Runs a rule from its start, and leaves the truth of each of its instructions in `truths`. The
// last is the rule's own. `codes` has the code of each answer that isn't missing.
internal fn Program.run(self, rule: Int, codes: [Int?], edit truths: List<Truth>) {
  proved require is_well_formed(self, codes.size) and 0 <= rule < @rule_count()

  claim never panics
  claim truths.size == max(Int(@rule_starts[rule + 1]) - Int(@rule_starts[rule]), 0)
  claim every offset, truth in truths { truth == @truth_at(@rule_starts[rule] + offset, codes) }

  start = Int(@rule_starts[rule])
  truths.clear()
  for at in start..Int(@rule_starts[rule + 1]) { truths.push(@step(at, codes, truths, start)) }
}

// Returns the truth of one instruction, given those of the instructions from `start` up to it.
fn Program.step(self, at: Int, codes: [Int?], truths: [Truth], start: Int) -> Truth {
  proved require @operands.count() == @code.size and is_sound_at(self, at, codes.size)
  proved require start >= 0
    and every operand in @operands.row_or_empty(at) { start <= operand < start + truths.size }

  claim never panics
  claim if at == start + truths.size
      and every offset, truth in truths { truth == @truth_at(start + offset, codes) } {
    result == @truth_at(at, codes)
  }

  match @code[at] {
    :ask(ask) => if codes[ask.question] is none { :unknown } else { :holds }
    :within(test) => compare(codes[test.question], @ranges[test.range], true)
    :outside(test) => compare(codes[test.question], @ranges[test.range], false)
    :all | :conclude(_) => combine(@operands.row(at), truths, start, :ruled_out, :holds)
    :any => combine(@operands.row(at), truths, start, :holds, :ruled_out)
  }
}

internal fn compare(code: Int?, range: Range, wants_inside: Bool) -> Truth {
  known = code else return :unknown
  if range.has(known) == wants_inside { :holds } else { :ruled_out }
}

// One `decisive` operand settles the result, whatever the unknown ones turn out to be.
fn combine(
  operands: [Address],
  truths: [Truth],
  start: Int,
  decisive: Truth,
  otherwise: Truth,
) -> Truth {
  proved require start >= 0 and every operand in operands { start <= operand < start + truths.size }

  claim never panics
  claim if result == decisive and decisive != otherwise and decisive != :unknown {
    any operand in operands { truths.get(operand - start) == decisive }
  }

  claim if result != decisive and result != :unknown {
    result == otherwise and every operand in operands {
      truths.get(operand - start) is some(truth) and truth != decisive and truth != :unknown
    }
  }

  claim if result == :unknown and decisive != :unknown and otherwise != :unknown {
    (any operand in operands { truths.get(operand - start) == Truth.unknown })
      and every operand in operands {
        truths.get(operand - start) is some(truth) and truth != decisive
      }
  }

  var combined = otherwise
  for operand in operands {
    truth = truths[Int(operand) - start]
    if truth == decisive { return decisive }
    if truth == :unknown { combined = :unknown }
  }

  combined
}

// Returns whether a rule would hold if each test of a question with no reply went its way. With no
// `not` in the code, that's if each of them held, and an unknown test is no better than a false
// one. `outcomes` is only passed for its memory.
internal fn Program.run_at_best(
  self,
  rule: Int,
  codes: [Int?],
  has_reply: [Bool],
  edit outcomes: List<Bool>,
) -> Bool {
  proved require is_well_formed(self, codes.size) and 0 <= rule < @rule_count()
  proved require has_reply.size == codes.size

  claim never panics
  claim result == @could_hold(@end_of(rule), codes, has_reply)

  start = Int(@rule_starts[rule])
  outcomes.clear()
  for at in start..Int(@rule_starts[rule + 1]) {
    outcomes.push(@step_at_best(at, codes, has_reply, outcomes, start))
  }

  outcomes[outcomes.size - 1]
}

fn Program.step_at_best(
  self,
  at: Int,
  codes: [Int?],
  has_reply: [Bool],
  outcomes: [Bool],
  start: Int,
) -> Bool {
  proved require @operands.count() == @code.size and is_sound_at(self, at, codes.size)
  proved require has_reply.size == codes.size and start >= 0 and at == start + outcomes.size
  proved require every operand in @operands.row_or_empty(at) { operand >= start }
  proved require every offset, outcome in outcomes {
    outcome == @could_hold(start + offset, codes, has_reply)
  }

  claim never panics
  claim result == @could_hold(at, codes, has_reply)

  instruction = @code[at]
  match instruction {
    :ask(_) => true
    :within(test) | :outside(test) => not has_reply[test.question]
      or compare(codes[test.question], @ranges[test.range], instruction is :within(_)) == :holds
    :all | :conclude(_) => @operands.row(at).all(operand => outcomes[Int(operand) - start])
    :any => @operands.row(at).any(operand => outcomes[Int(operand) - start])
  }
}

// The claims above are written in terms of these definitions, which are never compiled.

// The address of the `conclude` that ends a rule, whose truth is the rule's. There's no instruction
// at the end of a rule that doesn't exist.
internal spec fn Program.end_of(self, rule: Int) -> Int {
  if @rule_starts.get(rule + 1) is some(next_start) { next_start - 1 } else { -1 }
}

// What an instruction means in three-valued logic.
internal spec fn Program.truth_at(self, at: Int, codes: [Int?]) -> Truth {
  decreases max(at, 0)

  instruction = @code.get(at) else return :ruled_out
  match instruction {
    :ask(ask) => if codes.get(ask.question) is some(some(_)) { :holds } else { :unknown }
    :within(test) | :outside(test) => {
      some(some(code)) = codes.get(test.question) else return :unknown
      is_inside = @ranges.get(test.range) is some(range) and range.low <= code <= range.high
      if is_inside == (instruction is :within(_)) { :holds } else { :ruled_out }
    }
    :all | :any | :conclude(_) => {
      operands = @operands.row_or_empty(at)
      decisive: Truth = if instruction is :any { :holds } else { :ruled_out }
      is_decided = any operand in operands {
        operand < at and @truth_at(operand, codes) == decisive
      }

      is_open = any operand in operands { operand < at and @truth_at(operand, codes) == :unknown }
      if is_decided { decisive } else if is_open { :unknown } else { instruction.neutral() }
    }
  }
}

// The truth of an operand that makes no difference to this instruction.
internal spec fn Instruction.neutral(self) -> Truth {
  if self is :any { :ruled_out } else { :holds }
}

// Whether a question's `ask` is reached from an instruction through unknown ones alone.
internal spec fn Program.waits_for(self, at: Int, question: Int, codes: [Int?]) -> Bool {
  decreases max(at, 0)

  if @truth_at(at, codes) != :unknown { return false }
  if @code.get(at) is some(:ask(ask)) { return ask.question == question }
  any operand in @operands.row_or_empty(at) {
    operand < at and @waits_for(operand, question, codes)
  }
}

// Whether an instruction would hold if each test of a question with no reply did.
internal spec fn Program.could_hold(self, at: Int, codes: [Int?], has_reply: [Bool]) -> Bool {
  decreases max(at, 0)

  instruction = @code.get(at) else return false
  match instruction {
    :ask(_) => true
    :within(test) | :outside(test) =>
      has_reply.get(test.question) == false or @truth_at(at, codes) == :holds
    :all | :conclude(_) => every operand in @operands.row_or_empty(at) {
      operand < at and @could_hold(operand, codes, has_reply)
    }
    :any => any operand in @operands.row_or_empty(at) {
      operand < at and @could_hold(operand, codes, has_reply)
    }
  }
}

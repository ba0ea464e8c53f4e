// The instruction set, and what each instruction means in three-valued logic.
//
// An instruction's operands are earlier instructions of the same rule. There is no `not`, because
// the compiler moves each negation down to the tests.

import ./questions { Range }
import ./rows { Rows }

pub type Truth = holds | ruled_out | unknown

internal type Address = u32

// `range` is a position in the program's `ranges`.
internal data Test { question: u32, range: u32 }

internal data Ask { question: u32, rule: u32 }

internal type Instruction =
  // Holds once its question has an answer. A rule has one for each question that it uses, which is
  // the operand of all the rule's tests of that question.
  | ask(Ask)
  | within(Test)
  | outside(Test)
  | all
  | any
  // Ends the rule with this number, whose truth is that of the one operand.
  | conclude(u32)

// The code of rule r is from rule_starts[r] up to rule_starts[r + 1].
internal data Program {
  code: List<Instruction> = [],
  operands: Rows = Rows.new(),
  ranges: List<Range> = [],
  rule_starts: List<Address> = [0],
}

internal fn Program.rule_count(self) -> Int { @rule_starts.size - 1 }

internal fn Program.conclude_address(self, rule: Int) -> Address { @rule_starts[rule + 1] - 1 }

// Runs a rule from its start, and leaves the truth of each of its instructions in `truths`. The
// last is the rule's own. `answers` has a code for each question that has been answered.
internal fn Program.run(self, rule: Int, answers: [Int?], edit truths: List<Truth>) {
  start = Int(@rule_starts[rule])
  truths.clear()
  for at in start..Int(@rule_starts[rule + 1]) { truths.push(@step(at, answers, truths, start)) }
}

// Returns the truth of one instruction, given those of the instructions from `start` up to it.
fn Program.step(self, at: Int, answers: [Int?], truths: [Truth], start: Int) -> Truth {
  match @code[at] {
    :ask(ask) => if answers[ask.question] is none { :unknown } else { :holds }
    :within(check) => compare(answers[check.question], @ranges[check.range], true)
    :outside(check) => compare(answers[check.question], @ranges[check.range], false)
    :all | :conclude(_) => combine(@operands.row(at), truths, start, :ruled_out, :holds)
    :any => combine(@operands.row(at), truths, start, :holds, :ruled_out)
  }
}

internal fn compare(answer: Int?, range: Range, wants_inside: Bool) -> Truth {
  code = answer else return :unknown
  if range.has(code) == wants_inside { :holds } else { :ruled_out }
}

// One `decisive` operand settles the result, whatever the unknown ones turn out to be.
fn combine(
  operands: [Address],
  truths: [Truth],
  start: Int,
  decisive: Truth,
  otherwise: Truth,
) -> Truth {
  var combined = otherwise
  for operand in operands {
    truth = truths[Int(operand) - start]
    if truth == decisive { return decisive }
    if truth == :unknown { combined = :unknown }
  }

  combined
}

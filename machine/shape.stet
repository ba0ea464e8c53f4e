// What the compiler promises about the shape of its bytecode. None of this is compiled.

import ./bytecode { Program }

internal spec fn is_well_formed(program: Program, question_count: Int) -> Bool {
  is_well_begun(program, question_count)
    and program.rule_starts[program.rule_starts.size - 1] == program.code.size
}

// The last rule may still lack its `conclude`.
internal spec fn is_well_begun(program: Program, question_count: Int) -> Bool {
  program.code.size < 1 << 32
    and program.operands.count() == program.code.size
    and is_laid_out(program)
    and has_no_second_ask(program)
    and every at in 0..program.code.size { is_sound_at(program, at, question_count) }
}

// Each rule's code ends with its `conclude`, and has no other.
internal spec fn is_laid_out(program: Program) -> Bool {
  starts = program.rule_starts
  rises_from_zero(starts)
    and starts[starts.size - 1] <= program.code.size
    and (every rule in 0..starts.size - 1 {
      program.code.get(program.end_of(rule)) is some(:conclude(number)) and number == rule
    })
    and every at, instruction in program.code {
      if instruction is :conclude(rule) { program.end_of(rule) == at }
    }
}

internal spec fn rises_from_zero(starts: [u32]) -> Bool {
  starts.size > 0 and starts[0] == 0 and every later in 0..starts.size {
    every earlier in 0..later { starts[earlier] < starts[later] }
  }
}

// A rule has at most one `ask` for a question.
internal spec fn has_no_second_ask(program: Program) -> Bool {
  every later, instruction in program.code {
    every earlier in 0..later {
      if instruction is :ask(_) { program.code[earlier] != instruction }
    }
  }
}

// An instruction's operands are earlier ones of its rule, and of the kind that it expects.
internal spec fn is_sound_at(program: Program, at: Int, question_count: Int) -> Bool {
  instruction = program.code.get(at) else return false
  operands = program.operands.row_or_empty(at)
  rule = rule_of(program.rule_starts, at)
  is_test = instruction is :within(_) | :outside(_)
  are_earlier = every operand in operands {
    operand < at
      and rule_of(program.rule_starts, operand) == rule
      and program.code[operand] is not :conclude(_)
      and (program.code[operand] is :ask(_)) == is_test
  }

  are_earlier and match instruction {
    :ask(ask) => operands.size == 0 and ask.question < question_count and ask.rule == rule
    :within(test) | :outside(test) => operands.size == 1
      and test.question < question_count
      and test.range < program.ranges.size
      and program.code[operands[0]] is :ask(ask)
      and ask.question == test.question
    :all | :any => true
    :conclude(_) => operands.size == 1
  }
}

// Returns the number of the rule whose code has this address.
internal spec fn rule_of(starts: [u32], at: Int) -> Int {
  opaque

  decreases starts.size

  claim 0 <= result and (result == 0 or result < starts.size)
  claim result == 0 or starts[result] <= at
  claim every later in result + 1..starts.size { at < starts[later] }

  if starts.size <= 1 { return 0 }
  if starts[starts.size - 1] <= at {
    starts.size - 1
  } else {
    rule_of(starts[..starts.size - 1], at)
  }
}

// Whether a program has all of an earlier one's code, with the same meaning.
internal spec fn grows_from(program: Program, earlier: Program) -> Bool {
  earlier.code.is_prefix_of(program.code)
    and earlier.ranges.is_prefix_of(program.ranges)
    and (every at in 0..earlier.code.size {
      program.operands.row_or_empty(at) == earlier.operands.row_or_empty(at)
    })
    and every at in 0..earlier.code.size {
      rule_of(program.rule_starts, at) == rule_of(earlier.rule_starts, at)
    }
}

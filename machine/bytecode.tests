// Runs a rule that joins "answer 0 is from 1 to 3" and "answer 1 isn't" with the given instruction.
fn run_joined(join: Instruction, first: Int?, second: Int?) -> Truth {
  var program = Program { ranges: [Range { low: 1, high: 3 }], rule_starts: [0, 6] }
  program.code = [
    :ask(Ask { question: 0, rule: 0 }),
    :within(Test { question: 0, range: 0 }),
    :ask(Ask { question: 1, rule: 0 }),
    :outside(Test { question: 1, range: 0 }),
    join,
    :conclude(0),
  ]

  operands: List<List<u32>> = [[], [0], [], [2], [1, 3], [4]]
  for row in operands { program.operands.push(row) }

  var truths = List<Truth>()
  program.run(0, [first, second], edit truths)
  truths[5]
}

test run_joined {
  :all, 1, 0       => :holds
  :all, 3, 4       => :holds
  :all, 1, 1       => :ruled_out
  :all, 4, none    => :ruled_out
  :all, none, 3    => :ruled_out
  :all, 1, none    => :unknown
  :all, none, none => :unknown
  :any, 0, 1       => :ruled_out
  :any, 0, 0       => :holds
  :any, 1, none    => :holds
  :any, none, 4    => :holds
  :any, 0, none    => :unknown
  :any, none, none => :unknown
}

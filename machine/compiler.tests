test "a negation is moved down to the tests, which share their question's ask" {
  var book = Rulebook.new()
  days = book.number("Days?", 0, 9)
  book.rule(
    "Odd",
    book.all([book.is_between(days, 0, 5), book.is_between(days, 2, 3).negated()]).negated(),
  )
  program = compile(book)
  expect program.code == [
    :ask(Ask { question: 0, rule: 0 }),
    :outside(Test { question: 0, range: 0 }),
    :within(Test { question: 0, range: 1 }),
    :any,
    :conclude(0),
  ]

  expect program.ranges == [Range { low: 0, high: 5 }, Range { low: 2, high: 3 }]
  expect program.operands.row(1) == [0] and program.operands.row(2) == [0]
  expect program.operands.row(3) == [1, 2] and program.operands.row(4) == [3]
}

test "each rule has its own code for a condition that they share" {
  var book = Rulebook.new()
  sticky = book.is_yes(book.yes_no("Sticky?"))
  book.rule("Aphids", sticky)
  book.rule("Scale", sticky)
  program = compile(book)
  expect program.rule_starts == [0, 3, 6]
  expect program.code[3] == :ask(Ask { question: 0, rule: 1 }) and program.operands.row(4) == [3]
}

test "a condition that's doubled many times doesn't double the code" {
  var book = Rulebook.new()
  var condition = book.is_yes(book.yes_no("Sticky?"))
  for _ in 0..100 { condition = book.any([condition, condition.negated()]) }
  book.rule("Aphids", condition)
  expect compile(book).code.size == 203
}

// A question, a condition or a rule must never be taken for a different one in another rulebook.

import helpline { Condition, Machine, Question, Rulebook }

const card_count = 9

// Each card differs from some other in just one way.
fn declare(edit book: Rulebook, card: Int) -> Question {
  match card {
    0 => book.yes_no("Wet?")
    1 => book.yes_no("Dry?")
    2 => book.choice("Wet?", ["a", "bc"])
    3 => book.choice("Wet?", ["bc", "a"])
    4 => book.choice("Wet?", ["ab", "c"])
    5 => book.choice("Wet?", ["a", "bc", ""])
    6 => book.number("Wet?", 0, 1)
    7 => book.number("Wet?", 0, 1 + (1 << 32))
    else => book.number("Wet?", -1, 1)
  }
}

test "a question is only accepted where it has the same card" {
  (own_card, other_card) = (each(0..card_count), each(0..card_count))
  var book = Rulebook.new(), other = Rulebook.new()
  own = declare(edit book, own_card)
  question = declare(edit other, other_card)
  var call = Machine.new(book).start()
  if own_card == other_card {
    expect question == own and call.reply(question, :unsure) succeeds
    return
  }

  expect book.is_yes(question) fails :unknown_question
  expect book.is_no(question) fails :unknown_question
  expect book.is_one_of(question, ["a"]) fails :unknown_question
  expect book.is_between(question, 0, 0) fails :unknown_question
  expect call.reply(question, :unsure) fails :unknown_question
  call.reply(own, :unsure)
  expect call.withdraw(question) fails :unknown_question
}

const condition_count = 9

// Each condition has the same position in its rulebook, and differs from the first in just one way.
fn build(edit book: Rulebook, variant: Int) -> Condition {
  days = book.number(if variant == 1 { "Weeks?" } else { "Days?" }, 0, 9)
  hours = book.number("Hours?", 0, 9)
  lately = book.is_between(days, if variant == 2 { 0 } else { 1 }, if variant == 3 { 3 } else { 2 })
  shady = book.is_between(if variant == 4 { days } else { hours }, 0, 4)
  inner = match variant {
    5 => book.any([lately, shady])
    6 => book.all([lately, shady.negated()])
    7 => book.all([lately.negated(), shady])
    8 => book.all([shady, shady])
    else => book.all([lately, shady])
  }

  book.any([inner, book.any([])])
}

test "a condition or a rule is only accepted where it means the same" {
  (own_variant, other_variant) = (each(0..condition_count), each(0..condition_count))
  var book = Rulebook.new(), other = Rulebook.new()
  own = build(edit book, own_variant)
  condition = build(edit other, other_variant)
  book.rule("Mold", own)
  rule = other.rule("Mold", condition)
  machine = Machine.new(book)
  if own_variant == other_variant {
    expect book.rule("Moss", condition) succeeds and machine.conclusion(rule) == "Mold"
    return
  }

  expect book.rule("Moss", each(condition, condition.negated())) fails :unknown_condition
  expect book.all([own, condition]) fails :unknown_condition
  expect book.any([condition]) fails :unknown_condition
  expect machine.start().truth(rule) fails :unknown_rule
}

test "copies of a rulebook share what was there before they parted, and nothing after" {
  var book = Rulebook.new()
  sticky = book.is_yes(book.yes_no("Sticky?"))
  var other = copy book
  own_rules = [book.rule("Aphids", sticky), book.rule("Mites", sticky)]
  other_rules = [other.rule("Scale", sticky), other.rule("Mites", sticky.negated())]
  _ = book.is_yes(book.yes_no("Soggy?"))
  dusty = other.yes_no("Dusty?")
  expect book.is_yes(dusty) fails :unknown_question
  expect book.rule("Mildew", other.is_yes(dusty)) fails :unknown_condition

  machine = Machine.new(book)
  expect machine.rules() == own_rules
  expect machine.conclusion(other_rules[each(0, 1)]) fails :unknown_rule
}

test "a machine refuses what was added to its rulebook later" {
  var book = Rulebook.new()
  machine = Machine.new(book)
  sticky = book.yes_no("Sticky?")
  expect machine.card(sticky) fails :unknown_question
  expect machine.conclusion(book.rule("Aphids", book.is_yes(sticky))) fails :unknown_rule
}

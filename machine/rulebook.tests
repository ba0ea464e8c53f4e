test "a question needs a prompt of its own, and a possible answer" {
  var book = Rulebook.new()
  expect book.yes_no("Sticky?").number == 0
  before = copy book
  expect book.number("Sticky?", 0, 9) fails :duplicate("Sticky?")
  expect book.number("Days?", 1, 0) fails :no_possible_answer
  expect book.choice("Color?", []) fails :no_possible_answer
  expect book.choice("Color?", ["red", "tan", "red"]) fails :duplicate("red")
  expect book == before
}

test "a test has to suit its question" {
  var book = Rulebook.new()
  sticky = book.yes_no("Sticky?")
  color = book.choice("Color?", ["red", "tan"])
  days = book.number("Days?", 1, 7)
  before = copy book
  expect book.is_yes(each(color, days)) fails :wrong_kind
  expect book.is_one_of(days, ["red"]) fails :wrong_kind
  expect book.is_between(sticky, 0, 1) fails :wrong_kind
  expect book.is_one_of(color, ["red", "blue"]) fails :unknown_option("blue")
  expect book.is_one_of(color, []) fails :no_possible_answer
  expect book.is_between(days, 5, 4) fails :no_possible_answer
  expect book.is_between(days, 8, 9) fails :no_possible_answer
  expect book.is_no(Question.new(3, book.cards[0])) fails :unknown_question
  expect book == before
}

test "a rule needs a conclusion of its own, and a condition from its rulebook" {
  var book = Rulebook.new(), other = Rulebook.new()
  sticky = book.is_yes(book.yes_no("Sticky?"))
  expect book.rule("Aphids", sticky).number == 0
  expect book.rule("Aphids", sticky.negated()) fails :duplicate("Aphids")
  expect other.rule("Aphids", sticky) fails :unknown_condition
  expect other.all([sticky]) fails :unknown_condition
  expect other.any([sticky]) fails :unknown_condition
}

test "a second all-clear is refused, and so is a later rule with its words" {
  var book = Rulebook.new()
  sticky = book.is_yes(book.yes_no("Sticky?"))
  book.all_clear("All well")
  before = copy book
  expect book.all_clear(each("All well", "Send a photograph")) fails :second_all_clear
  expect book.rule("All well", sticky) fails :duplicate("All well")
  expect book == before
  expect book.rule("all well", sticky).number == 0
}

test "an all-clear can't have an earlier rule's words" {
  var book = Rulebook.new()
  book.rule("Aphids", book.is_yes(book.yes_no("Sticky?")))
  before = copy book
  expect book.all_clear("Aphids") fails :duplicate("Aphids")
  expect book == before
  expect book.all_clear("aphids") succeeds
}

test "neighboring options share one range" {
  expect ranges_covering([4, 0, 1, 1, 2]) == [Range { low: 0, high: 2 }, Range { low: 4, high: 4 }]
}

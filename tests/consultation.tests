import helpline { Answer, Machine, Rulebook }
import tasks

const sticky = garden().questions()[0]
const color = garden().questions()[1]
const waterings = garden().questions()[2]
const soggy = garden().questions()[3]

const aphids = garden().rules()[0]
const rot = garden().rules()[1]
const thirst = garden().rules()[2]

fn garden() -> Machine {
  var book = Rulebook.new()
  is_sticky = book.is_yes(book.yes_no("Sticky?"))
  is_yellow = book.is_one_of(book.choice("Color?", ["green", "yellow", "brown"]), ["yellow"])
  is_often = book.is_between(book.number("Waterings?", 0, 14), 4, 14)
  is_soggy = book.is_yes(book.yes_no("Soggy?"))
  book.rule("Aphids", book.all([is_sticky, is_yellow]))
  book.rule("Rot", book.any([book.all([is_yellow, is_often]), is_soggy]))
  book.rule("Thirst", book.any([is_often, is_soggy]).negated())
  Machine.new(book)
}

// Returns a machine whose last question and rule are past the end of the garden's.
fn orchard() -> Machine {
  var book = Rulebook.new()
  for tree in 0..5 {
    book.rule("Prune {tree}", book.is_yes(book.yes_no("Is {tree} crowded?")))
  }

  Machine.new(book)
}

test "a rule is concluded as soon as it holds" {
  machine = garden()
  var call = machine.start()
  expect call.reply(color, :choice("yellow")).conclusions.is_empty()
  expect call.reply(waterings, :number(4)).conclusions == [rot]
  expect call.truth(aphids) == :unknown and call.truth(thirst) == :ruled_out
  expect call.reply(sticky, :yes).conclusions == [aphids, rot]
  expect machine.conclusion(rot) == "Rot" and machine.card(soggy).prompt == "Soggy?"
}

test "a question in a settled part of an open rule doesn't block it" {
  var call = garden().start()
  expect call.blockers(rot) == [color, waterings, soggy]
  call.reply(color, :choice("green"))
  expect call.blockers(rot) == [soggy] and call.blockers(aphids).is_empty()
}

test "an answer that the caller is unsure of still blocks its rules" {
  var call = garden().start()
  call.reply(color, :choice("yellow"))
  expect call.reply(sticky, :unsure).conclusions.is_empty()
  expect call.blockers(aphids) == [sticky] and call.reply_to(sticky) == Answer.unsure
}

test "a late answer replaces unsure, and withdrawing it leaves no reply" {
  var call = garden().start()
  call.reply(color, :choice("yellow"))
  var never_unsure = copy call
  call.reply(sticky, :unsure)
  expect call.reply(sticky, :yes) == never_unsure.reply(sticky, :yes) and call == never_unsure
  expect call.report().conclusions == [aphids]
  expect call.withdraw(sticky) == never_unsure.withdraw(sticky) and call == never_unsure
  expect call.reply_to(sticky) is none
}

test "only an answer that fits can replace unsure" {
  var call = garden().start()
  call.reply(waterings, :unsure)
  before = copy call
  expect call.reply(waterings, :unsure) fails :already_replied
  expect call.reply(waterings, :yes) fails :wrong_kind
  expect call.reply(waterings, :number(15)) fails :out_of_range(0, 14)
  expect call == before
}

test "a refused reply changes nothing" {
  var call = garden().start()
  call.reply(sticky, :yes)
  before = copy call
  expect call.reply(sticky, each(Answer.yes, :no, :unsure)) fails :already_replied
  expect call.reply(color, :yes) fails :wrong_kind
  expect call.reply(color, :choice("blue")) fails :unknown_option("blue")
  expect call.reply(waterings, :number(15)) fails :out_of_range(0, 14)
  expect call.reply(orchard().questions()[each(0, 4)], :yes) fails :unknown_question
  expect call == before
}

test "another rulebook's rules and questions are refused" {
  machine = garden()
  rule = orchard().rules()[each(0, 3)]
  question = orchard().questions()[each(0, 4)]
  expect machine.conclusion(rule) fails :unknown_rule
  expect machine.start().truth(rule) fails :unknown_rule
  expect machine.start().blockers(rule) fails :unknown_rule
  expect machine.card(question) fails :unknown_question
  expect machine.start().reply_to(question) fails :unknown_question
}

test "the next question blocks the most open rules, and a tie goes to the first" {
  var call = garden().start()
  expect call.report().next == color
  expect call.reply(color, :choice("brown")).next == soggy
  expect call.reply(soggy, :no).next == waterings
  report = call.reply(waterings, :number(0))
  expect report.next is none and report.conclusions == [thirst]
}

test "a question that the caller is unsure of isn't asked again" {
  var call = garden().start()
  for question in [color, waterings, soggy, sticky] {
    expect call.report().next == question
    call.reply(question, :unsure)
  }

  expect call.report().next is none and call.truth(rot) == :unknown
}

test "nothing is asked for a test that every answer passes" {
  var book = Rulebook.new()
  anywhere =
    book.rule("Anywhere", book.is_one_of(book.choice("Where?", ["in", "out"]), ["out", "in"]))
  days = book.number("Days?", Int.min_value(), Int.max_value())
  book.rule("Never", book.is_between(days, Int.min_value(), Int.max_value()).negated())
  report = Machine.new(book).start().report()
  expect report.conclusions == [anywhere] and report.next is none
}

test "an empty rulebook asks nothing and concludes nothing" {
  report = Machine.new(Rulebook.new()).start().report()
  expect report.conclusions.is_empty() and report.next is none
}

test "withdrawing an answer reopens what it settled, and keeps the later answers" {
  var call = garden().start()
  call.reply(soggy, :yes)
  call.reply(color, :choice("green"))
  expect call.report().conclusions == [rot]
  report = call.withdraw(soggy)
  expect report.conclusions.is_empty() and report.next == soggy
  expect call.blockers(rot) == [soggy] and call.reply_to(color) == Answer.choice("green")
}

test "an answer that wasn't needed at first counts once another is withdrawn" {
  var call = garden().start()
  call.reply(soggy, :yes)
  call.reply(color, :choice("yellow"))
  call.reply(waterings, :number(9))
  expect call.withdraw(soggy).conclusions == [rot]
}

test "a large answer is still the same answer after another is withdrawn" {
  number = each(1001, -1001, 1 << 32, (1 << 53) + 1, Int.min_value(), Int.max_value())
  var book = Rulebook.new()
  seeds = book.number("Seeds?", Int.min_value(), Int.max_value())
  crowded = book.yes_no("Crowded?")
  rule =
    book.rule("Thin them", book.any([book.is_between(seeds, number, number), book.is_yes(crowded)]))

  var call = Machine.new(book).start()
  call.reply(crowded, :yes)
  call.reply(seeds, :number(number))
  expect call.withdraw(crowded).conclusions == [rule]
}

test "a refused withdrawal changes nothing" {
  var call = garden().start()
  call.reply(color, :choice("yellow"))
  before = copy call
  expect call.withdraw(sticky) fails :no_reply
  expect call.withdraw(orchard().questions()[each(0, 4)]) fails :unknown_question
  expect call == before
}

test "consultations that share a machine don't affect each other" {
  machine = garden()
  var first = machine.start(), second = machine.start()
  first.reply(soggy, :yes)
  expect second == garden().start() and machine.start() == second
  expect second.reply(soggy, :no).conclusions.is_empty() and first.report().conclusions == [rot]
}

test "several volunteers can use one machine at the same time" {
  machine = garden()
  simulate(only: [], () => {
    found = tasks.map([Answer.yes, :no, :unsure], answer => {
      var call = machine.start()
      call.reply(waterings, :number(0))
      _ = tasks.sleep(1s)
      call.reply(soggy, answer).conclusions
    })

    expect found[0] == [rot] and found[1] == [thirst] and found[2].is_empty()
  })
}

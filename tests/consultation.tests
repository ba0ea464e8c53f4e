// Replies, conclusions, the next question and withdrawals.

import helpline { Answer, Machine, Rulebook }
import tasks
import ./sample {
  aphids, call_after, insects, leaves, mites, overwatered, sample_machine, soggy, sticky, thirst,
  waterings, webs,
}

// Returns a machine whose last question and rule are past the end of the sample's.
fn orchard() -> Machine {
  var book = Rulebook.new()
  for tree in 0..7 {
    book.rule("Prune {tree}", book.is_yes(book.yes_no("Is {tree} crowded?")))
  }

  Machine.new(book)
}

test "a rule is concluded as soon as it holds" {
  machine = sample_machine()
  var call = machine.start()
  expect call.reply(sticky, :yes).conclusions.is_empty()
  expect call.reply(insects, :yes).conclusions == [aphids]
  expect call.reply(waterings, :number(6)).conclusions == [aphids]
  expect call.truth(overwatered) == :unknown and call.truth(thirst) == :ruled_out
  expect call.reply(leaves, :choice("yellow")).conclusions == [overwatered, aphids]
  expect machine.conclusion(thirst) == "Thirst" and machine.card(soggy).prompt == "Soggy?"
}

test "a question in a settled part of an open rule doesn't block it" {
  var call = sample_machine().start()
  expect call.blockers(overwatered) == [leaves, waterings, soggy]
  call.reply(soggy, :yes)
  expect call.blockers(overwatered) == [leaves] and call.blockers(thirst).is_empty()
}

test "an answer that the caller is unsure of still blocks its rules" {
  var call = call_after([(insects, :yes)])
  expect call.reply(sticky, :unsure).conclusions.is_empty()
  expect call.blockers(aphids) == [sticky] and call.reply_to(sticky) == Answer.unsure
}

test "a late answer replaces unsure, and withdrawing it leaves no reply" {
  var call = call_after([(insects, :yes)])
  var never_unsure = copy call
  call.reply(sticky, :unsure)
  expect call.reply(sticky, :yes) == never_unsure.reply(sticky, :yes) and call == never_unsure
  expect call.report().conclusions == [aphids]
  expect call.withdraw(sticky) == never_unsure.withdraw(sticky) and call == never_unsure
  expect call.reply_to(sticky) is none
}

test "only an answer that fits can replace unsure" {
  var call = call_after([(waterings, :unsure)])
  before = copy call
  expect call.reply(waterings, :unsure) fails :already_replied
  expect call.reply(waterings, :yes) fails :wrong_kind
  expect call.reply(waterings, :number(22)) fails :out_of_range(0, 21)
  expect call == before
}

test "a refused reply changes nothing" {
  var call = call_after([(sticky, :yes)])
  before = copy call
  expect call.reply(sticky, each(Answer.yes, :no, :unsure)) fails :already_replied
  expect call.reply(leaves, :yes) fails :wrong_kind
  expect call.reply(leaves, :choice("blue")) fails :unknown_option("blue")
  expect call.reply(waterings, :number(22)) fails :out_of_range(0, 21)
  expect call.reply(orchard().questions()[each(0, 6)], :yes) fails :unknown_question
  expect call == before
}

test "another rulebook's rules and questions are refused" {
  machine = sample_machine()
  rule = orchard().rules()[each(0, 4)]
  question = orchard().questions()[each(0, 6)]
  expect machine.conclusion(rule) fails :unknown_rule
  expect machine.start().truth(rule) fails :unknown_rule
  expect machine.start().blockers(rule) fails :unknown_rule
  expect machine.card(question) fails :unknown_question
  expect machine.start().reply_to(question) fails :unknown_question
}

test "the next question blocks the most open rules, and a tie goes to the first" {
  var call = sample_machine().start()
  expect call.report().next == waterings
  expect call.reply(waterings, :number(0)).next == soggy
  expect call.reply(soggy, :no).next == insects
  expect call.reply(insects, :no).next == webs
  report = call.reply(webs, :yes)
  expect report.next is none and report.conclusions == [thirst, mites]
}

test "a question that the caller is unsure of isn't asked again" {
  var call = sample_machine().start()
  for question in [waterings, soggy, insects, leaves, sticky, webs] {
    expect call.report().next == question
    call.reply(question, :unsure)
  }

  expect call.report().next is none and call.truth(overwatered) == :unknown
}

test "nothing is asked for a test that every answer passes" {
  var book = Rulebook.new()
  anywhere =
    book.rule("Anywhere", book.is_one_of(book.choice("Where?", ["in", "out"]), ["out", "in"]))
  days = book.number("Days?", Int.min_value(), Int.max_value())
  book.rule("Never", book.is_between(days, Int.min_value(), Int.max_value()).negated())
  report = Machine.new(book).start().report()
  expect report.conclusions == [anywhere] and report.next is none
}

test "an empty rulebook asks nothing and concludes nothing" {
  report = Machine.new(Rulebook.new()).start().report()
  expect report.conclusions.is_empty() and report.next is none
}

test "withdrawing an answer reopens what it settled, and keeps the later answers" {
  var call = call_after([(soggy, :yes), (waterings, :number(0)), (leaves, :choice("yellow"))])
  expect call.report().conclusions == [overwatered]
  report = call.withdraw(soggy)
  expect report.conclusions.is_empty() and report.next == soggy
  expect call.blockers(overwatered) == [soggy] and call.reply_to(leaves) == Answer.choice("yellow")
}

test "an answer that wasn't needed at first counts once another is withdrawn" {
  var call = call_after([(soggy, :yes), (leaves, :choice("yellow")), (waterings, :number(9))])
  expect call.withdraw(soggy).conclusions == [overwatered]
}

test "a large answer is still the same answer after another is withdrawn" {
  number = each(1001, -1001, 1 << 32, (1 << 53) + 1, Int.min_value(), Int.max_value())
  var book = Rulebook.new()
  seeds = book.number("Seeds?", Int.min_value(), Int.max_value())
  crowded = book.yes_no("Crowded?")
  rule =
    book.rule("Thin them", book.any([book.is_between(seeds, number, number), book.is_yes(crowded)]))

  var call = Machine.new(book).start()
  call.reply(crowded, :yes)
  call.reply(seeds, :number(number))
  expect call.withdraw(crowded).conclusions == [rule]
}

test "a refused withdrawal changes nothing" {
  var call = call_after([(leaves, :choice("yellow"))])
  before = copy call
  expect call.withdraw(sticky) fails :no_reply
  expect call.withdraw(orchard().questions()[each(0, 6)]) fails :unknown_question
  expect call == before
}

test "consultations that share a machine don't affect each other" {
  machine = sample_machine()
  var first = machine.start(), second = machine.start()
  first.reply(leaves, :choice("yellow"))
  first.reply(soggy, :yes)
  expect second == sample_machine().start() and machine.start() == second
  expect second.reply(soggy, :no).conclusions.is_empty()
  expect first.report().conclusions == [overwatered]
}

test "several volunteers can use one machine at the same time" {
  machine = sample_machine()
  simulate(only: [], () => {
    found = tasks.map([Answer.yes, :no, :unsure], answer => {
      var call = call_after([(leaves, :choice("yellow")), (waterings, :number(0))], machine)
      _ = tasks.sleep(1s)
      call.reply(soggy, answer).conclusions
    })

    expect found[0] == [overwatered] and found[1] == [thirst] and found[2].is_empty()
  })
}

// The all-clear, which is a call's conclusion once every rule is ruled out.

import helpline { Consultation, FollowUp, Machine, Question, Report, Rulebook }
import ./sample {
  aphids, call_after, insects, leaves, overwatered, sample_machine, sample_rulebook, soggy, sticky,
  waterings, webs,
}

const all_well = Report { conclusions: [], next: none, all_clear: "All well" }
const nothing_more = Report { conclusions: [], next: none, all_clear: none }

fn asks(question: Question) -> Report { Report { ..nothing_more, next: question } }

// Returns a call in which Thirst and Mites are ruled out, which leaves Overwatered and Aphids.
fn two_rules_left(machine: Machine = sample_machine("All well")) -> Consultation {
  call_after([(waterings, :number(3)), (webs, :no)], machine)
}

// Takes a call that ends with the all-clear, and checks each report on the way.
fn healthy_call(machine: Machine = sample_machine("All well")) -> Consultation {
  var call = two_rules_left(machine)
  expect call.report() == asks(leaves)
  expect call.reply(leaves, :choice("green")) == asks(sticky)
  expect call.reply(sticky, :no) == all_well
  call
}

test "the all-clear is announced when nothing is found, and isn't one of the rules" {
  machine = sample_machine("All well")
  expect machine.start().report() == asks(waterings)
  expect healthy_call(machine).follow_up() == FollowUp { still_possible: [], to_check: [] }
  expect machine.rules().map(rule => machine.conclusion(rule))
    == ["Overwatered", "Thirst", "Aphids", "Mites"]
}

test "a withdrawal takes the all-clear back" {
  var call = healthy_call()
  expect call.withdraw(sticky) == asks(sticky)
  expect call.reply(sticky, :yes) == asks(insects)
  expect call.reply(insects, :yes) == Report { ..nothing_more, conclusions: [aphids] }
}

test "a withdrawal that reopens no rule still announces the all-clear" {
  var call = healthy_call()
  expect call.reply(insects, :no) == all_well
  expect call.withdraw(sticky) == all_well
}

test "a rule's conclusion is announced alone" {
  var call = two_rules_left()
  call.reply(leaves, :choice("yellow"))
  call.reply(soggy, :yes)
  expect call.reply(sticky, :no) == Report { ..nothing_more, conclusions: [overwatered] }
}

test "a call that's taken up gets today's all-clear, if there is one" {
  note = healthy_call().note()
  reworded = sample_machine("Send a photograph").take_up(note).call
  expect reworded.report() == Report { ..nothing_more, all_clear: "Send a photograph" }

  plain = sample_machine().take_up(note).call
  expect plain.report() == nothing_more and plain.note() == note
}

test "a rule that's new since the note has to be ruled out first" {
  var book = sample_rulebook("All well")
  holes = book.yes_no("Holes?")
  book.rule("Slugs", book.is_yes(holes))
  var call = copy Machine.new(book).take_up(healthy_call().note()).call
  expect call.report() == asks(holes)
  expect call.reply(holes, :no) == all_well
}

test "a refusal leaves the all-clear as it was" {
  var book = sample_rulebook("All well")
  always = book.all([])
  expect book.all_clear(each("All well", "Send a photograph")) fails :second_all_clear
  expect book.rule("All well", always) fails :duplicate("All well")
  _ = healthy_call(Machine.new(book))

  var plain = sample_rulebook()
  expect plain.all_clear("Aphids") fails :duplicate("Aphids")
  expect plain.all_clear("aphids") succeeds
}

test "the all-clear is announced at the start if there are no rules, but not if one holds" {
  var book = Rulebook.new()
  book.all_clear("All well")
  expect Machine.new(book).start().report() == all_well

  always = book.rule("Always", book.all([]))
  expect Machine.new(book).start().report() == Report { ..nothing_more, conclusions: [always] }
}

// Announcing it here would break rule 1 in NOTES.md.
test "the all-clear is held back while a late answer could overturn it" {
  var call = two_rules_left()
  call.reply(leaves, :choice("green"))
  call.reply(sticky, :unsure)
  expect call.reply(insects, :yes) == nothing_more
  expect sample_machine("All well").take_up(call.note()).call.report() == nothing_more

  var other = copy call
  expect call.reply(sticky, :yes) == Report { ..nothing_more, conclusions: [aphids] }
  expect other.reply(sticky, :no) == all_well
}

test "an unsure reply that blocks no rule doesn't hold the all-clear back" {
  var call = two_rules_left()
  call.reply(leaves, :choice("green"))
  call.reply(sticky, :unsure)
  expect call.reply(insects, :no) == all_well
}

test "a rule that can't hold still holds the all-clear back while it's open" {
  var book = Rulebook.new()
  days = book.number("Days?", 0, 9)
  book.rule("Never", book.all([book.is_between(days, 0, 3), book.is_between(days, 5, 9)]))
  book.all_clear("All well")
  var call = Machine.new(book).start()
  expect call.reply(days, :unsure) == nothing_more
  expect call.reply(days, :number(2)) == all_well
}

// Runs rulebooks whose shapes would exhaust the stack or take quadratic time in a careless machine.

import helpline { Condition, Machine, Rulebook }

const size = 300_000

fn confirm(is_so: Bool, what: Str) {
  if not is_so { panic("expected that {what}") }
}

fn symptoms(edit book: Rulebook) -> List<Condition> {
  List.filled_by(size, number => book.is_yes(book.yes_no("Symptom {number}?")))
}

// One answer at the bottom settles every level above it.
fn deep_rule() {
  var book = Rulebook.new()
  var condition = book.all([])
  for symptom in symptoms(edit book) {
    condition = book.any([condition.negated(), symptom.negated()]).negated()
  }

  rule = book.rule("Deep", condition)
  machine = Machine.new(book)
  var call = machine.start()
  confirm(call.blockers(rule).size == size, "every question blocks the deep rule")
  confirm(call.reply(machine.questions()[0], :no).next is none, "one answer ends the call")
  confirm(call.truth(rule) == :ruled_out, "the deep rule is ruled out")
  call.withdraw(machine.questions()[0])
  confirm(call == machine.start(), "the withdrawal restores the deep rule")
}

// Each reply has to cost far less than the whole rule.
fn wide_rule() {
  var book = Rulebook.new()
  rule = book.rule("Wide", book.all(symptoms(edit book)))
  machine = Machine.new(book)
  var call = machine.start(), report = call.report()
  for question in machine.questions() {
    confirm(report.next == question, "each question is asked in turn")
    confirm(report.conclusions.is_empty(), "nothing is concluded early")
    report = call.reply(question, :yes)
  }

  confirm(report.conclusions == [rule] and report.next is none, "the wide rule is concluded")
}

// One answer settles every rule, and so frees every other question.
fn many_rules() {
  var book = Rulebook.new()
  others = symptoms(edit book)
  dead = book.yes_no("Is it dead?")
  is_dead = book.is_yes(dead)
  for number, symptom in others { book.rule("Problem {number}", book.any([symptom, is_dead])) }

  machine = Machine.new(book)
  var call = machine.start()
  confirm(call.report().next == dead, "the shared question comes first")
  report = call.reply(dead, :yes)
  confirm(
    report.conclusions.size == size and report.conclusions == machine.rules(),
    "every rule holds",
  )
  confirm(report.next is none, "nothing else is asked")
  call.withdraw(dead)
  confirm(call == machine.start(), "the withdrawal reopens every rule")
}

// Each option of one choice has a rule of its own.
fn many_options() {
  start = Clock.monotonic()
  var book = Rulebook.new()
  names = List.filled_by(size, number => "Plant {number.zero_pad(6)}")
  plant = book.choice("Which plant is it?", names.map(name => name[..]))
  for name in names {
    book.rule("Leaflet for {name}", book.is_one_of(plant, [name]))
  }

  machine = Machine.new(book)
  var call = machine.start()
  report = call.reply(plant, :choice(names[size - 1]))
  confirm(report.conclusions == [machine.rules()[size - 1]], "only that plant's rule holds")
  taken = Clock.monotonic() - start
  confirm(taken < 20s, "many options take under 20s, and not {taken}")
}

fn main() {
  deep_rule()
  wide_rule()
  many_rules()
  many_options()
}

// Runs rulebooks whose shapes would exhaust the stack or take quadratic time in a careless machine.

import helpline { Condition, Machine, Refusal, Rulebook }

const size = 300_000

// Each shape needs about a second. One that took quadratic time would need a minute or more.
const time_limit = 20s

fn confirm(is_so: Bool, what: Str) {
  if not is_so { panic("expected that {what}") }
}

fn symptoms(edit book: Rulebook) -> List<Condition> {
  List.filled_by(size, number => book.is_yes(book.yes_no("Symptom {number}?")))
}

// One answer at the bottom settles every level above it.
fn deep_rule() {
  var book = Rulebook.new()
  var condition = book.all([])
  for symptom in symptoms(edit book) {
    condition = book.any([condition.negated(), symptom.negated()]).negated()
  }

  rule = book.rule("Deep", condition)
  machine = Machine.new(book)
  var call = machine.start()
  confirm(call.blockers(rule).size == size, "every question blocks the deep rule")
  confirm(call.follow_up().still_possible[0].reach == :within_reach, "it's within reach")
  confirm(call.reply(machine.questions()[0], :no).next is none, "one answer ends the call")
  confirm(call.truth(rule) == :ruled_out, "the deep rule is ruled out")
  call.withdraw(machine.questions()[0])
  confirm(call == machine.start(), "the withdrawal restores the deep rule")
}

// Each reply has to cost far less than the whole rule.
fn wide_rule() {
  var book = Rulebook.new()
  rule = book.rule("Wide", book.all(symptoms(edit book)))
  machine = Machine.new(book)
  var call = machine.start(), report = call.report()
  for question in machine.questions() {
    confirm(report.next == question, "each question is asked in turn")
    confirm(report.conclusions.is_empty(), "nothing is concluded early")
    report = call.reply(question, :yes)
  }

  confirm(report.conclusions == [rule] and report.next is none, "the wide rule is concluded")
}

// One answer settles every rule, and so frees every other question.
fn many_rules() {
  var book = Rulebook.new()
  others = symptoms(edit book)
  dead = book.yes_no("Is it dead?")
  is_dead = book.is_yes(dead)
  for number, symptom in others { book.rule("Problem {number}", book.any([symptom, is_dead])) }

  machine = Machine.new(book)
  var call = machine.start()
  confirm(call.report().next == dead, "the shared question comes first")
  report = call.reply(dead, :yes)
  confirm(
    report.conclusions.size == size and report.conclusions == machine.rules(),
    "every rule holds",
  )
  confirm(report.next is none, "nothing else is asked")
  call.withdraw(dead)
  confirm(call == machine.start(), "the withdrawal reopens every rule")
}

fn plant_names() -> List<Text> { List.filled_by(size, number => "Plant {number.zero_pad(6)}") }

// Each option of one choice has a rule of its own.
fn many_options() {
  var book = Rulebook.new()
  names = plant_names()
  plant = book.choice("Which plant is it?", names.map(name => name[..]))
  for name in names {
    book.rule("Leaflet for {name}", book.is_one_of(plant, [name]))
  }

  machine = Machine.new(book)
  var call = machine.start()
  report = call.reply(plant, :choice(names[size - 1]))
  confirm(report.conclusions == [machine.rules()[size - 1]], "only that plant's rule holds")
}

// One test lists every second option, so that no two of them share a range.
fn long_test() {
  var book = Rulebook.new()
  names = plant_names()
  plant = book.choice("Which plant is it?", names.map(name => name[..]))
  hardy = List.filled_by(size / 2, number => names[2 * number][..])
  rule = book.rule("Hardy", book.is_one_of(plant, hardy))

  var call = Machine.new(book).start()
  confirm(
    call.reply(plant, :choice(names[size - 2])).conclusions == [rule],
    "a listed plant passes",
  )
  call.withdraw(plant)
  call.reply(plant, :choice(names[size - 1]))
  confirm(call.truth(rule) == :ruled_out, "any other plant fails")
}

// Each answer to one number question has a rule of its own.
fn many_ranges() {
  var book = Rulebook.new()
  seeds = book.number("How many seeds came up?", 0, size - 1)
  for count in 0..size {
    book.rule("Just {count}", book.is_between(seeds, count, count))
  }

  machine = Machine.new(book)
  var call = machine.start()
  report = call.reply(seeds, :number(size - 1))
  confirm(report.conclusions == [machine.rules()[size - 1]], "only that number's rule holds")
}

// Each level uses the one below both plain and negated. It holds if an even number of answers are
// no.
fn shared_parts() {
  var book = Rulebook.new()
  var is_even = book.all([])
  for symptom in symptoms(edit book) {
    stays_even = book.all([is_even, symptom])
    is_even = book.any([stays_even, book.all([is_even.negated(), symptom.negated()])])
  }

  rule = book.rule("Even", is_even)
  machine = Machine.new(book)
  var call = machine.start()
  confirm(call.follow_up().still_possible[0].reach == :within_reach, "it's within reach")
  for question in machine.questions() { call.reply(question, :no) }
  confirm(call.report().conclusions == [rule], "an even number of answers are no")
}

// Every reply is to be checked, and then goes through a note.
fn long_follow_up() {
  var book = Rulebook.new()
  all_symptoms = symptoms(edit book)
  for number, symptom in all_symptoms { book.rule("Problem {number}", symptom) }
  book.rule("Everything", book.all(all_symptoms))

  machine = Machine.new(book)
  var call = machine.start()
  for question in machine.questions() { call.reply(question, :unsure) }
  follow_up = call.follow_up()
  confirm(
    follow_up.still_possible.count(open => open.reach == :stuck) == size + 1,
    "every rule is stuck",
  )
  confirm(
    follow_up.to_check.map(check => check.question) == machine.questions(),
    "every question is to be checked",
  )
  confirm(machine.take_up(call.note()).call == call, "the note gives the same call")
}

// Since the note was written, the questions have been reversed, and each concludes a rule.
fn long_note() {
  var earlier = Rulebook.new(), book = Rulebook.new()
  questions = List.filled_by(size, number => earlier.yes_no("Symptom {size - 1 - number}?"))
  var call = Machine.new(earlier).start()
  for question in questions { call.reply(question, :yes) }
  note = call.note()
  confirm(Machine.new(book).take_up(note).dropped.size == size, "an empty rulebook keeps nothing")

  for number, symptom in symptoms(edit book) { book.rule("Problem {number}", symptom) }
  machine = Machine.new(book)
  confirm(machine.take_up(note).call.report().conclusions == machine.rules(), "every rule holds")

  wrapped = note.bytes.chunks(1).map(line => line.utf8_lossy()).join("\r\n")
  confirm(
    machine.take_up(wrapped).call.note() == machine.take_up(note).call.note(),
    "it can be wrapped",
  )
}

// Nothing is left to ask and nothing is found, so every report has to decide on the all-clear. At
// first, only the last rule holds it back.
fn late_all_clear() {
  var book = Rulebook.new()
  others = symptoms(edit book)
  (ill, dead) = (book.yes_no("Is it ill?"), book.yes_no("Is it dead?"))
  is_ill = book.is_yes(ill)
  for number, symptom in others { book.rule("Problem {number}", book.all([symptom, is_ill])) }
  book.rule("Dead", book.is_yes(dead))
  book.all_clear("All well")

  machine = Machine.new(book)
  var call = machine.start()
  call.reply(ill, :no)
  call.reply(dead, :unsure)
  for question in machine.questions()[..size] {
    confirm(call.reply(question, :yes).all_clear is none, "an open rule holds the all-clear back")
  }

  call.reply(dead, :no)
  for question in machine.questions()[..size] {
    confirm(call.withdraw(question).all_clear == "All well", "the all-clear stands")
  }

  confirm(machine.take_up(call.note()).call.report() == call.report(), "the note gives it too")
}

// Returns whether a shape was built, compiled and consulted within the time limit.
fn is_quick(name: Str, shape: fn() fails Refusal) -> Bool {
  start = Clock.monotonic()
  shape()
  taken = Clock.monotonic() - start
  Console.print("{name}: {taken}")
  taken < time_limit
}

fn main() {
  verdicts = [
    is_quick("a deep rule", deep_rule),
    is_quick("a wide rule", wide_rule),
    is_quick("many rules", many_rules),
    is_quick("many options", many_options),
    is_quick("a long test", long_test),
    is_quick("many ranges", many_ranges),
    is_quick("shared parts", shared_parts),
    is_quick("a long follow-up", long_follow_up),
    is_quick("a long note", long_note),
    is_quick("a late all-clear", late_all_clear),
  ]

  confirm(not verdicts.has(false), "each shape takes under {time_limit}")
}

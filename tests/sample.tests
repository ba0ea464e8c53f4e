// The rulebook that the tests in this folder share. Unlike the demo's, it's small enough to work
// each answer out by hand:
//
//     Overwatered   yellow leaves, and either soggy soil or 6 or more waterings
//     Thirst        neither soggy soil nor 2 or more waterings
//     Aphids        sticky leaves, and insects
//     Mites         webs, and no insects

import helpline { Answer, Consultation, Machine, Question, Rulebook }

pub const leaves = sample_machine().questions()[0]
pub const waterings = sample_machine().questions()[1]
pub const soggy = sample_machine().questions()[2]
pub const sticky = sample_machine().questions()[3]
pub const insects = sample_machine().questions()[4]
pub const webs = sample_machine().questions()[5]

pub const overwatered = sample_machine().rules()[0]
pub const thirst = sample_machine().rules()[1]
pub const aphids = sample_machine().rules()[2]
pub const mites = sample_machine().rules()[3]

pub fn sample_rulebook(all_clear: Str? = none) -> Rulebook {
  var book = Rulebook.new()
  if all_clear is some(words) { book.all_clear(words) }
  is_yellow = book.is_one_of(book.choice("Leaves?", ["green", "yellow", "brown"]), ["yellow"])
  count = book.number("Waterings?", 0, 21)
  is_soggy = book.is_yes(book.yes_no("Soggy?"))
  is_sticky = book.is_yes(book.yes_no("Sticky?"))
  has_insects = book.is_yes(book.yes_no("Insects?"))
  has_webs = book.is_yes(book.yes_no("Webs?"))
  is_wet = book.any([is_soggy, book.is_between(count, 6, 21)])
  book.rule("Overwatered", book.all([is_yellow, is_wet]))
  book.rule("Thirst", book.any([is_soggy, book.is_between(count, 2, 21)]).negated())
  book.rule("Aphids", book.all([is_sticky, has_insects]))
  book.rule("Mites", book.all([has_webs, has_insects.negated()]))
  book
}

pub fn sample_machine(all_clear: Str? = none) -> Machine { Machine.new(sample_rulebook(all_clear)) }

// Returns a new call that has had these replies.
pub fn call_after(
  replies: [(Question, Answer)],
  machine: Machine = sample_machine(),
) -> Consultation {
  var call = machine.start()
  for (question, answer) in replies { call.reply(question, answer) }
  call
}

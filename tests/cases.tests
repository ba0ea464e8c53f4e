// The rulebook and the worked cases from the ticket "Let a caller go and look, and ring back".

import helpline {
  Answer, Check, Consultation, Dropped, FollowUp, Machine, OpenRule, Question, Rule, Rulebook,
}

const leaves = garden().questions()[0]
const waterings = garden().questions()[1]
const soggy = garden().questions()[2]
const sticky = garden().questions()[3]
const insects = garden().questions()[4]
const webs = garden().questions()[5]

const overwatered = garden().rules()[0]
const thirst = garden().rules()[1]
const aphids = garden().rules()[2]
const mites = garden().rules()[3]

fn garden() -> Machine {
  var book = Rulebook.new()
  is_yellow = book.is_one_of(book.choice("Leaves?", ["green", "yellow", "brown"]), ["yellow"])
  count = book.number("Waterings?", 0, 21)
  is_soggy = book.is_yes(book.yes_no("Soggy?"))
  is_sticky = book.is_yes(book.yes_no("Sticky?"))
  has_insects = book.is_yes(book.yes_no("Insects?"))
  has_webs = book.is_yes(book.yes_no("Webs?"))
  is_wet = book.any([is_soggy, book.is_between(count, 6, 21)])
  book.rule("Overwatered", book.all([is_yellow, is_wet]))
  book.rule("Thirst", book.any([is_soggy, book.is_between(count, 2, 21)]).negated())
  book.rule("Aphids", book.all([is_sticky, has_insects]))
  book.rule("Mites", book.all([has_webs, has_insects.negated()]))
  Machine.new(book)
}

fn call_after(replies: [(Question, Answer)]) -> Consultation {
  var call = garden().start()
  for (question, answer) in replies { call.reply(question, answer) }
  call
}

fn within_reach(rule: Rule) -> OpenRule { OpenRule { rule, reach: :within_reach } }

fn stuck(rule: Rule) -> OpenRule { OpenRule { rule, reach: :stuck } }

test "an unsure question is only to be checked while it blocks a rule" {
  expect garden().start().follow_up()
    == FollowUp { still_possible: garden().rules().map(within_reach), to_check: [] }

  var call = call_after([(leaves, :choice("yellow")), (soggy, :unsure)])
  expect call.follow_up() == FollowUp {
    still_possible: [
      within_reach(overwatered),
      stuck(thirst),
      within_reach(aphids),
      within_reach(mites),
    ],
    to_check: [Check { question: soggy, rules: [overwatered, thirst] }],
  }

  expect call.reply(waterings, :number(7)).conclusions == [overwatered]
  expect call.follow_up()
    == FollowUp { still_possible: [within_reach(aphids), within_reach(mites)], to_check: [] }
}

test "the check that blocks most comes first, and a tie goes to the first declared" {
  var call = call_after([(webs, :unsure), (insects, :unsure), (sticky, :unsure), (soggy, :unsure)])
  expect call.follow_up() == FollowUp {
    still_possible: [within_reach(overwatered), stuck(thirst), stuck(aphids), stuck(mites)],
    to_check: [
      Check { question: soggy, rules: [overwatered, thirst] },
      Check { question: insects, rules: [aphids, mites] },
      Check { question: sticky, rules: [aphids] },
      Check { question: webs, rules: [mites] },
    ],
  }

  expect call.report().next == waterings
  expect call.reply(leaves, :choice("green")).next == waterings
  expect call.follow_up().still_possible == [stuck(thirst), stuck(aphids), stuck(mites)]
  expect call.follow_up().to_check.map(check => check.question) == [insects, soggy, sticky, webs]
}

test "a late answer concludes a rule, and leaves no trace of unsure" {
  var call = call_after([(sticky, :yes), (insects, :unsure)])
  expect call.reply(insects, :unsure) fails :already_replied
  expect call.reply(insects, :number(3)) fails :wrong_kind
  expect call.reply(sticky, :no) fails :already_replied
  expect call.reply_to(insects) == Answer.unsure
  expect call.reply(insects, :yes).conclusions == [aphids]

  call.withdraw(insects)
  expect call.reply_to(insects) is none and call.follow_up().to_check.is_empty()
  expect call.note() == call_after([(sticky, :yes)]).note()
}

const first_replies: List<(Question, Answer)> = [
  (leaves, :choice("yellow")),
  (waterings, :number(3)),
  (soggy, :unsure),
  (sticky, :yes),
  (insects, :no),
]

fn first_note() -> Text { call_after(first_replies).note() }

test "the order of the replies makes no difference to the note" {
  expect call_after(first_replies.reversed()).note() == first_note()
}

test "a note is taken up on a machine that's built afresh" {
  taken = garden().take_up(" {first_note()}\n")
  var call = copy taken.call
  expect taken.dropped.is_empty() and call == call_after(first_replies)
  expect call.report().conclusions.is_empty() and call.report().next == webs
  expect call.follow_up().to_check == [Check { question: soggy, rules: [overwatered] }]
  expect call.reply(soggy, :yes).conclusions == [overwatered]
}

test "the note of a call with no replies gives a call at its start" {
  taken = garden().take_up(garden().start().note())
  expect taken.call == garden().start() and taken.dropped.is_empty()
}

fn replies_of(call: Consultation, machine: Machine) -> List<Answer?> {
  machine.questions().map(question => call.reply_to(question))
}

test "a reply follows its prompt and its option's words into a revised rulebook" {
  var book = Rulebook.new()
  no_insects = book.is_no(book.yes_no("Insects?"))
  _ = book.choice("Soggy?", ["dry", "damp", "wet"])
  is_yellow =
    book.is_one_of(book.choice("Leaves?", ["yellow", "brown", "green", "dusty"]), ["yellow"])
  _ = book.number("Waterings?", 0, 2)
  _ = book.yes_no("Sticky leaves?")
  hunger = book.rule("Hunger", book.all([is_yellow, no_insects]))
  machine = Machine.new(book)

  taken = machine.take_up(first_note())
  expect replies_of(taken.call, machine)
    == [some(:no), some(:unsure), some(:choice("yellow")), none, none]
  expect taken.call.report().conclusions == [hunger]
  expect taken.dropped == [
    Dropped { prompt: "Waterings?", answer: :number(3), reason: :no_longer_allowed },
    Dropped { prompt: "Sticky?", answer: :yes, reason: :question_gone },
  ]
}

test "a reply never becomes an answer that only looks like it" {
  var book = Rulebook.new()
  _ = book.choice("Leaves?", ["green", "brown"])
  _ = book.choice("Waterings?", ["3", "4"])
  _ = book.yes_no("soggy?")
  _ = book.choice("Sticky?", ["yes", "no"])
  _ = book.yes_no("Insects?")
  machine = Machine.new(book)

  taken = machine.take_up(first_note())
  expect replies_of(taken.call, machine) == [none, none, none, none, some(:no)]
  expect taken.dropped == [
    Dropped { prompt: "Leaves?", answer: :choice("yellow"), reason: :no_longer_allowed },
    Dropped { prompt: "Waterings?", answer: :number(3), reason: :other_kind },
    Dropped { prompt: "Soggy?", answer: :unsure, reason: :question_gone },
    Dropped { prompt: "Sticky?", answer: :yes, reason: :other_kind },
  ]
}

test "a note that's cut short or changed is refused, and so is other text" {
  machine = garden()
  note = first_note()
  expect machine.take_up("hello") fails :bad_note
  for at in 0..note.size {
    expect machine.take_up(note[..at]) fails :bad_note
    for char in "09afAF%+/=:@ \né".chars {
      changed = "{note[..at]}{char}{note[at + 1..]}"
      if changed != note { expect machine.take_up(changed) fails :bad_note }
    }
  }
}

test "odd words and the lowest number come through a note of one line" {
  var book = Rulebook.new()
  odd = book.choice("One\n\"two\" \\ é ", ["a", ""])
  seeds = book.number("Seeds?", Int.min_value(), 0)
  machine = Machine.new(book)
  var call = machine.start()
  call.reply(odd, :choice(""))
  call.reply(seeds, :number(Int.min_value()))
  expect call.note().lines().size == 1

  taken = machine.take_up(call.note())
  expect taken.call == call and taken.dropped.is_empty()
  expect replies_of(taken.call, machine) == [some(:choice("")), some(:number(Int.min_value()))]
}

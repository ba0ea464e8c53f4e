// Writing a call's note, and taking it up again.

import helpline { Answer, Check, Consultation, Dropped, Machine, Question, Rulebook }
import ./sample {
  call_after, insects, leaves, overwatered, sample_machine, soggy, sticky, waterings, webs,
}

const first_replies: List<(Question, Answer)> = [
  (leaves, :choice("yellow")),
  (waterings, :number(3)),
  (soggy, :unsure),
  (sticky, :yes),
  (insects, :no),
]

fn first_note() -> Text { call_after(first_replies).note() }

test "the order of the replies makes no difference to the note" {
  expect call_after(first_replies.reversed()).note() == first_note()
}

test "a note is taken up on a machine that's built afresh" {
  taken = sample_machine().take_up(" {first_note()}\n")
  var call = copy taken.call
  expect taken.dropped.is_empty() and call == call_after(first_replies)
  expect call.report().conclusions.is_empty() and call.report().next == webs
  expect call.follow_up().to_check == [Check { question: soggy, rules: [overwatered] }]
  expect call.reply(soggy, :yes).conclusions == [overwatered]
}

test "the note of a call with no replies gives a call at its start" {
  taken = sample_machine().take_up(sample_machine().start().note())
  expect taken.call == sample_machine().start() and taken.dropped.is_empty()
}

fn replies_of(call: Consultation, machine: Machine) -> List<Answer?> {
  machine.questions().map(question => call.reply_to(question))
}

test "a reply follows its prompt and its option's words into a revised rulebook" {
  var book = Rulebook.new()
  no_insects = book.is_no(book.yes_no("Insects?"))
  _ = book.choice("Soggy?", ["dry", "damp", "wet"])
  is_yellow =
    book.is_one_of(book.choice("Leaves?", ["yellow", "brown", "green", "dusty"]), ["yellow"])
  _ = book.number("Waterings?", 0, 2)
  _ = book.yes_no("Sticky leaves?")
  hunger = book.rule("Hunger", book.all([is_yellow, no_insects]))
  machine = Machine.new(book)

  taken = machine.take_up(first_note())
  expect replies_of(taken.call, machine)
    == [some(:no), some(:unsure), some(:choice("yellow")), none, none]
  expect taken.call.report().conclusions == [hunger]
  expect taken.dropped == [
    Dropped { prompt: "Waterings?", answer: :number(3), reason: :no_longer_allowed },
    Dropped { prompt: "Sticky?", answer: :yes, reason: :question_gone },
  ]
}

test "a reply never becomes an answer that only looks like it" {
  var book = Rulebook.new()
  _ = book.choice("Leaves?", ["green", "brown"])
  _ = book.choice("Waterings?", ["3", "4"])
  _ = book.yes_no("soggy?")
  _ = book.choice("Sticky?", ["yes", "no"])
  _ = book.yes_no("Insects?")
  machine = Machine.new(book)

  taken = machine.take_up(first_note())
  expect replies_of(taken.call, machine) == [none, none, none, none, some(:no)]
  expect taken.dropped == [
    Dropped { prompt: "Leaves?", answer: :choice("yellow"), reason: :no_longer_allowed },
    Dropped { prompt: "Waterings?", answer: :number(3), reason: :other_kind },
    Dropped { prompt: "Soggy?", answer: :unsure, reason: :question_gone },
    Dropped { prompt: "Sticky?", answer: :yes, reason: :other_kind },
  ]
}

test "a note that's cut short or changed is refused, and so is other text" {
  machine = sample_machine()
  note = first_note()
  expect machine.take_up("hello") fails :bad_note
  for at in 0..note.size {
    expect machine.take_up(note[..at]) fails :bad_note
    for char in "09afAF%+/=:@ \né".chars {
      changed = "{note[..at]}{char}{note[at + 1..]}"
      if changed != note { expect machine.take_up(changed) fails :bad_note }
    }
  }
}

test "odd words and the lowest number come through a note of one line" {
  var book = Rulebook.new()
  odd = book.choice("One\n\"two\" \\ é ", ["a", ""])
  seeds = book.number("Seeds?", Int.min_value(), 0)
  machine = Machine.new(book)
  var call = machine.start()
  call.reply(odd, :choice(""))
  call.reply(seeds, :number(Int.min_value()))
  expect call.note().lines().size == 1

  taken = machine.take_up(call.note())
  expect taken.call == call and taken.dropped.is_empty()
  expect replies_of(taken.call, machine) == [some(:choice("")), some(:number(Int.min_value()))]
}

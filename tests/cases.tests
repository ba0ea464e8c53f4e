// The rulebook and the worked cases from the ticket "Let a caller go and look, and ring back".

import helpline {
  Answer, Check, Consultation, FollowUp, Machine, OpenRule, Question, Rule, Rulebook,
}

const leaves = garden().questions()[0]
const waterings = garden().questions()[1]
const soggy = garden().questions()[2]
const sticky = garden().questions()[3]
const insects = garden().questions()[4]
const webs = garden().questions()[5]

const overwatered = garden().rules()[0]
const thirst = garden().rules()[1]
const aphids = garden().rules()[2]
const mites = garden().rules()[3]

fn garden() -> Machine {
  var book = Rulebook.new()
  is_yellow = book.is_one_of(book.choice("Leaves?", ["green", "yellow", "brown"]), ["yellow"])
  count = book.number("Waterings?", 0, 21)
  is_soggy = book.is_yes(book.yes_no("Soggy?"))
  is_sticky = book.is_yes(book.yes_no("Sticky?"))
  has_insects = book.is_yes(book.yes_no("Insects?"))
  has_webs = book.is_yes(book.yes_no("Webs?"))
  is_wet = book.any([is_soggy, book.is_between(count, 6, 21)])
  book.rule("Overwatered", book.all([is_yellow, is_wet]))
  book.rule("Thirst", book.any([is_soggy, book.is_between(count, 2, 21)]).negated())
  book.rule("Aphids", book.all([is_sticky, has_insects]))
  book.rule("Mites", book.all([has_webs, has_insects.negated()]))
  Machine.new(book)
}

fn call_after(replies: [(Question, Answer)]) -> Consultation {
  var call = garden().start()
  for (question, answer) in replies { call.reply(question, answer) }
  call
}

fn within_reach(rule: Rule) -> OpenRule { OpenRule { rule, reach: :within_reach } }

fn stuck(rule: Rule) -> OpenRule { OpenRule { rule, reach: :stuck } }

test "an unsure question is only to be checked while it blocks a rule" {
  expect garden().start().follow_up()
    == FollowUp { still_possible: garden().rules().map(within_reach), to_check: [] }

  var call = call_after([(leaves, :choice("yellow")), (soggy, :unsure)])
  expect call.follow_up() == FollowUp {
    still_possible: [
      within_reach(overwatered),
      stuck(thirst),
      within_reach(aphids),
      within_reach(mites),
    ],
    to_check: [Check { question: soggy, rules: [overwatered, thirst] }],
  }

  expect call.reply(waterings, :number(7)).conclusions == [overwatered]
  expect call.follow_up()
    == FollowUp { still_possible: [within_reach(aphids), within_reach(mites)], to_check: [] }
}

test "the check that blocks most comes first, and a tie goes to the first declared" {
  var call = call_after([(webs, :unsure), (insects, :unsure), (sticky, :unsure), (soggy, :unsure)])
  expect call.follow_up() == FollowUp {
    still_possible: [within_reach(overwatered), stuck(thirst), stuck(aphids), stuck(mites)],
    to_check: [
      Check { question: soggy, rules: [overwatered, thirst] },
      Check { question: insects, rules: [aphids, mites] },
      Check { question: sticky, rules: [aphids] },
      Check { question: webs, rules: [mites] },
    ],
  }

  expect call.report().next == waterings
  expect call.reply(leaves, :choice("green")).next == waterings
  expect call.follow_up().still_possible == [stuck(thirst), stuck(aphids), stuck(mites)]
  expect call.follow_up().to_check.map(check => check.question) == [insects, soggy, sticky, webs]
}

test "a late answer concludes a rule, and leaves no trace of unsure" {
  var call = call_after([(sticky, :yes), (insects, :unsure)])
  expect call.reply(insects, :unsure) fails :already_replied
  expect call.reply(insects, :number(3)) fails :wrong_kind
  expect call.reply(sticky, :no) fails :already_replied
  expect call.reply_to(insects) == Answer.unsure
  expect call.reply(insects, :yes).conclusions == [aphids]

  call.withdraw(insects)
  expect call.reply_to(insects) is none and call.follow_up().to_check.is_empty()
  expect call.note() == call_after([(sticky, :yes)]).note()
}

const first_replies: List<(Question, Answer)> = [
  (leaves, :choice("yellow")),
  (waterings, :number(3)),
  (soggy, :unsure),
  (sticky, :yes),
  (insects, :no),
]

fn first_note() -> Text { call_after(first_replies).note() }

test "the order of the replies makes no difference to the note" {
  expect call_after(first_replies.reversed()).note() == first_note()
}

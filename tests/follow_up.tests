// What's still possible in a call, and what the caller could go and check.

import helpline { Answer, Check, FollowUp, Machine, OpenRule, Rule, Rulebook }
import ./sample {
  aphids, call_after, insects, leaves, mites, overwatered, sample_machine, soggy, sticky, thirst,
  waterings, webs,
}

fn within_reach(rule: Rule) -> OpenRule { OpenRule { rule, reach: :within_reach } }

fn stuck(rule: Rule) -> OpenRule { OpenRule { rule, reach: :stuck } }

test "an unsure question is only to be checked while it blocks a rule" {
  expect sample_machine().start().follow_up()
    == FollowUp { still_possible: sample_machine().rules().map(within_reach), to_check: [] }

  var call = call_after([(leaves, :choice("yellow")), (soggy, :unsure)])
  expect call.follow_up() == FollowUp {
    still_possible: [
      within_reach(overwatered),
      stuck(thirst),
      within_reach(aphids),
      within_reach(mites),
    ],
    to_check: [Check { question: soggy, rules: [overwatered, thirst] }],
  }

  expect call.reply(waterings, :number(7)).conclusions == [overwatered]
  expect call.follow_up()
    == FollowUp { still_possible: [within_reach(aphids), within_reach(mites)], to_check: [] }
}

test "the check that blocks most comes first, and a tie goes to the first declared" {
  var call = call_after([(webs, :unsure), (insects, :unsure), (sticky, :unsure), (soggy, :unsure)])
  expect call.follow_up() == FollowUp {
    still_possible: [within_reach(overwatered), stuck(thirst), stuck(aphids), stuck(mites)],
    to_check: [
      Check { question: soggy, rules: [overwatered, thirst] },
      Check { question: insects, rules: [aphids, mites] },
      Check { question: sticky, rules: [aphids] },
      Check { question: webs, rules: [mites] },
    ],
  }

  expect call.report().next == waterings
  expect call.reply(leaves, :choice("green")).next == waterings
  expect call.follow_up().still_possible == [stuck(thirst), stuck(aphids), stuck(mites)]
  expect call.follow_up().to_check.map(check => check.question) == [insects, soggy, sticky, webs]
}

test "each use of a test goes its own way, unless every answer passes it" {
  var book = Rulebook.new()
  days = book.number("Days?", 0, 9)
  is_recent = book.is_between(days, 0, 3)
  wilting = book.yes_no("Wilting?")
  book.rule("Both", book.all([is_recent, is_recent.negated()]))
  book.rule("Never", book.any([book.is_between(days, 0, 9).negated(), book.is_yes(wilting)]))
  book.rule("Either", book.any([book.is_yes(wilting), book.is_no(wilting)]))
  var call = Machine.new(book).start()
  call.reply(wilting, :unsure)
  expect call.follow_up().still_possible.map(open => open.reach) == [:within_reach, :stuck, :stuck]
}

test "a late answer concludes a rule, and leaves no trace of unsure" {
  var call = call_after([(sticky, :yes), (insects, :unsure)])
  expect call.reply(insects, :unsure) fails :already_replied
  expect call.reply(insects, :number(3)) fails :wrong_kind
  expect call.reply(sticky, :no) fails :already_replied
  expect call.reply_to(insects) == Answer.unsure
  expect call.reply(insects, :yes).conclusions == [aphids]

  call.withdraw(insects)
  expect call.reply_to(insects) is none and call.follow_up().to_check.is_empty()
  expect call.note() == call_after([(sticky, :yes)]).note()
}

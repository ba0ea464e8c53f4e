// What's still possible in a call, and what the caller could go and look at.

part of consultation

pub data FollowUp {
  // The open rules, in the order in which they were stated.
  still_possible: List<OpenRule>,
  // The one that blocks the most rules is first. A tie goes to the one that was declared first.
  to_check: List<Check>,
}

pub data OpenRule { rule: Rule, reach: Reach }

// A rule is within reach if it would hold were every test of a question with no reply to go its
// way, taking each use of a test separately. A stuck one can't be concluded until the caller has
// checked something.
pub type Reach = within_reach | stuck

// A question that the caller was unsure of, and the open rules that it blocks, in the order in
// which they were stated.
pub data Check { question: Question, rules: List<Rule> }

// This is worked out afresh each time, so that replies and withdrawals don't pay for it.
pub fn Consultation.follow_up(self) -> FollowUp {
  FollowUp { still_possible: @open_rules(), to_check: @checks() }
}

fn Consultation.open_rules(self) -> List<OpenRule> {
  linked = @compiled.linked
  var open = List<OpenRule>(), outcomes = List<Bool>()
  for number, rule in @compiled.rules {
    if @state.truth(linked, number) != :unknown { continue }

    could_hold =
      linked.program.run_at_best(number, @state.answers, @state.ranking.is_retired, edit outcomes)
    open.push(OpenRule { rule, reach: if could_hold { :within_reach } else { :stuck } })
  }

  open
}

fn Consultation.checks(self) -> List<Check> {
  var checks = @compiled.questions.map(question => Check { question, rules: [] })
  for number, rule in @compiled.rules {
    for blocker in @state.blockers(@compiled.linked, number) {
      if @replies[blocker] is some(:unsure) { checks[blocker].rules.push(rule) }
    }
  }

  checks.retain(check => not check.rules.is_empty())
  checks.sort_by(check => (-check.rules.size, check.question.number))
  checks
}

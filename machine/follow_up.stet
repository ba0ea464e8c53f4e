// What's still possible in a call, and what the caller could go and look at.

part of consultation

pub data FollowUp {
  // The open rules, in the order in which they were stated.
  still_possible: List<OpenRule>,
  // The one that blocks the most rules is first. A tie goes to the one that was declared first.
  to_check: List<Check>,
}

pub data OpenRule { rule: Rule, reach: Reach }

// A rule is within reach if it would hold were every test of a question with no reply to go its
// way, taking each use of a test separately. A stuck one can't be concluded until the caller has
// checked something.
pub type Reach = within_reach | stuck

// A question that the caller was unsure of, and the open rules that it blocks, in the order in
// which they were stated.
pub data Check { question: Question, rules: List<Rule> }

// This is worked out afresh each time, so that replies and withdrawals don't pay for it.
pub fn Consultation.follow_up(self) -> FollowUp {
  claim never panics
  claim @lists_open_rules(result.still_possible) and @lists_checks(result.to_check)
  claim every open in result.still_possible {
    if open.reach == :stuck { stays_unconcluded(@book(), open.rule.number, @replies) }
  } by {
    stuck_stays_unconcluded(@book(), open.rule.number, @replies)
  }

  FollowUp { still_possible: @open_rules(), to_check: @checks() }
}

fn Consultation.open_rules(self) -> List<OpenRule> {
  claim never panics
  claim @lists_open_rules(result)

  prove @state.ranking.is_retired == replied(@replies)

  linked = @compiled.linked
  var open = List<OpenRule>(), outcomes = List<Bool>()
  for number, rule in @compiled.rules {
    invariant open.map(each => each.rule)
      == @compiled.rules[..number].filter(each => is_open(@book(), each.number, @state.codes))
    invariant every each in open { @has_right_reach(each) }

    proof rule_agrees(@compiled, number, @state)
    if @state.truth(linked, number) != :unknown { continue }

    could_hold =
      linked.program.run_at_best(number, @state.codes, @state.ranking.is_retired, edit outcomes)
    open.push(OpenRule { rule, reach: if could_hold { :within_reach } else { :stuck } })
  }

  open
}

fn Consultation.checks(self) -> List<Check> {
  claim never panics
  claim @lists_checks(result)

  var checks = @compiled.questions.map(question => Check { question, rules: [] })
  for number, rule in @compiled.rules {
    invariant checks.size == @replies.size and every question, check in checks {
      check.question == @compiled.questions[question]
        and check.rules
          == @compiled.rules[..number].filter(each => @is_to_check(question, each.number))
    }

    blockers = @state.blockers(@compiled.linked, number)
    proof rule_agrees(@compiled, number, @state)
    spec before = checks
    for done, blocker in blockers {
      invariant checks.size == before.size and every question, check in checks {
        check.question == before[question].question
          and check.rules
            == if @replies[question] is some(:unsure)
                and occurrences(blockers[..done], question) > 0 {
                  before[question].rules + [rule]
                } else {
                  before[question].rules
                }
      }

      prove occurrences(blockers[..done], blocker) == 0
      if @replies[blocker] is some(:unsure) { checks[blocker].rules.push(rule) }
    }
  }

  checks.retain(check => not check.rules.is_empty())
  prove every later in 0..checks.size {
    every earlier in 0..later {
      checks[earlier].question.number != checks[later].question.number
    }
  }

  checks.sort_by(check => (-check.rules.size, check.question.number))
  prove every later in 1..checks.size {
    checks[later - 1].question.number != checks[later].question.number
  }

  checks
}

// The claims above are written in terms of these definitions, which are never compiled.

spec fn Consultation.lists_open_rules(self, open: [OpenRule]) -> Bool {
  open.map(each => each.rule)
      == @book().rules.filter(each => is_open(@book(), each.number, codes_of(@book(), @replies)))
    and every each in open { @has_right_reach(each) }
}

spec fn Consultation.has_right_reach(self, open: OpenRule) -> Bool {
  open.rule.number < @book().rules.size
    and (open.reach == :within_reach) == is_within_reach(@book(), open.rule.number, @replies)
}

spec fn Consultation.lists_checks(self, checks: [Check]) -> Bool {
  (every check in checks {
    @book().questions.get(check.question.number) == check.question
      and check.rules == @rules_to_check(check.question.number)
      and check.rules.size > 0
  })
    and (every question in @book().questions {
      if @rules_to_check(question.number).size > 0 {
        any check in checks { check.question == question }
      }
    })
    and every later in 1..checks.size { comes_before(checks[later - 1], checks[later]) }
}

spec fn Consultation.rules_to_check(self, question: Int) -> [Rule] {
  @book().rules.filter(each => @is_to_check(question, each.number))
}

spec fn Consultation.is_to_check(self, question: Int, rule: Int) -> Bool {
  @replies.get(question) is some(some(:unsure))
    and blocks_rule(question, @book(), rule, codes_of(@book(), @replies))
}

spec fn comes_before(check: Check, other: Check) -> Bool {
  check.rules.size > other.rules.size
    or (check.rules.size == other.rules.size and check.question.number < other.question.number)
}

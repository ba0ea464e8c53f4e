// What a report promises, in terms of the adviser's rulebook and the caller's replies alone. None
// of this is compiled.

import ./bytecode { Truth }
import ./consultation { Report }
import ./meaning {
  are_complete, blocks, code_of, could_be, is_node_true, is_true, node_truth, truth_of,
}
import ./questions { Answer }
import ./rulebook { Rulebook }

// The harms that the spec rules out. All but the last use no three-valued logic, in case that has a
// mistake in it.
internal spec fn does_no_harm(report: Report, book: Rulebook, replies: [Answer?]) -> Bool {
  (every rule in report.conclusions { is_final(:holds, book, rule.number, replies) })
    and all_clear_is_safe(report, book, replies)
    and gives_all_clear(report, book, replies)
    and misses_nothing(report, book, replies)
    and if report.next is some(next) {
      replies.get(next.number) is some(none) and any condition in book.conditions {
        truth_of(book, condition, codes_of(book, replies)) == :unknown
          and tests(book, condition.node, next.number)
      }
    }
}

// Whether a rule's truth is either unknown, or right whatever the missing answers turn out to be.
internal spec fn is_final(truth: Truth, book: Rulebook, rule: Int, replies: [Answer?]) -> Bool {
  condition = book.conditions.get(rule) else return false
  truth == :unknown or every answers: List<Answer> {
    if fills_in(answers, book, replies) { is_true(book, condition, answers) == (truth == :holds) }
  }
}

// The all-clear comes alone, and no rule is true, whatever the missing answers turn out to be.
spec fn all_clear_is_safe(report: Report, book: Rulebook, replies: [Answer?]) -> Bool {
  if report.all_clear is none { return true }

  report.conclusions.is_empty()
    and report.next is none
    and every rule in 0..book.rules.size { is_final(:ruled_out, book, rule, replies) }
}

// Unless the caller was unsure of something, a call that ends with nothing found gets the
// all-clear.
spec fn gives_all_clear(report: Report, book: Rulebook, replies: [Answer?]) -> Bool {
  if any reply in replies { reply is some(:unsure) } { return true }

  if report.conclusions.is_empty() and report.next is none {
    report.all_clear == book.all_clear_words
  }
}

// Once everything is answered, every rule that's true is among the conclusions.
spec fn misses_nothing(report: Report, book: Rulebook, replies: [Answer?]) -> Bool {
  if any reply in replies { reply is none | some(:unsure) } { return true }

  every answers: List<Answer> {
    every number, rule in book.rules {
      if fills_in(answers, book, replies) and is_true(book, book.conditions[number], answers) {
        report.conclusions.has(rule)
      }
    }
  }
}

spec fn fills_in(answers: [Answer], book: Rulebook, replies: [Answer?]) -> Bool {
  are_complete(answers, book.cards) and every question, reply in replies {
    if reply is some(answer) and answer is not :unsure { answers.get(question) == answer }
  }
}

// Whether a node has a test of a question anywhere in it.
spec fn tests(book: Rulebook, node: Int, question: Int) -> Bool {
  decreases max(node, 0)

  found = book.nodes.get(node) else return false
  match found {
    :test(tested, _) => tested.number == question
    :all(parts) | :any(parts) => any part in parts {
      part.node < node and tests(book, part.node, question)
    }
  }
}

// The report is the one that the rules call for.
internal spec fn is_right(report: Report, book: Rulebook, replies: [Answer?]) -> Bool {
  codes = codes_of(book, replies)
  report.conclusions == book.rules.filter(rule => holds(book, rule.number, codes))
    and report.all_clear == (if rules_out_all(book, codes) { book.all_clear_words } else { none })
    and (if report.next is some(next) {
      book.questions.get(next.number) == next and is_worth_asking(book, next.number, replies)
    })
    and every other in 0..replies.size {
      if is_worth_asking(book, other, replies) {
        report.next is some(next) and ranks_first(book, next.number, other, codes)
      }
    }
}

internal spec fn codes_of(book: Rulebook, replies: [Answer?]) -> [Int?] {
  opaque

  claim result.size == book.cards.size
  claim every question, card in book.cards {
    result[question] == code_of(card, replies.get(question) else none)
  }

  range_list(0, book.cards.size)
    .map(question => code_of(book.cards[question], replies.get(question) else none))
}

internal spec fn holds(book: Rulebook, rule: Int, codes: [Int?]) -> Bool {
  book.conditions.get(rule) is some(condition) and truth_of(book, condition, codes) == :holds
}

internal spec fn rules_out_all(book: Rulebook, codes: [Int?]) -> Bool {
  every condition in book.conditions { truth_of(book, condition, codes) == :ruled_out }
}

internal spec fn blocks_rule(question: Int, book: Rulebook, rule: Int, codes: [Int?]) -> Bool {
  book.conditions.get(rule) is some(condition) and blocks(question, book, condition.node, codes)
}

internal spec fn rules_blocked_by(question: Int, book: Rulebook, codes: [Int?]) -> Int {
  range_list(0, book.conditions.size).count(rule => blocks_rule(question, book, rule, codes))
}

spec fn is_worth_asking(book: Rulebook, question: Int, replies: [Answer?]) -> Bool {
  replies.get(question) is some(none)
    and rules_blocked_by(question, book, codes_of(book, replies)) > 0
}

// A tie goes to the question that was declared first.
spec fn ranks_first(book: Rulebook, question: Int, other: Int, codes: [Int?]) -> Bool {
  count = rules_blocked_by(question, book, codes)
  other_count = rules_blocked_by(other, book, codes)
  count > other_count or (count == other_count and question <= other)
}

internal spec fn is_open(book: Rulebook, rule: Int, codes: [Int?]) -> Bool {
  book.conditions.get(rule) is some(condition) and truth_of(book, condition, codes) == :unknown
}

internal spec fn is_within_reach(book: Rulebook, rule: Int, replies: [Answer?]) -> Bool {
  book.conditions.get(rule) is some(condition)
    and could_be(
      not condition.is_negated,
      book,
      condition.node,
      codes_of(book, replies),
      replied(replies),
    )
}

internal spec fn replied(replies: [Answer?]) -> [Bool] {
  opaque

  claim result.size == replies.size
    and every question, reply in replies { result[question] == (reply is not none) }

  replies.map(reply => reply is not none)
}

// Whether no replies to the questions that have none could conclude a rule. This doesn't use the
// definition of reach, in case that has a mistake in it.
internal spec fn stays_unconcluded(book: Rulebook, rule: Int, replies: [Answer?]) -> Bool {
  every later: List<Answer?> {
    if adds_to(later, replies) { not holds(book, rule, codes_of(book, later)) }
  }
}

spec fn adds_to(later: [Answer?], replies: [Answer?]) -> Bool {
  later.size == replies.size
    and every question, reply in replies { reply is none or later[question] == reply }
}

internal spec fn all_fit(replies: [Answer?], book: Rulebook) -> Bool {
  replies.size == book.cards.size and every question, reply in replies {
    if reply is some(answer) { book.cards[question].kind.accepts(answer) }
  }
}

internal proof fn right_does_no_harm(report: Report, book: Rulebook, replies: [Answer?]) {
  require all_fit(replies, book), is_right(report, book, replies)

  claim does_no_harm(report, book, replies)

  codes = codes_of(book, replies)
  prove every rule in report.conclusions { is_final(:holds, book, rule.number, replies) } by {
    truth_is_final(book, rule.number, replies)
  }

  all_clear_does_no_harm(report, book, replies)

  if not any reply in replies { reply is none | some(:unsure) } {
    prove every question, code in codes { code is not none } by {
      prove replies[question] is not none
    }

    prove every number, condition in book.conditions {
      truth_of(book, condition, codes) != :unknown
        and is_final(truth_of(book, condition, codes), book, number, replies)
    } by {
      truth_is_final(book, number, replies)
      open_is_blocked(book, condition.node, codes)
    }
  }

  if report.next is some(next) {
    prove every condition in book.conditions {
      if blocks(next.number, book, condition.node, codes) {
        tests(book, condition.node, next.number)
      }
    } by {
      blocker_is_tested(book, condition.node, next.number, codes)
    }
  }
}

proof fn all_clear_does_no_harm(report: Report, book: Rulebook, replies: [Answer?]) {
  require all_fit(replies, book), is_right(report, book, replies)

  claim all_clear_is_safe(report, book, replies) and gives_all_clear(report, book, replies)

  codes = codes_of(book, replies)
  open_rules_are_blocked(book, codes)
  if report.all_clear is not none {
    prove every rule in 0..book.rules.size { is_final(:ruled_out, book, rule, replies) } by {
      truth_is_final(book, rule, replies)
    }
  }

  // With nobody unsure, any question that blocks a rule would be worth asking.
  if report.next is none and not any reply in replies { reply is some(:unsure) } {
    prove every question in 0..codes.size { rules_blocked_by(question, book, codes) == 0 } by {
      prove every condition in book.conditions {
        if blocks(question, book, condition.node, codes) { codes[question] is none }
      } by {
        blocker_is_missing(book, condition.node, question, codes)
      }
    }
  }
}

internal proof fn truth_is_final(book: Rulebook, rule: Int, replies: [Answer?]) {
  require 0 <= rule < book.conditions.size

  spec condition = book.conditions[rule]
  spec truth = truth_of(book, condition, codes_of(book, replies))

  claim is_final(truth, book, rule, replies)

  prove every answers: List<Answer> {
    if truth != :unknown and fills_in(answers, book, replies) {
      is_true(book, condition, answers) == (truth == :holds)
    }
  } by {
    node_is_final(book, condition.node, replies, answers)
  }
}

proof fn node_is_final(book: Rulebook, node: Int, replies: [Answer?], answers: [Answer]) {
  require 0 <= node < book.nodes.size, fills_in(answers, book, replies)
  decreases node

  spec codes = codes_of(book, replies)

  claim node_truth(book, node, codes) == :unknown
    or is_node_true(book, node, answers) == (node_truth(book, node, codes) == :holds)

  if book.nodes[node] is :all(parts) | :any(parts) {
    prove every part in parts {
      node_truth(book, part.node, codes) == :unknown
        or is_node_true(book, part.node, answers) == (node_truth(book, part.node, codes) == :holds)
    } by {
      node_is_final(book, part.node, replies, answers)
    }
  }
}

// A node is only unknown if a missing answer blocks it.
internal proof fn open_is_blocked(book: Rulebook, node: Int, codes: [Int?]) {
  require 0 <= node < book.nodes.size, codes.size == book.cards.size
  decreases node

  claim if node_truth(book, node, codes) == :unknown {
    any question, code in codes { code is none and blocks(question, book, node, codes) }
  }

  if book.nodes[node] is :all(parts) | :any(parts) {
    if parts.first_where(part => node_truth(book, part.node, codes) == :unknown) is some(part) {
      open_is_blocked(book, part.node, codes)
    }
  }
}

// Some rule is open exactly if some question blocks a rule.
internal proof fn open_rules_are_blocked(book: Rulebook, codes: [Int?]) {
  require codes.size == book.cards.size

  claim (any rule in 0..book.rules.size { is_open(book, rule, codes) })
    == any question in 0..codes.size { rules_blocked_by(question, book, codes) > 0 }

  prove every rule in 0..book.rules.size {
    if is_open(book, rule, codes) {
      any question in 0..codes.size { blocks_rule(question, book, rule, codes) }
    }
  } by {
    open_is_blocked(book, book.conditions[rule].node, codes)
  }
}

proof fn blocker_is_missing(book: Rulebook, node: Int, question: Int, codes: [Int?]) {
  require blocks(question, book, node, codes)
  decreases max(node, 0)

  claim codes.get(question) is not some(some(_))

  if book.nodes[node] is :all(parts) | :any(parts) {
    if parts.first_where(part => blocks(question, book, part.node, codes)) is some(part) {
      blocker_is_missing(book, part.node, question, codes)
    }
  }
}

proof fn blocker_is_tested(book: Rulebook, node: Int, question: Int, codes: [Int?]) {
  require blocks(question, book, node, codes)
  decreases max(node, 0)

  claim tests(book, node, question)

  if book.nodes[node] is :all(parts) | :any(parts) {
    if parts.first_where(part => blocks(question, book, part.node, codes)) is some(part) {
      blocker_is_tested(book, part.node, question, codes)
    }
  }
}

internal proof fn stuck_stays_unconcluded(book: Rulebook, rule: Int, replies: [Answer?]) {
  require 0 <= rule < book.conditions.size, replies.size == book.cards.size

  claim is_within_reach(book, rule, replies) or stays_unconcluded(book, rule, replies)

  prove every later: List<Answer?> {
    if adds_to(later, replies) and holds(book, rule, codes_of(book, later)) {
      is_within_reach(book, rule, replies)
    }
  } by {
    outcome_was_in_reach(book, book.conditions[rule].node, replies, later)
  }
}

proof fn outcome_was_in_reach(book: Rulebook, node: Int, replies: [Answer?], later: [Answer?]) {
  require 0 <= node < book.nodes.size, replies.size == book.cards.size, adds_to(later, replies)
  decreases node

  spec (codes, later_codes) = (codes_of(book, replies), codes_of(book, later))

  claim node_truth(book, node, later_codes) == :unknown
    or could_be(node_truth(book, node, later_codes) == :holds, book, node, codes, replied(replies))

  if book.nodes[node] is :all(parts) | :any(parts) {
    prove every part in parts {
      node_truth(book, part.node, later_codes) == :unknown
        or could_be(
          node_truth(book, part.node, later_codes) == :holds,
          book,
          part.node,
          codes,
          replied(replies),
        )
    } by {
      outcome_was_in_reach(book, part.node, replies, later)
    }
  }
}

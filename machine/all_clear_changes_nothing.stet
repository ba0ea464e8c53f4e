// Why an all-clear changes nothing else in a call. None of this is compiled.
//
// The all-clear itself is given by `Rulebook.all_clear`, and announced by `Consultation.report`.

part of consultation

// With or without an all-clear, the same replies give the same next question, follow-up and note.
pub proof fn all_clear_changes_nothing_else(call: Consultation, other: Consultation) {
  require has_same_rules(call.book(), other.book()), call.replies == other.replies

  claim call.report().conclusions == other.report().conclusions
  claim call.report().next == other.report().next
  claim call.follow_up().still_possible == other.follow_up().still_possible
  claim call.follow_up().to_check == other.follow_up().to_check by {
    checks_are_the_same(call, other, call.follow_up().to_check, other.follow_up().to_check)
  }

  claim call.note() == other.note()

  rules_mean_the_same(call.book(), other.book(), call.replies)
}

// It says nothing about their all-clears.
spec fn has_same_rules(book: Rulebook, other: Rulebook) -> Bool {
  book.questions == other.questions
    and identical(book.cards, other.cards)
    and book.nodes == other.nodes
    and identical(book.rules, other.rules)
    and book.conditions == other.conditions
}

proof fn checks_are_the_same(
  call: Consultation,
  other: Consultation,
  first: [Check],
  second: [Check],
) {
  require has_same_rules(call.book(), other.book()), call.replies == other.replies
  require call.lists_checks(first), other.lists_checks(second)

  claim first == second

  rules_mean_the_same(call.book(), other.book(), call.replies)
  prove every question: Int {
    call.rules_to_check(question) == other.rules_to_check(question)
  } by {
    same_rules_to_check(call, other, question, call.book().rules)
  }

  // In the first list, a check comes after all the earlier ones, and not just its neighbor.
  prove every later in 0..first.size { is_after_earlier(first, later) } by {
    order_carries(first, later)
  }

  // The same goes for the second.
  prove every later in 0..second.size { is_after_earlier(second, later) } by {
    // Each is after its neighbor, which is after all the earlier ones.
    order_carries(second, later)
  }

  only_one_order(first, second)
}

proof fn same_rules_to_check(
  call: Consultation,
  other: Consultation,
  question: Int,
  rules: [Rule],
) {
  require every rule in rules {
    call.is_to_check(question, rule.number) == other.is_to_check(question, rule.number)
  }

  decreases rules.size

  claim rules.filter(each => call.is_to_check(question, each.number))
    == rules.filter(each => other.is_to_check(question, each.number))

  if rules.size > 0 {
    same_rules_to_check(call, other, question, rules[..rules.size - 1])
  }
}

spec fn is_after_earlier(checks: [Check], later: Int) -> Bool {
  checks.get(later) is some(check)
    and every earlier in 0..later { comes_before(checks[earlier], check) }
}

proof fn order_carries(checks: [Check], later: Int) {
  require every at in 1..checks.size { comes_before(checks[at - 1], checks[at]) }
  require 0 <= later < checks.size
  decreases later

  claim is_after_earlier(checks, later)

  if later > 0 { order_carries(checks, later - 1) }
}

// Two lists of the same checks are equal if both are in order.
proof fn only_one_order(first: [Check], second: [Check]) {
  require every later in 0..first.size { is_after_earlier(first, later) }
  require every later in 0..second.size { is_after_earlier(second, later) }
  require every check in first {
    any same in second { same == check }
  }

  require every check in second {
    any same in first { same == check }
  }

  decreases first.size

  claim first == second

  if first.size > 0 and second.size > 0 {
    only_one_order(first[..first.size - 1], second[..second.size - 1])
  }
}

proof fn rules_mean_the_same(book: Rulebook, other: Rulebook, replies: [Answer?]) {
  require has_same_rules(book, other)

  spec codes = codes_of(book, replies)

  claim codes_of(other, replies) == codes
  claim every rule in 0..book.rules.size {
    holds(book, rule, codes) == holds(other, rule, codes)
      and is_open(book, rule, codes) == is_open(other, rule, codes)
      and is_within_reach(book, rule, replies) == is_within_reach(other, rule, replies)
      and every question: Int {
        blocks_rule(question, book, rule, codes) == blocks_rule(question, other, rule, codes)
      }
  } by {
    node_means_the_same(book, other, book.conditions[rule].node, codes, replied(replies))
  }

  claim every question: Int {
    rules_blocked_by(question, book, codes) == rules_blocked_by(question, other, codes)
  }
}

proof fn node_means_the_same(
  book: Rulebook,
  other: Rulebook,
  node: Int,
  codes: [Int?],
  has_reply: [Bool],
) {
  require book.nodes == other.nodes, 0 <= node < book.nodes.size
  decreases node

  claim means_the_same(book, other, node, codes, has_reply)

  if book.nodes[node] is :all(parts) | :any(parts) {
    prove every part in parts { means_the_same(book, other, part.node, codes, has_reply) } by {
      node_means_the_same(book, other, part.node, codes, has_reply)
    }
  }
}

spec fn means_the_same(
  book: Rulebook,
  other: Rulebook,
  node: Int,
  codes: [Int?],
  has_reply: [Bool],
) -> Bool {
  node_truth(book, node, codes) == node_truth(other, node, codes)
    and (every question: Int {
      blocks(question, book, node, codes) == blocks(question, other, node, codes)
    })
    and every wanted: Bool {
      could_be(wanted, book, node, codes, has_reply)
        == could_be(wanted, other, node, codes, has_reply)
    }
}

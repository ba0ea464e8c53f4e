// What an adviser's conditions mean, with no mention of bytecode. The package's claims are written
// in these terms, and none of this is compiled.

import ./bytecode { Truth }
import ./questions { Answer, Card }
import ./rulebook { Condition, Rulebook }

// Whether these are answers to all the questions, each of which fits and isn't `:unsure`.
internal spec fn are_complete(answers: [Answer], cards: [Card]) -> Bool {
  every question, card in cards {
    answers.get(question) is some(answer) and answer is not :unsure and card.kind.accepts(answer)
  }
}

// Ordinary two-valued logic, for a caller who has answered everything.
internal spec fn is_true(book: Rulebook, condition: Condition, answers: [Answer]) -> Bool {
  is_node_true(book, condition.node, answers) != condition.is_negated
}

internal spec fn is_node_true(book: Rulebook, node: Int, answers: [Answer]) -> Bool {
  decreases max(node, 0)

  found = book.nodes.get(node) else return false
  match found {
    :test(question, range) => book.cards.get(question.number) is some(card)
      and answers.get(question.number) is some(answer)
      and card.kind.code_of(answer) is some(code)
      and range.low <= code <= range.high
    :all(parts) => every part in parts {
      part.node < node and is_node_true(book, part.node, answers) != part.is_negated
    }
    :any(parts) => any part in parts {
      part.node < node and is_node_true(book, part.node, answers) != part.is_negated
    }
  }
}

internal spec fn code_of(card: Card, reply: Answer?) -> Int? { card.kind.code_of(try reply) }

// Three-valued logic. `codes` has the code of each answer that isn't missing.
internal spec fn truth_of(book: Rulebook, condition: Condition, codes: [Int?]) -> Truth {
  negated_if(node_truth(book, condition.node, codes), condition.is_negated)
}

internal spec fn node_truth(book: Rulebook, node: Int, codes: [Int?]) -> Truth {
  decreases max(node, 0)

  found = book.nodes.get(node) else return :unknown
  match found {
    :test(question, range) => {
      some(some(code)) = codes.get(question.number) else return :unknown
      if range.low <= code <= range.high { :holds } else { :ruled_out }
    }
    :all(parts) | :any(parts) => {
      decisive: Truth = if found is :all(_) { :ruled_out } else { :holds }
      is_decided = any part in parts {
        part.node < node
          and negated_if(node_truth(book, part.node, codes), part.is_negated) == decisive
      }

      is_open = any part in parts {
        part.node < node and node_truth(book, part.node, codes) == :unknown
      }

      if is_decided { decisive } else if is_open { :unknown } else { negated_if(decisive, true) }
    }
  }
}

spec fn negated_if(truth: Truth, is_negated: Bool) -> Truth {
  match truth {
    :holds => if is_negated { :ruled_out } else { :holds }
    :ruled_out => if is_negated { :holds } else { :ruled_out }
    :unknown => :unknown
  }
}

// A question blocks a node if a test of it is reached from there through unknown nodes alone.
internal spec fn blocks(question: Int, book: Rulebook, node: Int, codes: [Int?]) -> Bool {
  decreases max(node, 0)

  found = book.nodes.get(node) else return false
  node_truth(book, node, codes) == :unknown and match found {
    :test(tested, _) => tested.number == question
    :all(parts) | :any(parts) => any part in parts {
      part.node < node and blocks(question, book, part.node, codes)
    }
  }
}

// Whether a node would come out as `wanted`, were every test of a question with no reply to go its
// way. A test that `unsure` left unknown comes out neither way.
internal spec fn could_be(
  wanted: Bool,
  book: Rulebook,
  node: Int,
  codes: [Int?],
  has_reply: [Bool],
) -> Bool {
  decreases max(node, 0)

  found = book.nodes.get(node) else return false
  match found {
    :test(question, _) => has_reply.get(question.number) == false
      or node_truth(book, node, codes) == negated_if(:holds, not wanted)
    :all(parts) | :any(parts) => if (found is :all(_)) == wanted {
      every part in parts {
        part.node < node and could_be(wanted != part.is_negated, book, part.node, codes, has_reply)
      }
    } else {
      any part in parts {
        part.node < node and could_be(wanted != part.is_negated, book, part.node, codes, has_reply)
      }
    }
  }
}

// Whether no other question ever blocks a condition, so that none is asked or awaited for its sake.
internal spec fn only_waits_for(book: Rulebook, condition: Condition, question: Int) -> Bool {
  every codes: List<Int?> {
    every other: Int {
      if blocks(other, book, condition.node, codes) { other == question }
    }
  }
}

// Whether a condition joins these parts and nothing else, whichever answers are missing. One
// `decisive` part settles it, and while it's open, it's blocked by just what blocks its parts.
internal spec fn is_join(
  book: Rulebook,
  whole: Condition,
  parts: [Condition],
  decisive: Truth,
) -> Bool {
  every codes: List<Int?> {
    truth = truth_of(book, whole, codes)
    is_decided = any part in parts { truth_of(book, part, codes) == decisive }
    is_open = any part in parts { truth_of(book, part, codes) == :unknown }
    (truth == decisive) == is_decided
      and (truth == :unknown) == (is_open and not is_decided)
      and every question: Int {
        blocks(question, book, whole.node, codes)
          == (truth == :unknown and any part in parts { blocks(question, book, part.node, codes) })
      }
  }
}

// Whether a rulebook has all that an earlier one had, in the same positions.
internal spec fn extends(book: Rulebook, earlier: Rulebook) -> Bool {
  earlier.questions.is_prefix_of(book.questions)
    and earlier.cards.is_prefix_of(book.cards)
    and earlier.nodes.is_prefix_of(book.nodes)
    and earlier.node_stamps.is_prefix_of(book.node_stamps)
    and earlier.rules.is_prefix_of(book.rules)
    and earlier.conclusions.keys().is_prefix_of(book.conclusions.keys())
    and earlier.conditions.is_prefix_of(book.conditions)
}

// Adding to a rulebook never changes what an earlier condition means.
internal proof fn meaning_is_kept(book: Rulebook, earlier: Rulebook, node: Int, answers: [Answer]) {
  require extends(book, earlier), 0 <= node < earlier.nodes.size
  decreases node

  about is_node_true(book, node, answers), extends(book, earlier)

  claim is_node_true(book, node, answers) == is_node_true(earlier, node, answers)

  if earlier.nodes[node] is :all(parts) | :any(parts) {
    prove every part in parts {
      is_node_true(book, part.node, answers) == is_node_true(earlier, part.node, answers)
    } by {
      meaning_is_kept(book, earlier, part.node, answers)
    }
  }
}

// What a report promises, in terms of the adviser's rulebook and the caller's replies alone. None
// of this is compiled.

import ./consultation { Report }
import ./meaning { blocks, code_of, truth_of }
import ./questions { Answer }
import ./rulebook { Rulebook }

// The report is the one that the rules call for.
internal spec fn is_right(report: Report, book: Rulebook, replies: [Answer?]) -> Bool {
  codes = codes_of(book, replies)
  report.conclusions == book.rules.filter(rule => holds(book, rule.number, codes))
    and (if report.next is some(next) {
      book.questions.get(next.number) == next and is_worth_asking(book, next.number, replies)
    })
    and every other in 0..replies.size {
      if is_worth_asking(book, other, replies) {
        report.next is some(next) and ranks_first(book, next.number, other, codes)
      }
    }
}

internal spec fn codes_of(book: Rulebook, replies: [Answer?]) -> [Int?] {
  opaque

  claim result.size == book.cards.size
  claim every question, card in book.cards {
    result[question] == code_of(card, replies.get(question) else none)
  }

  range_list(0, book.cards.size)
    .map(question => code_of(book.cards[question], replies.get(question) else none))
}

internal spec fn holds(book: Rulebook, rule: Int, codes: [Int?]) -> Bool {
  book.conditions.get(rule) is some(condition) and truth_of(book, condition, codes) == :holds
}

internal spec fn blocks_rule(question: Int, book: Rulebook, rule: Int, codes: [Int?]) -> Bool {
  book.conditions.get(rule) is some(condition) and blocks(question, book, condition.node, codes)
}

internal spec fn rules_blocked_by(question: Int, book: Rulebook, codes: [Int?]) -> Int {
  range_list(0, book.conditions.size).count(rule => blocks_rule(question, book, rule, codes))
}

spec fn is_worth_asking(book: Rulebook, question: Int, replies: [Answer?]) -> Bool {
  replies.get(question) is some(none)
    and rules_blocked_by(question, book, codes_of(book, replies)) > 0
}

// A tie goes to the question that was declared first.
spec fn ranks_first(book: Rulebook, question: Int, other: Int, codes: [Int?]) -> Bool {
  count = rules_blocked_by(question, book, codes)
  other_count = rules_blocked_by(other, book, codes)
  count > other_count or (count == other_count and question <= other)
}

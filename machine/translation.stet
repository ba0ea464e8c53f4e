// Why a rule's bytecode means what its condition does. None of this is compiled.
//
// The compiler shows that each instruction mirrors the condition that it came from, one level deep.
// The rest follows by induction.

import ./bytecode { Program }
import ./meaning { blocks, could_be, truth_of }
import ./rulebook { Condition, Rulebook }
import ./shape { is_sound_at, is_well_formed }

// Whatever is replied, each rule's code agrees with its condition.
internal spec fn translates(program: Program, book: Rulebook) -> Bool {
  opaque

  program.rule_count() == book.conditions.size and every rule in 0..book.conditions.size {
    every codes: List<Int?> {
      agrees(program, program.end_of(rule), book, book.conditions[rule], codes)
    }
  }
}

// Whether an instruction has a condition's truth, its blockers and its reach.
internal spec fn agrees(
  program: Program,
  at: Int,
  book: Rulebook,
  condition: Condition,
  codes: [Int?],
) -> Bool {
  program.truth_at(at, codes) == truth_of(book, condition, codes)
    and (every question: Int {
      program.waits_for(at, question, codes) == blocks(question, book, condition.node, codes)
    })
    and every has_reply: List<Bool> {
      program.could_hold(at, codes, has_reply)
        == could_be(not condition.is_negated, book, condition.node, codes, has_reply)
    }
}

// `sources` has the condition that each instruction came from, and none for an `ask` or a
// `conclude`.
internal spec fn mirrors(program: Program, sources: [Condition?], book: Rulebook) -> Bool {
  sources.size == program.code.size
    and (every at in 0..sources.size { mirrors_at(program, sources, book, at) })
    and every rule in 0..program.rule_count() {
      book.conditions.get(rule) is some(condition)
        and program.operands.row_or_empty(program.end_of(rule)) is [root]
        and comes_from(sources, root, condition.node, condition.is_negated)
    }
}

internal spec fn mirrors_at(
  program: Program,
  sources: [Condition?],
  book: Rulebook,
  at: Int,
) -> Bool {
  some(some(source)) = sources.get(at) else return true
  node = book.nodes.get(source.node) else return false
  instruction = program.code.get(at) else return false
  operands = program.operands.row_or_empty(at)
  match node {
    :test(question, range) => instruction is :within(test) | :outside(test)
      and (instruction is :outside(_)) == source.is_negated
      and test.question == question.number
      and program.ranges.get(test.range) == range
    :all(parts) | :any(parts) => instruction is :all | :any
      and (instruction is :all) == ((node is :all(_)) != source.is_negated)
      and operands.size == parts.size
      and every position, part in parts {
        comes_from(sources, operands[position], part.node, part.is_negated != source.is_negated)
      }
  }
}

internal spec fn comes_from(sources: [Condition?], at: Int, node: Int, is_negated: Bool) -> Bool {
  sources.get(at) is some(some(source)) and source.node == node and source.is_negated == is_negated
}

internal proof fn mirror_translates(program: Program, sources: [Condition?], book: Rulebook) {
  require is_well_formed(program, book.cards.size), mirrors(program, sources, book)
  require program.rule_count() == book.conditions.size

  claim translates(program, book)

  prove every rule in 0..book.conditions.size {
    every codes: List<Int?> {
      agrees(program, program.end_of(rule), book, book.conditions[rule], codes)
    }
  } by {
    end = program.end_of(rule)
    mirror_agrees(program, sources, book, program.operands.row_or_empty(end)[0], codes)
  }
}

proof fn mirror_agrees(
  program: Program,
  sources: [Condition?],
  book: Rulebook,
  at: Int,
  codes: [Int?],
) {
  require is_well_formed(program, book.cards.size), mirrors(program, sources, book)
  require 0 <= at < sources.size
  decreases at

  claim if sources[at] is some(source) { agrees(program, at, book, source, codes) }

  prove is_sound_at(program, at, book.cards.size) and mirrors_at(program, sources, book, at)

  operands = program.operands.row_or_empty(at)
  prove every operand in operands {
    if sources[operand] is some(part) { agrees(program, operand, book, part, codes) }
  } by {
    mirror_agrees(program, sources, book, operand, codes)
  }

  if sources[at] is some(source) {
    if book.nodes[source.node] is :all(parts) | :any(parts) {
      prove every position, part in parts {
        agrees(program, operands[position], book, part.negated_if(source.is_negated), codes)
      }
    }

    prove program.truth_at(at, codes) == truth_of(book, source, codes)
  }
}

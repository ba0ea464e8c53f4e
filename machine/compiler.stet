// Turns a rulebook into bytecode.
//
// Each rule gets its own code, so that it has its own record of what blocks it. Within a rule, a
// condition is compiled at most twice, plain and negated, however often it's used.

import ./bytecode { Address, Ask, Instruction, Program, Test }
import ./questions { Question, Range }
import ./refusal { Refusal }
import ./rulebook { Condition, Node, Rulebook }
import ./shape { grows_from, is_sound_at, is_well_begun, is_well_formed }
import ./translation { comes_from, mirror_translates, mirrors, mirrors_at, translates }

const max_count = 0xffff_ffff

type Compiler {
  program: Program = Program {},
  range_positions: Map<Range, u32> = Map(),
  // Where each condition and each question's `ask` was last emitted. An address that's before the
  // current rule's start is left over from an earlier rule, which saves clearing these lists.
  condition_addresses: List<Address?>,
  ask_addresses: List<Address?>,
  rule_start: Address = 0,
  // The condition that each instruction came from, if any.
  sources: ProofOnly<List<Condition?>> = proof_only([]),
}

internal fn compile(book: Rulebook) -> Program fails Refusal {
  claim if succeeds {
    book.cards.size <= max_count and is_well_formed(result, book.cards.size)
  }

  claim if succeeds {
    result.rule_count() == book.rules.size and translates(result, book)
  }

  if book.cards.size > max_count { fail :too_large }

  var compiler = Compiler {
    condition_addresses: List.filled(2 * book.nodes.size, none),
    ask_addresses: List.filled(book.cards.size, none),
  }

  for rule, condition in book.conditions {
    // Each earlier rule is finished, and mirrors its condition.
    invariant compiler.is_valid(book) and compiler.rule_start == compiler.program.code.size
    invariant compiler.program.rule_count() == rule

    root = compiler.emit_condition(book, condition)
    compiler.end_rule(proof_only(book), root)
  }

  proof mirror_translates(compiler.program, compiler.sources, book)
  take compiler.program
}

// Emits a condition and all its parts, and returns its address. This keeps its own stack, since
// conditions can be nested deeper than recursion can go.
fn Compiler.emit_condition(edit self, book: Rulebook, root: Condition) -> Address fails Refusal {
  proved require @is_valid(book)

  claim if succeeds {
    @is_valid(book) and @follows(old self) and @has_compiled(root, result)
  }

  var stack: List<Condition> = [root], operands = List<Address>()
  while stack.last() is some(condition) {
    if @address_of(condition) is not none {
      _ = stack.pop()
      continue
    }

    match book.nodes[condition.node] {
      :test(question, range) => @emit_test(proof_only(book), condition, question, range)
      :all(parts) | :any(parts) => {
        @find_parts(proof_only(book), parts, condition.is_negated, edit operands, edit stack)
        if operands.size == parts.size { @emit_join(book, condition, operands) }
      }
    }
  }

  @address_of(root) else panic("the root leaves the stack once it has been emitted")
}

// Lists the addresses of the parts that have been emitted, and puts the others on the stack.
fn Compiler.find_parts(
  self,
  book: ProofOnly<Rulebook>,
  parts: [Condition],
  is_negated: Bool,
  edit operands: List<Address>,
  edit stack: List<Condition>,
) {
  proved require @is_valid(book)

  claim if operands.size == parts.size {
    every at, part in parts { @has_compiled(part.negated_if(is_negated), operands[at]) }
  }

  operands.clear()
  for left, part in reverse parts {
    invariant if operands.size == parts.size - left {
      every at, operand in operands {
        @has_compiled(parts[parts.size - 1 - at].negated_if(is_negated), operand)
      }
    }

    // By De Morgan's laws, which hold for three truth values too, negating the whole negates each
    // part and swaps `all` with `any`.
    operand = part.negated_if(is_negated)
    if @address_of(operand) is some(at) { operands.push(at) } else { stack.push(operand) }
  }

  operands.reverse()
}

fn Compiler.emit_join(edit self, book: Rulebook, condition: Condition, operands: [Address])
    fails Refusal {
  proved require @is_valid(book)
  proved require book.nodes.get(condition.node) is some(:all(parts) | :any(parts))
    and operands.size == parts.size
    and every at, part in parts {
      @has_compiled(part.negated_if(condition.is_negated), operands[at])
    }

  claim if succeeds { @is_valid(book) and @follows(old self) }

  is_all = (book.nodes[condition.node] is :all(_)) != condition.is_negated
  at = @emit(proof_only(book), if is_all { :all } else { :any }, operands, proof_only(condition))
  @condition_addresses[slot_of(condition)] = at
}

fn Compiler.emit_test(
  edit self,
  book: ProofOnly<Rulebook>,
  condition: Condition,
  question: Question,
  range: Range,
) fails Refusal {
  proved require @is_valid(book)
  proved require book.nodes.get(condition.node) == Node.test(question, range)

  claim if succeeds { @is_valid(book) and @follows(old self) }

  ask = @ask_for(book, u32(question.number))
  test = Test { question: u32(question.number), range: @position_of(book, range) }
  at = @emit(
    book,
    if condition.is_negated { :outside(test) } else { :within(test) },
    [ask],
    proof_only(condition),
  )
  @condition_addresses[slot_of(condition)] = at
}

fn Compiler.end_rule(edit self, book: ProofOnly<Rulebook>, root: Address) fails Refusal {
  proved require @is_valid(book)
  proved require book.conditions.get(@program.rule_count()) is some(condition)
    and @has_compiled(condition, root)

  claim if succeeds { @is_valid(book) and @rule_start == @program.code.size }
  claim if succeeds { @program.rule_count() == (old @program).rule_count() + 1 }

  at = @emit(book, :conclude(u32(@program.rule_count())), [root], proof_only(none))
  @rule_start = at + 1
  @program.rule_starts.push(@rule_start)
}

// Returns the address of this rule's `ask` for a question, and emits it if there's none yet.
fn Compiler.ask_for(edit self, book: ProofOnly<Rulebook>, question: u32) -> Address fails Refusal {
  proved require @is_valid(book)

  claim if succeeds { @is_valid(book) and @follows(old self) }
  claim if succeeds { result >= @rule_start and @asks_at(result, question) }

  if @ask_addresses[question] is some(at) and at >= @rule_start { return at }

  instruction = Instruction.ask(Ask { question, rule: u32(@program.rule_count()) })

  // This is the rule's first `ask` for the question, so it never has two.
  prove every earlier in 0..@program.code.size { @program.code[earlier] != instruction }

  at = @emit(book, instruction, [], proof_only(none))
  @ask_addresses[question] = at
  at
}

fn Compiler.position_of(edit self, book: ProofOnly<Rulebook>, range: Range) -> u32 {
  proved require @is_valid(book)

  claim @is_valid(book) and @follows(old self) and @program.ranges.get(result) == range

  position = @range_positions.get_or_insert(range, u32(@program.ranges.size))
  if position == @program.ranges.size { @program.ranges.push(range) }
  position
}

fn Compiler.address_of(self, condition: Condition) -> Address? {
  at = try @condition_addresses[slot_of(condition)]
  if at >= @rule_start { at } else { none }
}

fn slot_of(condition: Condition) -> Int { 2 * condition.node + Int(condition.is_negated) }

fn Compiler.emit(
  edit self,
  book: ProofOnly<Rulebook>,
  instruction: Instruction,
  operands: [Address],
  source: ProofOnly<Condition?>,
) -> Address fails Refusal {
  proved require @is_valid(book)

  claim identical(self, Compiler { ..old self, program: @program, sources: @sources })
  claim if succeeds {
    result == old @program.code.size and result < max_count and @follows(old self)
  }

  claim if succeeds {
    @program.code == old @program.code + [instruction] and @sources == old @sources + [source]
  }

  claim if succeeds { @program.ranges == old @program.ranges }
  claim if succeeds {
    @program.operands.count() == result + 1 and @program.operands.row_or_empty(result) == operands
  }

  claim if succeeds {
    every at in 0..Int(result) {
      is_sound_at(@program, at, book.cards.size) and mirrors_at(@program, @sources, book, at)
    }
  }

  if max(@program.code.size + 1, @program.operands.item_count() + operands.size) > max_count {
    fail :too_large
  }

  @program.code.push(instruction)
  @program.operands.push(operands)
  @sources = proof_only(@sources + [source])
  u32(@program.code.size - 1)
}

// The claims above are written in terms of these definitions, which are never compiled.

spec fn Compiler.is_valid(self, book: Rulebook) -> Bool {
  is_well_begun(@program, book.cards.size)
    and mirrors(@program, @sources, book)
    and @rule_start == @program.rule_starts[@program.rule_starts.size - 1]
    and @ask_addresses.size == book.cards.size
    and (every range, position in @range_positions { @program.ranges.get(position) == range })
    and (every question, address in @ask_addresses {
      if address is some(at) { @asks_at(at, question) }
    })
    and (every at in Int(@rule_start)..@program.code.size {
      if @program.code[at] is :ask(ask) {
        @ask_addresses.get(ask.question) is some(some(address)) and address == at
      }
    })
    and every slot, address in @condition_addresses {
      if address is some(at) {
        @sources.get(at) is some(some(source)) and slot == 2 * source.node + Int(source.is_negated)
      }
    }
}

// Whether this is a later stage of compiling the same rule.
spec fn Compiler.follows(self, earlier: Compiler) -> Bool {
  grows_from(@program, earlier.program) and @program.rule_starts == earlier.program.rule_starts
}

spec fn Compiler.asks_at(self, at: Int, question: Int) -> Bool {
  @program.code.get(at) is some(:ask(ask)) and ask.question == question
}

spec fn Compiler.has_compiled(self, condition: Condition, at: Int) -> Bool {
  at >= @rule_start and comes_from(@sources, at, condition.node, condition.is_negated)
}

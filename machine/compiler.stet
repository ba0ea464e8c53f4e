// Turns a rulebook into bytecode.
//
// Each rule gets its own code, so that it has its own record of what blocks it. Within a rule, a
// condition is compiled at most twice, plain and negated, however often it's used.

import ./bytecode { Address, Ask, Instruction, Program, Test }
import ./questions { Question, Range }
import ./refusal { Refusal }
import ./rulebook { Condition, Node, Rulebook }

const max_count = 0xffff_ffff

type Compiler {
  program: Program = Program {},
  range_positions: Map<Range, u32> = Map(),
  // Where each condition and each question's `ask` was last emitted. An address that's before the
  // current rule's start is left over from an earlier rule, which saves clearing these lists.
  condition_addresses: List<Address?>,
  ask_addresses: List<Address?>,
  rule_start: Address = 0,
}

internal fn compile(book: Rulebook) -> Program fails Refusal {
  if book.cards.size > max_count { fail :too_large }

  var compiler = Compiler {
    condition_addresses: List.filled(2 * book.nodes.size, none),
    ask_addresses: List.filled(book.cards.size, none),
  }

  for condition in book.conditions { compiler.emit_rule(book.nodes, condition) }
  take compiler.program
}

// This keeps its own stack, since conditions can be nested deeper than calls can.
fn Compiler.emit_rule(edit self, nodes: [Node], root: Condition) fails Refusal {
  var stack: List<Condition> = [root], operands = List<Address>()
  while stack.last() is some(condition) {
    if @address_of(condition) is not none {
      _ = stack.pop()
      continue
    }

    node = nodes[condition.node]
    operands.clear()
    match node {
      :test(question, _) => operands.push(@ask_for(question))
      :all(parts) | :any(parts) => {
        for part in reverse parts {
          // By De Morgan's laws, which hold for three truth values too, negating the whole negates
          // each part and swaps `all` with `any`.
          operand = if condition.is_negated { part.negated() } else { part }
          if @address_of(operand) is some(at) { operands.push(at) } else { stack.push(operand) }
        }

        if operands.size < parts.size { continue }
        operands.reverse()
      }
    }

    instruction = @instruction_for(node, condition.is_negated)
    @condition_addresses[slot_of(condition)] = @emit(instruction, operands)
  }

  root_address = @address_of(root) else panic("the root leaves the stack once it has been emitted")
  @rule_start = @emit(:conclude(u32(@program.rule_count())), [root_address]) + 1
  @program.rule_starts.push(@rule_start)
}

fn Compiler.instruction_for(edit self, node: Node, is_negated: Bool) -> Instruction {
  match node {
    :test(question, range) => {
      check = Test { question: u32(question.number), range: @position_of(range) }
      if is_negated { :outside(check) } else { :within(check) }
    }
    :all(_) => if is_negated { :any } else { :all }
    :any(_) => if is_negated { :all } else { :any }
  }
}

// Returns the address of this rule's `ask` for a question, and emits it if there's none yet.
fn Compiler.ask_for(edit self, question: Question) -> Address fails Refusal {
  if @ask_addresses[question.number] is some(at) and at >= @rule_start { return at }

  at = @emit(:ask(Ask { question: u32(question.number), rule: u32(@program.rule_count()) }), [])
  @ask_addresses[question.number] = at
  at
}

fn Compiler.position_of(edit self, range: Range) -> u32 {
  position = @range_positions.get_or_insert(range, u32(@program.ranges.size))
  if position == @program.ranges.size { @program.ranges.push(range) }
  position
}

fn Compiler.address_of(self, condition: Condition) -> Address? {
  at = try @condition_addresses[slot_of(condition)]
  if at >= @rule_start { at } else { none }
}

fn slot_of(condition: Condition) -> Int { 2 * condition.node + Int(condition.is_negated) }

fn Compiler.emit(edit self, instruction: Instruction, operands: [Address]) -> Address
    fails Refusal {
  if max(@program.code.size + 1, @program.operands.item_count() + operands.size) > max_count {
    fail :too_large
  }

  @program.code.push(instruction)
  @program.operands.push(operands)
  u32(@program.code.size - 1)
}

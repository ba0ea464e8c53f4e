// The calls by which advisers declare questions, build conditions and state rules.

import ./questions { Card, Question, Range, yes_code }
import ./refusal { Refusal }
import ./stamps { Stamp }

// Stands for a rule. Its number is its position in its rulebook, counting from 0. Another rulebook
// refuses it, unless that has the same rule in the same position.
pub type Rule {
  pub readonly number: u32,
  // Every report copies its rules, and a whole stamp would make a long one a fifth slower.
  half_stamp: u32,
}

Rule is Ordered

// Something that may be true of a caller's answers. It can be used in any number of other
// conditions and rules. Another rulebook refuses it, unless it means just the same there.
pub type Condition { internal node: Size, internal is_negated: Bool = false, stamp: Stamp }

// A node only refers to earlier ones, so conditions can't form a cycle.
internal type Node = test(Question, Range) | all(List<Condition>) | any(List<Condition>)

pub type Rulebook {
  // These have an item for each question.
  internal questions: List<Question> = [],
  internal cards: List<Card> = [],
  prompts: Set<Text> = Set(),
  // These have an item for each node.
  internal nodes: List<Node> = [],
  node_stamps: List<Stamp> = [],
  // These have an item for each rule, in the order in which they were stated.
  internal rules: List<Rule> = [],
  internal conclusions: Set<Text> = Set(),
  internal conditions: List<Condition> = [],
}

pub fn Rulebook.new() -> Rulebook { Rulebook {} }

// Declares a question that's answered by `:yes` or `:no`.
pub fn Rulebook.yes_no(edit self, prompt: Str) -> Question fails Refusal {
  @add_card(Card { prompt, kind: :yes_no })
}

// Declares a question that's answered by exactly one of its options.
pub fn Rulebook.choice(edit self, prompt: Str, options: [Str]) -> Question fails Refusal {
  if options.is_empty() { fail :no_possible_answer }

  var distinct_options = Set<Text>()
  for option in options {
    if not distinct_options.add(option) { fail :duplicate(option) }
  }

  @add_card(Card { prompt, kind: :choice(distinct_options.keys()) })
}

// Declares a question that's answered by a whole number from low to high, both included.
pub fn Rulebook.number(edit self, prompt: Str, low: Int, high: Int) -> Question fails Refusal {
  if low > high { fail :no_possible_answer }
  @add_card(Card { prompt, kind: :number(Range { low, high }) })
}

pub fn Rulebook.is_yes(edit self, question: Question) -> Condition fails Refusal {
  if @card(question).kind is not :yes_no { fail :wrong_kind }
  @add_test(question, Range { low: yes_code, high: yes_code })
}

pub fn Rulebook.is_no(edit self, question: Question) -> Condition fails Refusal {
  @is_yes(question).negated()
}

// Holds if a choice is answered by any of these options.
pub fn Rulebook.is_one_of(edit self, question: Question, options: [Str]) -> Condition
    fails Refusal {
  :choice(offered) = @card(question).kind else fail :wrong_kind
  if options.is_empty() { fail :no_possible_answer }

  var codes = List<Int>()
  for option in options {
    codes.push(offered.find(option) else fail :unknown_option(option))
  }

  var tests = List<Condition>()
  for range in ranges_covering(codes) { tests.push(@add_test(question, range)) }
  @any(tests)
}

// Holds if a number is from low to high, both included. Either end may lie beyond the question's
// own range, as long as some answer fits.
pub fn Rulebook.is_between(edit self, question: Question, low: Int, high: Int) -> Condition
    fails Refusal {
  :number(allowed) = @card(question).kind else fail :wrong_kind
  range = Range { low: max(low, allowed.low), high: min(high, allowed.high) }
  if range.low > range.high { fail :no_possible_answer }
  @add_test(question, range)
}

// Holds if every part does, which includes when there are no parts.
pub fn Rulebook.all(edit self, parts: [Condition]) -> Condition fails Refusal {
  @check_conditions(parts)
  if parts is [only] { only } else { @add_node(:all(parts)) }
}

// Holds if at least one part does.
pub fn Rulebook.any(edit self, parts: [Condition]) -> Condition fails Refusal {
  @check_conditions(parts)
  if parts is [only] { only } else { @add_node(:any(parts)) }
}

// Returns the opposite condition. The opposite of an unknown one is unknown too.
pub fn Condition.negated(self) -> Condition { Condition { ..self, is_negated: not @is_negated } }

// States that a conclusion follows from a condition. Each conclusion has one rule, so if there are
// several ways to reach it, join them with `any`.
pub fn Rulebook.rule(edit self, conclusion: Str, condition: Condition) -> ignorable Rule
    fails Refusal {
  @check_conditions([condition])
  if not @conclusions.add(conclusion) { fail :duplicate(conclusion) }

  stamp = then_condition(Stamp.of_text(conclusion), condition)
  rule = Rule { number: u32(@rules.size), half_stamp: u32.wrap(u64(stamp)) }
  @rules.push(rule)
  @conditions.push(condition)
  rule
}

fn Rulebook.card(self, question: Question) -> read Card fails Refusal {
  if @questions.get(question.number) != question { fail :unknown_question }
  @cards[question.number]
}

fn Rulebook.check_conditions(self, conditions: [Condition]) fails Refusal {
  for condition in conditions {
    if @node_stamps.get(condition.node) != condition.stamp { fail :unknown_condition }
  }
}

// Two questions with one prompt would sound to the caller like one question asked twice.
fn Rulebook.add_card(edit self, take card: Card) -> Question fails Refusal {
  if not @prompts.add(card.prompt) { fail :duplicate(card.prompt) }

  question = Question.new(@questions.size, card)
  @questions.push(question)
  @cards.push(card)
  question
}

// A test that every answer passes is simply true, so that nobody is asked for its sake.
fn Rulebook.add_test(edit self, question: Question, range: Range) -> Condition {
  is_certain = range == @cards[question.number].kind.codes()
  @add_node(if is_certain { :all([]) } else { :test(question, range) })
}

fn Rulebook.add_node(edit self, take node: Node) -> Condition {
  condition = Condition { node: @nodes.size, stamp: node.stamp() }
  @nodes.push(node)
  @node_stamps.push(condition.stamp)
  condition
}

// It covers the stamps of the node's parts, and so all the way down to the questions.
fn Node.stamp(self) -> Stamp {
  match self {
    :test(question, range) => question.stamp.then_number(range.low).then_number(range.high)
    :all(parts) | :any(parts) => {
      var stamp = Stamp.of_text(if self is :all(_) { "all" } else { "any" })
      for part in parts { stamp = then_condition(stamp, part) }
      stamp
    }
  }
}

fn then_condition(stamp: Stamp, condition: Condition) -> Stamp {
  stamp.then(condition.stamp).then_number(Int(condition.is_negated))
}

// Returns the fewest ranges that have just these codes.
fn ranges_covering(codes: [Int]) -> List<Range> {
  var ranges = List<Range>()
  for code in codes.sorted() {
    if edit ranges.last() is some(last) and code <= last.high + 1 {
      last.high = code
    } else {
      ranges.push(Range { low: code, high: code })
    }
  }

  ranges
}

// The methods by which advisers declare questions, build conditions and state rules.

import ./meaning { are_complete, extends, is_join, is_true, only_waits_for }
import ./questions { Answer, Card, Question, Range, yes_code }
import ./refusal { Refusal }
import ./stamps { Stamp }

// Stands for a rule. Its number is its position in its rulebook, counting from 0. Another rulebook
// refuses it, unless that has the same rule in the same position.
pub type Rule {
  pub readonly number: u32,
  // Every report copies its rules, and a whole stamp would make a long one a fifth slower.
  half_stamp: u32,
}

Rule is Ordered

// Something that may be true of a caller's answers. It can be used in any number of other
// conditions and rules. Another rulebook refuses it, unless it means just the same there.
pub type Condition { internal node: Size, internal is_negated: Bool = false, stamp: Stamp }

// A node only refers to earlier ones, so conditions can't form a cycle.
internal type Node = test(Question, Range) | all(List<Condition>) | any(List<Condition>)

pub type Rulebook {
  // These have an item for each question.
  internal readonly questions: List<Question> = [],
  internal readonly cards: List<Card> = [],
  internal readonly prompts: Set<Text> = Set(),
  // A choice's options, so that a test can find one without a search. It's empty for other kinds.
  options: List<Set<Text>> = [],
  // These have an item for each node.
  internal readonly nodes: List<Node> = [],
  internal readonly node_stamps: List<Stamp> = [],
  // These have an item for each rule, in the order in which they were stated.
  internal readonly rules: List<Rule> = [],
  internal readonly conclusions: Set<Text> = Set(),
  internal readonly conditions: List<Condition> = [],
  internal readonly all_clear_words: Text? = none,
}
  claim @cards.size == @questions.size and @node_stamps.size == @nodes.size
  claim @conditions.size == @rules.size and @conclusions.size == @rules.size
  claim every number, question in @questions { question.number == number }
  claim @prompts.size == @cards.size
    and every number, card in @cards { @prompts.keys()[number] == card.prompt }
  claim @options.size == @cards.size and every number, card in @cards {
    if card.kind is :choice(offered) { @options[number].keys() == offered }
  }
  claim every number, rule in @rules { rule.number == number }
  claim every condition in @conditions { condition.node < @nodes.size }
  claim every position, node in @nodes { node.refers_below(position, @cards.size) }
  claim if @all_clear_words is some(words) { not @conclusions.has(words) }
  claim every pub method { extends(self, old self) }
  claim every pub method except [all_clear] { @all_clear_words == old @all_clear_words }
  claim every pub method {
    if fails { identical(self, old self) }
  }

pub fn Rulebook.new() -> Rulebook { Rulebook {} }

// Declares a question that's answered by `:yes` or `:no`.
pub fn Rulebook.yes_no(edit self, prompt: Str) -> Question fails Refusal {
  claim if succeeds {
    @declares(result, prompt) and @cards[result.number].kind is :yes_no
  }

  @add_card(Card { prompt, kind: :yes_no })
}

// Declares a question that's answered by exactly one of its options.
pub fn Rulebook.choice(edit self, prompt: Str, options: [Str]) -> Question fails Refusal {
  claim if succeeds {
    @declares(result, prompt)
      and @cards[result.number].kind is :choice(offered)
      and offered == options
  }

  if options.is_empty() { fail :no_possible_answer }

  var distinct_options = Set<Text>()
  for option in options {
    if not distinct_options.add(option) { fail :duplicate(option) }
  }

  @add_card(Card { prompt, kind: :choice(distinct_options.keys()) }, distinct_options)
}

// Declares a question that's answered by a whole number from low to high, both included.
pub fn Rulebook.number(edit self, prompt: Str, low: Int, high: Int) -> Question fails Refusal {
  claim if succeeds {
    @declares(result, prompt) and @cards[result.number].kind == :number(Range { low, high })
  }

  if low > high { fail :no_possible_answer }
  @add_card(Card { prompt, kind: :number(Range { low, high }) })
}

pub fn Rulebook.is_yes(edit self, question: Question) -> Condition fails Refusal {
  claim if succeeds { @has_question(question) and @has_condition(result) }
  claim if succeeds { only_waits_for(self, result, question.number) }
  claim every answers: List<Answer> {
    if succeeds and are_complete(answers, @cards) {
      is_true(self, result, answers) == (answers[question.number] is :yes)
    }
  }

  if @card(question).kind is not :yes_no { fail :wrong_kind }
  @add_test(question, Range { low: yes_code, high: yes_code })
}

pub fn Rulebook.is_no(edit self, question: Question) -> Condition fails Refusal {
  claim if succeeds { @has_question(question) and @has_condition(result) }
  claim if succeeds { only_waits_for(self, result, question.number) }
  claim every answers: List<Answer> {
    if succeeds and are_complete(answers, @cards) {
      is_true(self, result, answers) == (answers[question.number] is :no)
    }
  }

  @is_yes(question).negated()
}

// Holds if a choice is answered by any of these options.
pub fn Rulebook.is_one_of(edit self, question: Question, options: [Str]) -> Condition
    fails Refusal {
  claim if succeeds { @has_question(question) and @has_condition(result) }
  claim if succeeds { only_waits_for(self, result, question.number) }
  claim every answers: List<Answer> {
    if succeeds and are_complete(answers, @cards) {
      is_true(self, result, answers)
        == (answers[question.number] is :choice(chosen)
          and any option in options { option == chosen })
    }
  }

  if @card(question).kind is not :choice(_) { fail :wrong_kind }
  if options.is_empty() { fail :no_possible_answer }

  offered = @options[question.number]
  var codes = List<Int>()
  for done, option in options {
    invariant codes.size == done
      and every at, code in codes { offered.keys().find(options[at]) == code }

    codes.push(offered.position(option) else fail :unknown_option(option))
  }

  ranges = ranges_covering(codes)

  @add_tests(question, ranges)
}

// Holds if a number is from low to high, both included. Either end may lie beyond the question's
// own range, as long as some answer fits.
pub fn Rulebook.is_between(edit self, question: Question, low: Int, high: Int) -> Condition
    fails Refusal {
  claim if succeeds { @has_question(question) and @has_condition(result) }
  claim if succeeds { only_waits_for(self, result, question.number) }
  claim every answers: List<Answer> {
    if succeeds and are_complete(answers, @cards) {
      is_true(self, result, answers)
        == (answers[question.number] is :number(number) and low <= number <= high)
    }
  }

  :number(allowed) = @card(question).kind else fail :wrong_kind
  range = Range { low: max(low, allowed.low), high: min(high, allowed.high) }
  if range.low > range.high { fail :no_possible_answer }
  @add_test(question, range)
}

// Holds if every part does, which includes when there are no parts.
pub fn Rulebook.all(edit self, parts: [Condition]) -> Condition fails Refusal {
  claim succeeds == every part in parts { (old self).has_condition(part) }
  claim if succeeds { @has_condition(result) }
  claim if succeeds { is_join(self, result, parts, :ruled_out) }
  claim every answers: List<Answer> {
    if succeeds {
      is_true(self, result, answers) == every part in parts { is_true(self, part, answers) }
    }
  }

  @check_conditions(parts)
  if parts is [only] { only } else { @add_node(:all(parts)) }
}

// Holds if at least one part does.
pub fn Rulebook.any(edit self, parts: [Condition]) -> Condition fails Refusal {
  claim succeeds == every part in parts { (old self).has_condition(part) }
  claim if succeeds { @has_condition(result) }
  claim if succeeds { is_join(self, result, parts, :holds) }
  claim every answers: List<Answer> {
    if succeeds {
      is_true(self, result, answers) == any part in parts { is_true(self, part, answers) }
    }
  }

  @check_conditions(parts)
  if parts is [only] { only } else { @add_node(:any(parts)) }
}

// Returns the opposite condition. The opposite of an unknown one is unknown too.
pub fn Condition.negated(self) -> Condition {
  claim result.node == @node and result.stamp == @stamp and result.is_negated != @is_negated

  Condition { ..self, is_negated: not @is_negated }
}

internal fn Condition.negated_if(self, is_negated: Bool) -> Condition {
  if is_negated { @negated() } else { self }
}

// States that a conclusion follows from a condition. Each conclusion has one rule, so if there are
// several ways to reach it, join them with `any`.
pub fn Rulebook.rule(edit self, conclusion: Str, condition: Condition) -> ignorable Rule
    fails Refusal {
  claim succeeds
    == ((old self).has_condition(condition) and not (old self).has_conclusion(conclusion))
  claim if succeeds {
    @rules.get(result.number) == result and @conditions[result.number] == condition
  }

  claim if succeeds { @conclusions.keys()[result.number] == conclusion }

  @check_conditions([condition])
  if @all_clear_words is some(words) and words == conclusion { fail :duplicate(conclusion) }
  if not @conclusions.add(conclusion) { fail :duplicate(conclusion) }

  stamp = then_condition(Stamp.of_text(conclusion), condition)
  rule = Rule { number: u32(@rules.size), half_stamp: u32.wrap(u64(stamp)) }
  @rules.push(rule)
  @conditions.push(condition)
  rule
}

// Gives the conclusion that's announced once every rule is ruled out. A rulebook can have one, and
// it isn't one of the rules.
pub fn Rulebook.all_clear(edit self, conclusion: Str) fails Refusal {
  claim succeeds == (old @all_clear_words is none and not (old @conclusions).has(conclusion))
  claim if succeeds {
    identical(self, Rulebook { ..old self, all_clear_words: conclusion })
  }

  if @all_clear_words is not none { fail :second_all_clear }
  if @conclusions.has(conclusion) { fail :duplicate(conclusion) }
  @all_clear_words = conclusion
}

fn Rulebook.card(self, question: Question) -> read Card fails Refusal {
  if @questions.get(question.number) != question { fail :unknown_question }
  @cards[question.number]
}

fn Rulebook.check_conditions(self, conditions: [Condition]) fails Refusal {
  claim succeeds == every condition in conditions { @has_condition(condition) }

  for condition in conditions {
    if @node_stamps.get(condition.node) != condition.stamp { fail :unknown_condition }
  }
}

// Two questions with one prompt would sound to the caller like one question asked twice.
fn Rulebook.add_card(edit self, take card: Card, take options: Set<Text> = Set()) -> Question
    fails Refusal {
  proved require if card.kind is :choice(offered) { options.keys() == offered }

  if not @prompts.add(card.prompt) { fail :duplicate(card.prompt) }

  question = Question.new(@questions.size, card)
  @questions.push(question)
  @cards.push(card)
  @options.push(options)
  question
}

// A test that every answer passes is simply true, so that nobody is asked for its sake.
fn Rulebook.add_test(edit self, question: Question, range: Range) -> Condition {
  proved require question.number < @cards.size

  claim extends(self, old self) and @has_condition(result)
  claim @nodes[result.node].is_test_of(question)
  claim every answers: List<Answer> {
    if are_complete(answers, @cards) {
      is_true(self, result, answers) == @is_within(answers, question, range)
    }
  }

  is_certain = range == @cards[question.number].kind.codes()
  @add_node(if is_certain { :all([]) } else { :test(question, range) })
}

// Returns a condition that holds if the answer is in any of these ranges.
fn Rulebook.add_tests(edit self, question: Question, ranges: [Range]) -> Condition fails Refusal {
  proved require question.number < @cards.size

  claim succeeds and extends(self, old self) and @has_condition(result)
  claim if succeeds { only_waits_for(self, result, question.number) }
  claim every answers: List<Answer> {
    if succeeds and are_complete(answers, @cards) {
      is_true(self, result, answers)
        == (@cards[question.number].kind.code_of(answers[question.number]) is some(code)
          and covers(ranges, code))
    }
  }

  var tests = List<Condition>()
  for done, range in ranges {
    invariant extends(self, old self) and tests.size == done

    tests.push(@add_test(question, range))
  }

  @any(tests)
}

fn Rulebook.add_node(edit self, take node: Node) -> Condition {
  proved require node.refers_below(@nodes.size, @cards.size)

  condition = Condition { node: @nodes.size, stamp: node.stamp() }
  @nodes.push(node)
  @node_stamps.push(condition.stamp)
  condition
}

// It covers the stamps of the node's parts, and so all the way down to the questions.
fn Node.stamp(self) -> Stamp {
  match self {
    :test(question, range) => question.stamp.then_number(range.low).then_number(range.high)
    :all(parts) | :any(parts) => {
      var stamp = Stamp.of_text(if self is :all(_) { "all" } else { "any" })
      for part in parts { stamp = then_condition(stamp, part) }
      stamp
    }
  }
}

fn then_condition(stamp: Stamp, condition: Condition) -> Stamp {
  stamp.then(condition.stamp).then_number(Int(condition.is_negated))
}

// Returns the fewest ranges that have just these codes.
fn ranges_covering(codes: [Int]) -> List<Range> {
  claim every code: Int { codes.has(code) == covers(result, code) }

  var ranges = List<Range>()
  sorted = codes.sorted()
  for done, code in sorted {
    invariant every number: Int { sorted[..done].has(number) == covers(ranges, number) }
    invariant if ranges.last() is some(last) {
      done > 0 and last.low <= last.high and last.high == sorted[done - 1]
    }

    if edit ranges.last() is some(last) and code <= last.high + 1 {
      last.high = code
    } else {
      ranges.push(Range { low: code, high: code })
    }
  }

  ranges
}

// The claims above are written in terms of these definitions, which are never compiled.

internal spec fn Node.refers_below(self, position: Int, question_count: Int) -> Bool {
  match self {
    :test(question, _) => question.number < question_count
    :all(parts) | :any(parts) => every part in parts { part.node < position }
  }
}

// What `add_test` makes. A test that every answer passes is an `all` with no parts.
spec fn Node.is_test_of(self, question: Question) -> Bool {
  match self {
    :test(tested, _) => tested == question
    :all(parts) => parts.is_empty()
    :any(_) => false
  }
}

spec fn Rulebook.has_question(self, question: Question) -> Bool {
  @questions.get(question.number) == question
}

spec fn Rulebook.has_condition(self, condition: Condition) -> Bool {
  @node_stamps.get(condition.node) == condition.stamp
}

spec fn Rulebook.has_conclusion(self, conclusion: Str) -> Bool {
  @conclusions.has(conclusion) or (@all_clear_words is some(words) and words == conclusion)
}

spec fn Rulebook.declares(self, question: Question, prompt: Str) -> Bool {
  @has_question(question) and @cards[question.number].prompt == prompt
}

spec fn Rulebook.is_within(self, answers: [Answer], question: Question, range: Range) -> Bool {
  @cards.get(question.number) is some(card)
    and answers.get(question.number) is some(answer)
    and card.kind.code_of(answer) is some(code)
    and range.low <= code <= range.high
}

spec fn covers(ranges: [Range], code: Int) -> Bool {
  any range in ranges { range.low <= code <= range.high }
}

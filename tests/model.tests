// A slow, plain version of the machine, written from the spec. It walks each rule's conditions
// afresh whenever it's asked anything, and uses none of the package's logic.

import helpline { Answer, Condition, Machine, Question, Rulebook, Truth }
import random

// Questions 0 to 2 are yes-or-no, 3 is a choice and 4 is a number.
pub const question_count = 5
const color = 3
const degrees = 4
const colors: List<Text> = ["green", "yellow", "brown"]

// Parts are positions of earlier formulas, so formulas share them.
type Formula =
  | is_yes(Int)
  | is_no(Int)
  | is_one_of(List<Text>)
  | is_between(Int, Int)
  | opposite(Int)
  | all(List<Int>)
  | any(List<Int>)

pub type Model { formulas: List<Formula>, pub rules: List<Int> }

pub fn possible_answers(question: Int) -> List<Answer> {
  match question {
    3 => colors.map(option => Answer.choice(option))
    4 => [:number(-1), :number(0), :number(1), :number(2)]
    else => [:yes, :no]
  }
}

pub fn Model.random(edit rng: random.Rng) -> Model {
  var formulas = List<Formula>()
  for _ in 0..2 + rng.below(6) { formulas.push(random_test(edit rng)) }
  for _ in 0..rng.below(12) {
    parts = List.filled_by(rng.below(5), _ => rng.below(formulas.size))
    formulas.push(match rng.below(5) {
      0 => :opposite(rng.below(formulas.size))
      1 | 2 => :all(parts)
      else => :any(parts)
    })
  }

  Model { formulas, rules: List.filled_by(rng.below(7), _ => rng.below(formulas.size)) }
}

fn random_test(edit rng: random.Rng) -> Formula {
  match rng.below(5) {
    0 | 1 => :is_yes(rng.below(3))
    2 => :is_no(rng.below(3))
    3 => :is_one_of(List.filled_by(1 + rng.below(3), _ => colors[rng.below(3)]))
    else => {
      fitting = rng.below(4) - 1
      :is_between(fitting - rng.below(3), fitting + rng.below(3))
    }
  }
}

// Builds the same rules with the real package.
pub fn Model.machine(self) -> Machine {
  var book = Rulebook.new(), built = List<Condition>()
  for question in 0..3 { _ = book.yes_no("Symptom {question}?") }
  _ = book.choice("Color?", ["green", "yellow", "brown"])
  _ = book.number("Degrees?", -1, 2)
  for formula in @formulas {
    built.push(match formula {
      :is_yes(question) => book.is_yes(Question(question))
      :is_no(question) => book.is_no(Question(question))
      :is_one_of(options) => book.is_one_of(Question(color), options.map(option => option[..]))
      :is_between(low, high) => book.is_between(Question(degrees), low, high)
      :opposite(part) => built[part].negated()
      :all(parts) => book.all(parts.map(part => built[part]))
      :any(parts) => book.any(parts.map(part => built[part]))
    })
  }

  for rule, formula in @rules { book.rule("Problem {rule}", built[formula]) }
  Machine.new(book)
}

// Ordinary two-valued logic, for a caller who has answered everything.
pub fn Model.is_true(self, formula: Int, answers: [Answer]) -> Bool {
  match @formulas[formula] {
    :is_yes(question) => answers[question] == :yes
    :is_no(question) => answers[question] == :no
    :is_one_of(options) => answers[color] is :choice(option) and options.has(option)
    :is_between(low, high) => answers[degrees] is :number(number) and low <= number <= high
    :opposite(part) => not @is_true(part, answers)
    :all(parts) => parts.all(part => @is_true(part, answers))
    :any(parts) => parts.any(part => @is_true(part, answers))
  }
}

// Returns every way to fill in the missing answers.
pub fn completions(replies: [Answer?]) -> List<List<Answer>> {
  var found: List<List<Answer>> = [[]]
  for question, reply in replies {
    found = found.flat_map(start => candidates(question, reply).map(answer => start + [answer]))
  }

  found
}

fn candidates(question: Int, reply: Answer?) -> List<Answer> {
  if reply is some(answer) and answer != :unsure { [answer] } else { possible_answers(question) }
}

pub fn Model.truth(self, formula: Int, replies: [Answer?]) -> Truth {
  match @formulas[formula] {
    :is_yes(question) | :is_no(question) => @test_truth(formula, question, replies)
    :is_one_of(_) => @test_truth(formula, color, replies)
    :is_between(_, _) => @test_truth(formula, degrees, replies)
    :opposite(part) => match @truth(part, replies) {
      :holds => :ruled_out
      :ruled_out => :holds
      :unknown => :unknown
    }
    :all(parts) => {
      truths = parts.map(part => @truth(part, replies))
      if truths.has(:ruled_out) { return :ruled_out }
      if truths.has(:unknown) { :unknown } else { :holds }
    }
    :any(parts) => {
      truths = parts.map(part => @truth(part, replies))
      if truths.has(:holds) { return :holds }
      if truths.has(:unknown) { :unknown } else { :ruled_out }
    }
  }
}

fn Model.test_truth(self, formula: Int, question: Int, replies: [Answer?]) -> Truth {
  outcomes = candidates(question, replies[question])
    .map(answer => @is_true(formula, List.filled(question_count, answer)))

  if not outcomes.has(true) { :ruled_out } else if outcomes.has(false) { :unknown } else { :holds }
}

// A question blocks a formula if it's reached from there through unknown formulas alone.
pub fn Model.blocks(self, asked: Int, formula: Int, replies: [Answer?]) -> Bool {
  if @truth(formula, replies) != :unknown { return false }

  match @formulas[formula] {
    :is_yes(question) | :is_no(question) => asked == question
    :is_one_of(_) => asked == color
    :is_between(_, _) => asked == degrees
    :opposite(part) => @blocks(asked, part, replies)
    :all(parts) | :any(parts) => parts.any(part => @blocks(asked, part, replies))
  }
}

pub fn Model.next_question(self, replies: [Answer?]) -> Question? {
  var best: Question? = none, most = 0
  for question, reply in replies {
    blocked = @rules.count(formula => @blocks(question, formula, replies))
    if reply is none and blocked > most { (best, most) = (some(Question(question)), blocked) }
  }

  best
}

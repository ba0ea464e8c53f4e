// A slow, plain version of the machine, written from the spec. It works every formula out afresh
// whenever it's asked anything, and uses none of the package's logic.

import helpline {
  Answer, Condition, Consultation, DropReason, Dropped, Machine, Question, Reach, Rule, Rulebook,
  Truth,
}
import random

// The most that a drawn rulebook has of each thing. A tiny one has so few answers that a test can
// try them all, and a large one has more rules and options than a word has bits.
pub table Scale | questions: Int | options: Int | tests: Int | joins: Int | rules: Int {
  tiny          | 5              | 4            | 8          | 12         | 6
  medium        | 12             | 9            | 24         | 30         | 20
  large         | 40             | 70           | 70         | 70         | 150
}

type Topic = yes_no | choice(List<Text>) | number(Int, Int)

// A test starts with its question's position. Parts are positions of earlier formulas, so formulas
// share them.
type Formula =
  | is_yes(Int)
  | is_no(Int)
  | is_one_of(Int, List<Text>)
  | is_between(Int, Int, Int)
  | opposite(Int)
  | all(List<Int>)
  | any(List<Int>)

// `position` is the number of rules that are stated before it.
pub data AllClear { words: Text, position: Int }

pub type Model {
  prompts: List<Text>,
  topics: List<Topic>,
  formulas: List<Formula>,
  pub rules: List<Int>,
  pub all_clear: AllClear?,
  // For each question, enough of its answers to get every outcome of its tests.
  pub answers: List<List<Answer>>,
}

// The same rules in the real package.
pub data Built { machine: Machine, questions: List<Question>, rules: List<Rule> }

pub fn Model.random(edit rng: random.Rng, scale: Scale) -> Model {
  topics = List.filled_by(rng.between(1, scale.questions), _ => random_topic(edit rng, scale))
  var formulas = List.filled_by(rng.between(2, scale.tests), _ => random_test(edit rng, topics))
  for _ in 0..rng.between(0, scale.joins) {
    parts = List.filled_by(rng.below(5), _ => rng.below(formulas.size))
    formulas.push(match rng.below(5) {
      0 => :opposite(rng.below(formulas.size))
      1 | 2 => :all(parts)
      else => :any(parts)
    })
  }

  rules = List.filled_by(rng.between(0, scale.rules), _ => rng.below(formulas.size))
  answers = List.filled_by(topics.size, question => telling_answers(topics, formulas, question))

  // Two rulebooks share most of their prompts, but seldom in the same positions.
  var prompts = List.filled_by(topics.size + 1, number => "Question {number}?")
  rng.shuffle(edit prompts)
  prompts.truncate(topics.size)

  drawn = AllClear { words: "All well {rng.below(3)}", position: rng.between(0, rules.size) }
  all_clear = if rng.below(4) == 0 { none } else { some(drawn) }
  Model { prompts, topics, formulas, rules, all_clear, answers }
}

fn random_topic(edit rng: random.Rng, scale: Scale) -> Topic {
  match rng.below(4) {
    0 | 1 => :yes_no
    2 => {
      var options = List.filled_by(rng.between(1, scale.options), option => "Option {option}")
      rng.shuffle(edit options)
      :choice(options)
    }
    else => {
      first = random_number(edit rng)
      second = if scale == :tiny { nudged(first, rng.below(4)) } else { random_number(edit rng) }
      :number(min(first, second), max(first, second))
    }
  }
}

// Favors the numbers at which a narrower type would wrap, or a float would round.
fn random_number(edit rng: random.Rng) -> Int {
  anchor = match rng.below(4) {
    0 => 0
    1 => rng.between(-5000, 5000)
    2 => [-1, 1][rng.below(2)] * (1 << [7, 8, 15, 16, 31, 32, 53, 62][rng.below(8)])
    else => [Int.min_value(), Int.max_value()][rng.below(2)]
  }

  nudged(anchor, rng.between(-2, 2))
}

fn nudged(number: Int, change: Int) -> Int { number.checked_add(change) else number }

fn random_test(edit rng: random.Rng, topics: [Topic]) -> Formula {
  question = rng.below(topics.size)
  match topics[question] {
    :yes_no => if rng.below(3) == 0 { :is_no(question) } else { :is_yes(question) }
    :choice(options) => {
      count = rng.between(1, options.size)
      :is_one_of(question, List.filled_by(count, _ => options[rng.below(options.size)]))
    }
    :number(low, high) => {
      // The test's range has an answer that fits, but may reach beyond the question's.
      fitting =
        nudged(random_number(edit rng).clamp(low, high), rng.between(-2, 2)).clamp(low, high)
      ends = List.filled_by(2, _ => {
        if rng.below(2) == 0 {
          nudged(fitting, rng.between(-2, 2))
        } else {
          random_number(edit rng)
        }
      })

      :is_between(question, min(fitting, ends[0]), max(fitting, ends[1]))
    }
  }
}

// A number's are the ends of its range and of each of its tests, with their neighbors.
fn telling_answers(topics: [Topic], formulas: [Formula], question: Int) -> List<Answer> {
  match topics[question] {
    :yes_no => [:yes, :no]
    :choice(options) => options.map(option => Answer.choice(option))
    :number(low, high) => {
      var ends: List<Int> = [low, high], numbers = Set<Int>()
      for formula in formulas {
        if formula is :is_between(asked, first, last) and asked == question {
          ends.extend([first, last])
        }
      }

      for end in ends {
        for change in -1..=1 { numbers.add(nudged(end, change).clamp(low, high)) }
      }

      numbers.map(number => Answer.number(number))
    }
  }
}

pub fn Model.build(self) -> Built {
  var book = Rulebook.new(), questions = List<Question>(), built = List<Condition>()
  for number, topic in @topics {
    prompt = @prompts[number]
    questions.push(match topic {
      :yes_no => book.yes_no(prompt)
      :choice(options) => book.choice(prompt, options.map(option => option[..]))
      :number(low, high) => book.number(prompt, low, high)
    })
  }

  for formula in @formulas {
    built.push(match formula {
      :is_yes(question) => book.is_yes(questions[question])
      :is_no(question) => book.is_no(questions[question])
      :is_one_of(question, options) => {
        book.is_one_of(questions[question], options.map(option => option[..]))
      }
      :is_between(question, low, high) => book.is_between(questions[question], low, high)
      :opposite(part) => built[part].negated()
      :all(parts) => book.all(parts.map(part => built[part]))
      :any(parts) => book.any(parts.map(part => built[part]))
    })
  }

  var rules = List<Rule>()
  for number in 0..=@rules.size {
    if @all_clear is some(given) and given.position == number { book.all_clear(given.words) }
    if @rules.get(number) is some(formula) {
      rules.push(book.rule("Problem {number}", built[formula]))
    }
  }

  Built { machine: Machine.new(book), questions, rules }
}

pub fn Model.without_all_clear(self) -> Model { Model { ..self, all_clear: none } }

// Returns a new consultation that has had these replies.
pub fn Built.call_with(self, replies: [Answer?]) -> Consultation {
  var call = @machine.start()
  for question, reply in replies {
    if reply is some(answer) { call.reply(@questions[question], answer) }
  }

  call
}

fn Formula.question(self) -> Int? {
  match self {
    :is_yes(question) | :is_no(question) => question
    :is_one_of(question, _) | :is_between(question, _, _) => question
    :opposite(_) | :all(_) | :any(_) => none
  }
}

fn Formula.passes(self, answer: Answer) -> Bool {
  match self {
    :is_yes(_) => answer == :yes
    :is_no(_) => answer == :no
    :is_one_of(_, options) => answer is :choice(option) and options.has(option)
    :is_between(_, low, high) => answer is :number(number) and low <= number <= high
    :opposite(_) | :all(_) | :any(_) => panic("only a test looks at an answer")
  }
}

// Returns each rule's truth in ordinary two-valued logic, for a caller who has answered everything.
pub fn Model.outcomes(self, answers: [Answer]) -> List<Bool> {
  var found = List<Bool>()
  for formula in @formulas {
    found.push(match formula {
      :opposite(part) => not found[part]
      :all(parts) => parts.all(part => found[part])
      :any(parts) => parts.any(part => found[part])
      else => formula.passes(answers[formula.question() else panic("it's a test")])
    })
  }

  @rules.map(formula => found[formula])
}

// Returns the answers that a question could still turn out to have.
pub fn Model.candidates(self, question: Int, reply: Answer?) -> List<Answer> {
  if reply is some(answer) and answer != :unsure { [answer] } else { @answers[question] }
}

// Returns every way to fill in the missing answers.
pub fn Model.completions(self, replies: [Answer?]) -> List<List<Answer>> {
  var found: List<List<Answer>> = [[]]
  for question, reply in replies {
    found = found.flat_map(start => @candidates(question, reply).map(answer => start + [answer]))
  }

  found
}

// `blockers` has the questions that are reached through unknown formulas alone, in order.
pub data Verdict { truth: Truth, blockers: List<Int> = [] }

// Returns each rule's verdict in three-valued logic.
pub fn Model.verdicts(self, replies: [Answer?]) -> List<Verdict> {
  var found = List<Verdict>()
  for formula in @formulas {
    found.push(match formula {
      :opposite(part) => opposite(found[part])
      :all(parts) => all_of(parts.map(part => found[part]))
      :any(parts) => opposite(all_of(parts.map(part => opposite(found[part]))))
      else => @test_verdict(formula, replies)
    })
  }

  @rules.map(formula => found[formula])
}

fn opposite(verdict: Verdict) -> Verdict {
  match verdict.truth {
    :holds => Verdict { truth: :ruled_out }
    :ruled_out => Verdict { truth: :holds }
    :unknown => verdict
  }
}

fn all_of(parts: [Verdict]) -> Verdict {
  if parts.any(part => part.truth == :ruled_out) { return Verdict { truth: :ruled_out } }
  if parts.all(part => part.truth == :holds) { return Verdict { truth: :holds } }
  Verdict {
    truth: :unknown,
    blockers: Set.of(parts.flat_map(part => part.blockers)).keys().sorted(),
  }
}

fn Model.test_verdict(self, formula: Formula, replies: [Answer?]) -> Verdict {
  question = formula.question() else panic("it's a test")
  passed = @candidates(question, replies[question]).map(answer => formula.passes(answer))
  if not passed.has(true) { return Verdict { truth: :ruled_out } }
  if not passed.has(false) { return Verdict { truth: :holds } }
  Verdict { truth: :unknown, blockers: [question] }
}

pub fn next_question(verdicts: [Verdict], replies: [Answer?]) -> Int? {
  var best: Int? = none, most = 0
  for question, reply in replies {
    blocked = verdicts.count(verdict => verdict.blockers.has(question))
    if reply is none and blocked > most { (best, most) = (some(question), blocked) }
  }

  best
}

// It's announced when there's no next question and no rule has been concluded, unless a missing
// answer still blocks a rule.
pub fn Model.announced_all_clear(self, verdicts: [Verdict], replies: [Answer?]) -> Text? {
  if next_question(verdicts, replies) is not none { return none }
  if verdicts.any(verdict => verdict.truth == :holds) { return none }
  if verdicts.any(verdict => not verdict.blockers.is_empty()) { return none }
  @all_clear?.words
}

// Returns each rule's reach, which only means something if it's open.
pub fn Model.reaches(self, replies: [Answer?]) -> List<Reach> {
  // Each formula's truth if its tests go the way that's wanted, where that's true and where it's
  // false.
  var if_wanted = List<Verdict>(), if_unwanted = List<Verdict>()
  for formula in @formulas {
    hoped = @hoped_verdict(formula, replies, :holds, if_wanted, if_unwanted)
    if_unwanted.push(@hoped_verdict(formula, replies, :ruled_out, if_unwanted, if_wanted))
    if_wanted.push(hoped)
  }

  @rules.map(formula => if if_wanted[formula].truth == :holds {
    Reach.within_reach
  } else {
    :stuck
  })
}

// `same` has the earlier formulas' verdicts under this hope, and `other` under the opposite one.
fn Model.hoped_verdict(
  self,
  formula: Formula,
  replies: [Answer?],
  hope: Truth,
  same: [Verdict],
  other: [Verdict],
) -> Verdict {
  match formula {
    :opposite(part) => opposite(other[part])
    :all(parts) => all_of(parts.map(part => same[part]))
    :any(parts) => opposite(all_of(parts.map(part => opposite(same[part]))))
    else => {
      verdict = @test_verdict(formula, replies)
      is_unasked = verdict.blockers.any(question => replies[question] is none)
      if is_unasked { Verdict { truth: hope } } else { verdict }
    }
  }
}

// Returns each question to check, with the rules that it blocks.
pub fn to_check(verdicts: [Verdict], replies: [Answer?]) -> List<(Int, List<Int>)> {
  numbers = List.filled_by(verdicts.size, rule => rule)
  blocked = List.filled_by(
    replies.size,
    question => numbers.filter(rule => verdicts[rule].blockers.has(question)),
  )

  var found = List<(Int, List<Int>)>()
  for count in reverse 1..=verdicts.size {
    for question, rules in blocked {
      if replies[question] is some(:unsure) and rules.size == count {
        found.push((question, rules))
      }
    }
  }

  found
}

// Returns the replies that are kept from a call under an earlier rulebook, and those that are
// dropped.
pub fn Model.carried_over(
  self,
  earlier: Model,
  replies: [Answer?],
) -> (List<Answer?>, List<Dropped>) {
  var kept = List<Answer?>.filled(@topics.size, none), dropped = List<Dropped>()
  for position, reply in replies {
    answer = reply else continue
    prompt = earlier.prompts[position]
    question = @prompts.find(prompt) else {
      dropped.push(Dropped { prompt, answer, reason: :question_gone })
      continue
    }

    if misfit(@topics[question], answer) is some(reason) {
      dropped.push(Dropped { prompt, answer, reason })
    } else {
      kept[question] = answer
    }
  }

  (kept, dropped)
}

fn misfit(topic: Topic, answer: Answer) -> DropReason? {
  is_allowed = match (topic, answer) {
    (_, :unsure) | (:yes_no, :yes | :no) => true
    (:choice(options), :choice(option)) => options.has(option)
    (:number(low, high), :number(number)) => low <= number <= high
    else => return :other_kind
  }

  if is_allowed { none } else { :no_longer_allowed }
}

// A compiled rulebook, and one caller's way through it.

import ./bytecode { Truth }
import ./compiler { compile }
import ./meaning { code_of }
import ./parking { Linked, State }
import ./questions { Answer, Card, Question }
import ./refusal { Refusal }
import ./rulebook { Rule, Rulebook }

// A compiled rulebook. It never changes, and any number of consultations can share it.
pub type Machine { compiled: Frozen<Compiled> }

type Compiled {
  questions: List<Question>,
  cards: List<Card>,
  rules: List<Rule>,
  conclusions: List<Text>,
  linked: Linked,
  unanswered: State,
}
  claim @rules.size == @linked.program.rule_count()
  claim @unanswered.is_valid(@linked) and @unanswered.answers.size == @cards.size
  claim every question, answer in @unanswered.answers {
    answer is none and not @unanswered.ranking.is_retired[question]
  }

// One call to the helpline.
pub type Consultation { compiled: Frozen<Compiled>, replies: List<Answer?>, state: State }
  claim @state.is_valid(@compiled.linked)
  claim @replies.size == @compiled.cards.size and @state.answers.size == @replies.size
  claim every question, reply in @replies {
    @state.ranking.is_retired[question] == (reply is not none)
      and @state.answers[question] == code_of(@compiled.cards[question], reply)
  }

pub data Report {
  // The rules that hold, in the order in which they were stated.
  conclusions: List<Rule>,
  // Of the questions that have had no reply, the one that blocks the most open rules. A tie goes to
  // the one that was declared first. It's none when nothing is left that's worth asking.
  next: Question?,
}

// Compiles the rulebook as it is now. Later changes to it don't affect the machine.
pub fn Machine.new(book: Rulebook) -> Machine fails Refusal {
  linked = Linked.new(compile(book), book.cards.size)
  unanswered = State.new(linked)
  compiled = Compiled {
    questions: book.questions,
    cards: book.cards,
    rules: book.rules,
    conclusions: book.conclusions.keys(),
    linked,
    unanswered,
  }

  Machine { compiled: Frozen.of(compiled) }
}

// Returns all the questions, each at the position that's its number.
pub fn Machine.questions(self) -> [Question] { @compiled.questions }

// Returns all the rules, each at the position that's its number.
pub fn Machine.rules(self) -> [Rule] { @compiled.rules }

// Returns a question's prompt, and the kind of answer that it takes.
pub fn Machine.card(self, question: Question) -> read Card fails Refusal {
  @compiled.cards[@compiled.question_index(question)]
}

pub fn Machine.conclusion(self, rule: Rule) -> Str fails Refusal {
  @compiled.conclusions[@compiled.rule_index(rule)]
}

// Begins a consultation in which nothing has been answered.
pub fn Machine.start(self) -> Consultation {
  Consultation {
    compiled: @compiled,
    replies: List.filled(@compiled.cards.size, none),
    state: @compiled.unanswered,
  }
}

// Records a reply to any question that has none yet, whether or not it was the one suggested.
pub fn Consultation.reply(edit self, question: Question, answer: Answer) -> ignorable Report
    fails Refusal {
  spec number = question.number

  claim succeeds
    == (@compiled.questions.get(number) == question
      and (old @replies)[number] is none
      and @compiled.cards[number].kind.accepts(answer))
  claim if fails { identical(self, old self) } else { @replies[number] == answer }

  index = @compiled.question_index(question)
  if @replies[index] is not none { fail :already_replied }
  code = @compiled.cards[index].kind.encode(answer)

  @replies[index] = answer
  @state.reply(@compiled.linked, index, code)
  @report()
}

// Takes back a reply, and leaves the consultation exactly as if it had never been given. The other
// replies stay, and this question may be suggested again.
pub fn Consultation.withdraw(edit self, question: Question) -> ignorable Report fails Refusal {
  spec number = question.number

  claim succeeds
    == (@compiled.questions.get(number) == question and (old @replies)[number] is not none)
  claim if fails { identical(self, old self) } else { @replies[number] is none }

  index = @compiled.question_index(question)
  if @replies[index] is none { fail :no_reply }

  @replies[index] = none
  @state.withdraw(@compiled.linked, index)
  @report()
}

pub fn Consultation.report(self) -> Report {
  var conclusions = List<Rule>()
  for rule in @state.concluded_rules(proof_only(@compiled.linked)).iter() {
    conclusions.push(@compiled.rules[rule])
  }

  Report {
    conclusions,
    next: @state.next_question(proof_only(@compiled.linked))
      .map(number => @compiled.questions[number]),
  }
}

// Returns the reply that a question has had, if any.
pub fn Consultation.reply_to(self, question: Question) -> Answer? fails Refusal {
  @replies[@compiled.question_index(question)]
}

pub fn Consultation.truth(self, rule: Rule) -> Truth fails Refusal {
  @state.truth(@compiled.linked, @compiled.rule_index(rule))
}

// Returns the questions whose missing answers block a rule, in the order in which they were
// declared. It's empty exactly when the rule is settled.
pub fn Consultation.blockers(self, rule: Rule) -> List<Question> fails Refusal {
  numbers = @state.blockers(@compiled.linked, @compiled.rule_index(rule))
  numbers.map(number => @compiled.questions[number])
}

fn Compiled.question_index(self, question: Question) -> u32 fails Refusal {
  if @questions.get(question.number) != question { fail :unknown_question }
  u32(question.number)
}

fn Compiled.rule_index(self, rule: Rule) -> Size fails Refusal {
  if @rules.get(rule.number) != rule { fail :unknown_rule }
  rule.number
}

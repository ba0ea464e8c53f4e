// A compiled rulebook, and one caller's way through it.

part all_clear_changes_nothing, follow_up, ring_back

import bitset { BitSet }
import ./bytecode { Truth }
import ./compiler { compile }
import ./meaning { blocks, could_be, node_truth, truth_of }
import ./note {
  Saved, Tilde, are_distinct, is_damaged, is_note_of, is_safe_in_shell, note_is_plain, note_of,
  read_note, unwrapped, write_note,
}
import ./parking { Linked, State, blocked_count, is_blocked, replies_decide_the_state }
import ./promises {
  all_fit, blocks_rule, codes_of, does_no_harm, holds, is_final, is_open, is_right, is_within_reach,
  replied, stays_unconcluded, stuck_stays_unconcluded, open_is_blocked, open_rules_are_blocked,
  right_does_no_harm, rules_blocked_by, truth_is_final,
}
import ./questions { Answer, Card, Question }
import ./refusal { Refusal }
import ./rows { occurrences }
import ./rulebook { Rule, Rulebook }
import ./translation { agrees, translates }

// A compiled rulebook. It never changes, and any number of consultations can share it.
pub type Machine { compiled: Frozen<Compiled> }

type Compiled {
  questions: List<Question>,
  cards: List<Card>,
  prompts: Set<Text>,
  rules: List<Rule>,
  conclusions: List<Text>,
  all_clear: Text?,
  linked: Linked,
  unanswered: State,
  source: Source,
}
  claim @questions == @source.book.questions and identical(@cards, @source.book.cards)
  claim identical(@prompts, @source.book.prompts)
  claim @rules == @source.book.rules and @conclusions == @source.book.conclusions.keys()
  claim @all_clear == @source.book.all_clear_words
  claim @rules.size == @linked.program.rule_count() and translates(@linked.program, @source.book)
  claim @unanswered.is_valid(@linked) and @unanswered.codes.size == @cards.size
  claim every question, code in @unanswered.codes {
    code is none and not @unanswered.ranking.is_retired[question]
  }

// The rulebook that a machine was compiled from. Only claims can read it, and it takes no memory,
// so `==` has nothing to compare.
type Source { book: ProofOnly<Rulebook> }

Source is Equal {
  fn equals(self, _other: Source) -> Bool { true }
}

// One call to the helpline.
pub type Consultation { compiled: Frozen<Compiled>, replies: List<Answer?>, state: State }
  claim @state.is_valid(@compiled.linked) and all_fit(@replies, @compiled.source.book)
  claim @state.codes == codes_of(@compiled.source.book, @replies)
  claim every question, reply in @replies {
    @state.ranking.is_retired[question] == (reply is not none)
  }
  claim every pub method { identical(@compiled, old @compiled) }

pub data Report {
  // The rules that hold, in the order in which they were stated.
  conclusions: List<Rule>,
  // Of the questions that have had no reply, the one that blocks the most open rules. A tie goes to
  // the one that was declared first. It's none when nothing is left that's worth asking.
  next: Question?,
  // The rulebook's all-clear, once every rule is ruled out. It's held back while `:unsure` leaves a
  // rule open, even with no next question, since the missing answer could overturn it.
  all_clear: Text? = none,
}

// Compiles the rulebook as it is now. Later changes to it don't affect the machine.
pub fn Machine.new(book: Rulebook) -> Machine fails Refusal {
  claim if succeeds { identical(result.book(), book) }

  linked = Linked.new(compile(book), book.cards.size)
  unanswered = State.new(linked)
  compiled = Compiled {
    questions: book.questions,
    cards: book.cards,
    prompts: book.prompts,
    rules: book.rules,
    conclusions: book.conclusions.keys(),
    all_clear: book.all_clear_words,
    linked,
    unanswered,
    source: Source { book: proof_only(book) },
  }

  Machine { compiled: Frozen.of(compiled) }
}

// Returns all the questions, each at the position that's its number.
pub fn Machine.questions(self) -> [Question] { @compiled.questions }

// Returns all the rules, each at the position that's its number.
pub fn Machine.rules(self) -> [Rule] { @compiled.rules }

// Returns a question's prompt, and the kind of answer that it takes.
pub fn Machine.card(self, question: Question) -> read Card fails Refusal {
  claim succeeds == (@book().questions.get(question.number) == question)
  claim if succeeds { result == @book().cards[question.number] }

  @compiled.cards[@compiled.question_index(question)]
}

pub fn Machine.conclusion(self, rule: Rule) -> Str fails Refusal {
  claim succeeds == (@book().rules.get(rule.number) == rule)
  claim if succeeds { result == @book().conclusions.keys()[rule.number] }

  @compiled.conclusions[@compiled.rule_index(rule)]
}

// Begins a consultation in which nothing has been answered.
pub fn Machine.start(self) -> Consultation {
  claim never panics
  claim identical(result.compiled, @compiled) and every reply in result.replies { reply is none }

  Consultation {
    compiled: @compiled,
    replies: List.filled(@compiled.cards.size, none),
    state: @compiled.unanswered,
  }
}

// Records a reply to any question that has none yet, whether or not it was the one suggested. An
// answer can also replace `:unsure`, which is then forgotten.
pub fn Consultation.reply(edit self, question: Question, answer: Answer) -> ignorable Report
    fails Refusal {
  spec number = question.number

  claim never panics
  claim terminates
  claim succeeds
    == (@compiled.questions.get(number) == question
      and ((old @replies)[number] is none
        or ((old @replies)[number] is some(:unsure) and answer is not :unsure))
      and @compiled.cards[number].kind.accepts(answer))
  claim if fails { identical(self, old self) }
  claim if succeeds { @replies == (old @replies).with_item_at(number, answer) }
  claim if succeeds {
    is_right(result, @book(), @replies) and does_no_harm(result, @book(), @replies)
  }

  index = @compiled.question_index(question)
  is_late_answer = @replies[index] is some(:unsure) and answer is not :unsure
  if @replies[index] is not none and not is_late_answer { fail :already_replied }
  code = @compiled.cards[index].kind.encode(answer)

  @replies[index] = answer
  @state.reply(@compiled.linked, index, code)
  @report()
}

// Takes back a reply, and leaves the consultation exactly as if it had never been given. The other
// replies stay, and this question may be suggested again.
pub fn Consultation.withdraw(edit self, question: Question) -> ignorable Report fails Refusal {
  spec number = question.number

  claim never panics
  claim terminates
  claim succeeds
    == (@compiled.questions.get(number) == question and (old @replies)[number] is not none)
  claim if fails { identical(self, old self) }
  claim if succeeds { @replies == (old @replies).with_item_at(number, none) }
  claim if succeeds {
    is_right(result, @book(), @replies) and does_no_harm(result, @book(), @replies)
  }

  // The state is that of any consultation with these replies, such as one that never had this one.
  claim every other: Consultation {
    if identical(other.compiled, @compiled) and other.replies == @replies {
      @state.is_same_as(other.state)
    }
  } by {
    replies_decide_the_state(@state, other.state, @compiled.linked)
  }

  index = @compiled.question_index(question)
  if @replies[index] is none { fail :no_reply }

  @replies[index] = none
  @state.withdraw(@compiled.linked, index)
  @report()
}

pub fn Consultation.report(self) -> Report {
  claim never panics
  claim terminates
  claim is_right(result, @book(), @replies) and does_no_harm(result, @book(), @replies)

  linked = @compiled.linked
  concluded = @state.concluded_rules(proof_only(linked))
  prove every rule in 0..@compiled.rules.size {
    concluded.has(rule) == holds(@book(), rule, @state.codes)
  } by {
    rule_agrees(@compiled, rule, @state)
  }

  prove every question in 0..@replies.size {
    blocked_count(linked.program, question, @state.codes)
      == rules_blocked_by(question, @book(), @state.codes)
  } by {
    counts_agree(@compiled, question, @state)
  }

  conclusions = select(@compiled.rules, concluded)
  next = @state.next_question(proof_only(linked)).map(number => @compiled.questions[number])
  proof open_rules_are_blocked(@book(), @state.codes)
  is_all_clear = conclusions.is_empty() and not @state.has_open_rule(proof_only(linked))
  report = Report {
    conclusions,
    next,
    all_clear: if is_all_clear { @compiled.all_clear } else { none },
  }

  proof right_does_no_harm(report, @book(), @replies)
  report
}

// Returns the rules that have these numbers.
fn select(rules: [Rule], numbers: BitSet) -> List<Rule> {
  proved require every number, rule in rules { rule.number == number }

  claim result == rules.filter(rule => numbers.has(rule.number))

  var selected = List<Rule>()
  spec var from = 0
  for number in numbers.iter() {
    invariant 0 <= from <= rules.size
      and selected == rules[..from].filter(rule => numbers.has(rule.number))
    invariant every other: Int { _rest.has(other) == (other >= from and numbers.has(other)) }

    selected.push(rules[number])
    prove rules[..number + 1] == rules[..from] + rules[from..number] + [rules[number]]
    spec from = number + 1
  }

  prove rules == rules[..from] + rules[from..]
  selected
}

// Returns the reply that a question has had, if any.
pub fn Consultation.reply_to(self, question: Question) -> Answer? fails Refusal {
  claim never panics
  claim succeeds == (@book().questions.get(question.number) == question)
  claim if succeeds { result == @replies[question.number] }

  @replies[@compiled.question_index(question)]
}

pub fn Consultation.truth(self, rule: Rule) -> Truth fails Refusal {
  claim never panics
  claim succeeds == (@book().rules.get(rule.number) == rule)
  claim if succeeds {
    result == truth_of(@book(), @book().conditions[rule.number], codes_of(@book(), @replies))
  }

  claim if succeeds { is_final(result, @book(), rule.number, @replies) }

  index = @compiled.rule_index(rule)
  proof rule_agrees(@compiled, index, @state)
  proof truth_is_final(@book(), index, @replies)
  @state.truth(@compiled.linked, index)
}

// Returns the questions whose missing answers block a rule, in the order in which they were
// declared. It's empty exactly when the rule is settled.
pub fn Consultation.blockers(self, rule: Rule) -> List<Question> fails Refusal {
  spec codes = codes_of(@book(), @replies)

  claim never panics
  claim succeeds == (@book().rules.get(rule.number) == rule)
  claim if succeeds {
    every blocker in result {
      @book().questions.get(blocker.number) == blocker
        and blocks_rule(blocker.number, @book(), rule.number, codes)
    }
  }

  claim if succeeds {
    every number, question in @book().questions {
      if blocks_rule(number, @book(), rule.number, codes) { result.has(question) }
    }
  }

  claim if succeeds {
    every later in 1..result.size { result[later - 1].number < result[later].number }
  }

  claim if succeeds {
    result.is_empty() == (truth_of(@book(), @book().conditions[rule.number], codes) != :unknown)
  }

  index = @compiled.rule_index(rule)
  proof rule_agrees(@compiled, index, @state)
  proof open_is_blocked(@book(), @book().conditions[index].node, @state.codes)
  numbers = @state.blockers(@compiled.linked, index)
  prove every number in 0..@replies.size {
    (any listed in numbers { listed == number }) == blocks_rule(number, @book(), index, codes)
  }

  prove if numbers.size > 0 { blocks_rule(numbers[0], @book(), index, codes) }
  numbers.map(number => @compiled.questions[number])
}

fn Compiled.question_index(self, question: Question) -> u32 fails Refusal {
  if @questions.get(question.number) != question { fail :unknown_question }
  u32(question.number)
}

fn Compiled.rule_index(self, rule: Rule) -> Size fails Refusal {
  if @rules.get(rule.number) != rule { fail :unknown_rule }
  rule.number
}

// The claims above are written in terms of these definitions, which are never compiled.

spec fn Machine.book(self) -> Rulebook { @compiled.source.book }

spec fn Consultation.book(self) -> Rulebook { @compiled.source.book }

proof fn rule_agrees(compiled: Compiled, rule: Int, state: State) {
  require 0 <= rule < compiled.rules.size

  spec codes = state.codes
  spec program = compiled.linked.program
  spec book = compiled.source.book

  claim agrees(program, program.end_of(rule), book, book.conditions[rule], codes)

  // The prover only looks inside this after a long search.
  unfold translates(program, book)
}

proof fn counts_agree(compiled: Compiled, question: Size, state: State) {
  spec codes = state.codes
  spec program = compiled.linked.program
  spec book = compiled.source.book

  claim blocked_count(program, question, codes) == rules_blocked_by(question, book, codes)

  // Both count the same rules.
  prove every rule in 0..compiled.rules.size {
    is_blocked(program, rule, question, codes) == blocks_rule(question, book, rule, codes)
  } by {
    // A rule's bytecode is blocked by just what blocks its condition.
    rule_agrees(compiled, rule, state)
  }
}

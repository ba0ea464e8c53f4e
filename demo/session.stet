// A call as the volunteer takes it: what to ask next, and what a reply, `undo` and `change` do.

import helpline { Answer, Consultation, Machine, Question }

pub type Session {
  pub readonly call: Consultation,
  // The replies that the call began with. They're listed by these numbers, which `change` takes.
  pub readonly kept: List<KeptReply>,
  // What there was to check when the call began, in the order in which it's asked.
  checks: List<Check>,
  // What `undo` can take back, with the latest last.
  history: List<Turn> = [],
}

pub data KeptReply { line: Int, question: Question, answer: Answer }

data Check { question: Question, is_done: Bool = false }

// A caller who's still unsure of a check gives no new reply, so there's none to withdraw.
type Turn = replied(Question) | still_unsure(Question)

pub type Next = check(Question) | suggested(Question) | nothing

pub type Mistake = nothing_to_undo | no_such_line

pub Mistake is Shown {
  fn text(self) -> Text {
    match self {
      :nothing_to_undo => "there's nothing to undo"
      :no_such_line => "no kept reply has that number"
    }
  }
}

pub fn Session.new(machine: Machine, take call: Consultation) -> Session {
  var kept = List<KeptReply>()
  for question in machine.questions() {
    answer = call.reply_to(question) else continue
    kept.push(KeptReply { line: kept.size + 1, question, answer })
  }

  checks = call.follow_up().to_check.map(check => Check { question: check.question })
  Session { call, kept, checks }
}

// The things to check come first, and then what the machine suggests.
pub fn Session.next(self) -> Next {
  due = @checks.first_where(check => not check.is_done and @blocks_a_rule(check.question))
  if due is some(check) { return :check(check.question) }
  if @call.report().next is some(question) { :suggested(question) } else { :nothing }
}

pub fn Next.question(self) -> Question? {
  match self {
    :check(question) | :suggested(question) => question
    :nothing => none
  }
}

pub fn Session.reply(edit self, question: Question, answer: Answer) {
  if answer is :unsure and @call.reply_to(question) is some(:unsure) {
    @history.push(:still_unsure(question))
  } else {
    @call.reply(question, answer)
    @history.push(:replied(question))
  }

  @set_checked(question, true)
}

pub fn Session.undo(edit self) {
  turn = @history.pop() else fail Mistake.nothing_to_undo
  if turn is :replied(question) { @call.withdraw(question) }
  @set_checked(turn.question(), false)
}

// Withdraws the present reply to the question on a kept reply's line.
pub fn Session.change(edit self, line: Int?) {
  question = @kept.first_where(reply => reply.line == line)?.question else fail Mistake.no_such_line
  @call.withdraw(question)

  // With no reply, it's neither something to undo nor something to check.
  @history.retain(turn => turn.question() != question)
  @checks.retain(check => check.question != question)
}

fn Session.blocks_a_rule(self, question: Question) -> Bool {
  @call.follow_up().still_possible.any(open => @call.blockers(open.rule).has(question))
}

// Does nothing if the question isn't one of the checks.
fn Session.set_checked(edit self, question: Question, is_done: Bool) {
  if edit @checks.first_where(check => check.question == question) is some(check) {
    check.is_done = is_done
  }
}

fn Turn.question(self) -> Question {
  match self {
    :replied(question) | :still_unsure(question) => question
  }
}

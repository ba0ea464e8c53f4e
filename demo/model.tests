// Random calls for the demo's tests to type, and a plain model of a ring-back. It uses none of the
// demo's code.

import helpline { Answer, Kind, Machine, Question }
import random

fn random_answer(edit rng: random.Rng, kind: Kind) -> Answer {
  match kind {
    :yes_no => if rng.below(2) == 0 { :yes } else { :no }
    :choice(options) => :choice(options[rng.below(options.size)])
    :number(range) => :number(range.low + rng.below(range.high - range.low + 1))
  }
}

// Answers each question that the machine suggests, until none is left.
pub fn random_call(edit rng: random.Rng, machine: Machine) -> List<(Question, Answer)> {
  var call = machine.start(), replies = List<(Question, Answer)>()
  while call.report().next is some(question) {
    answer = random_answer(edit rng, machine.card(question).kind)
    call.reply(question, answer)
    replies.push((question, answer))
  }

  replies
}

// Returns the word that the demo shows for an answer.
pub fn word_for(answer: Answer) -> Text {
  match answer {
    :yes => "yes"
    :no => "no"
    :unsure => "unsure"
    :choice(option) => option
    :number(number) => "{number}"
  }
}

// Returns the line to type for an answer.
pub fn line_for(answer: Answer) -> Text {
  if answer is :unsure { "?\n" } else { "{word_for(answer)}\n" }
}

pub fn lines_for(replies: [(Question, Answer)]) -> Text {
  replies.map(((_, answer)) => line_for(answer)).join("")
}

// What the volunteer has been shown and has typed.
pub data Model {
  replies: List<Answer?>,
  listed: List<Question>,
  // What `undo` can go back to, with the reply that it leaves there.
  history: List<(Question, Answer?)> = [],
}

pub fn Model.random(edit rng: random.Rng, machine: Machine) -> Model {
  replies = machine.questions().map(question => match rng.below(5) {
    0 => none
    1 => some(Answer.unsure)
    else => some(random_answer(edit rng, machine.card(question).kind))
  })

  Model { replies, listed: machine.questions().filter(each => replies[each.number] is not none) }
}

pub fn Model.note(self, machine: Machine) -> Text {
  var call = machine.start()
  for number, reply in @replies {
    if reply is some(answer) { call.reply(machine.questions()[number], answer) }
  }

  call.note()
}

// Takes a random step at the prompt for `asked`, and returns the line to type for it.
pub fn Model.step(edit self, edit rng: random.Rng, machine: Machine, asked: Question?) -> Text {
  match rng.below(7) {
    0 => {
      if @history.pop() is some((question, left)) { @replies[question.number] = left }
      "undo\n"
    }
    1 | 2 => {
      number = rng.below(@listed.size + 2)
      if @listed.get(number - 1) is some(question) {
        @replies[question.number] = none
        @history.retain(((earlier, _)) => earlier != question)
      }

      "change {number}\n"
    }
    else => {
      question = asked else return "maybe\n"
      kind = machine.card(question).kind
      answer = if rng.below(4) == 0 { Answer.unsure } else { random_answer(edit rng, kind) }
      is_repeated = @replies[question.number] == answer
      @history.push((question, if is_repeated { some(answer) } else { none }))
      @replies[question.number] = answer
      line_for(answer)
    }
  }
}

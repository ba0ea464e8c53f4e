// Runs random rulebooks and replies through both the package and the plain model.

import helpline { Answer, Consultation, Question, Rule }
import random
import ./model { Model, completions, possible_answers, question_count }

fn no_replies() -> List<Answer?> { List.filled(question_count, none) }

fn random_answer(edit rng: random.Rng, question: Int) -> Answer {
  answers = possible_answers(question)
  if rng.below(6) == 0 { :unsure } else { answers[rng.below(answers.size)] }
}

fn shuffled_questions(edit rng: random.Rng) -> List<Int> {
  var questions = List.filled_by(question_count, question => question)
  rng.shuffle(edit questions)
  questions
}

fn expect_agreement(call: Consultation, model: Model, replies: [Answer?]) {
  var conclusions = List<Rule>()
  for rule, formula in model.rules {
    truth = model.truth(formula, replies)
    expect call.truth(Rule(rule)) == truth
    if truth == :holds { conclusions.push(Rule(rule)) }

    var blockers = List<Question>()
    for question in 0..question_count {
      if model.blocks(question, formula, replies) { blockers.push(Question(question)) }
    }

    expect call.blockers(Rule(rule)) == blockers
  }

  expect call.report().conclusions == conclusions
  expect call.report().next == model.next_question(replies)
}

test "the machine agrees with the model after every reply" (seed: u32) {
  var rng = random.new(seed)
  for _ in 0..10 {
    model = Model.random(edit rng)
    var call = model.machine().start(), replies = no_replies()
    expect_agreement(call, model, replies)
    for question in shuffled_questions(edit rng) {
      answer = random_answer(edit rng, question)
      replies[question] = answer
      expect call.reply(Question(question), answer) == call.report()
      expect_agreement(call, model, replies)
    }
  }
}

// This one uses no three-valued logic, in case the model and the machine share a mistake in it.
test "no missing answer could overturn a settled rule" (seed: u32) {
  var rng = random.new(seed)
  model = Model.random(edit rng)
  var call = model.machine().start(), replies = no_replies()
  for question in shuffled_questions(edit rng) {
    answer = random_answer(edit rng, question)
    replies[question] = answer
    report = call.reply(Question(question), answer)
    for answers in completions(replies) {
      expect report.conclusions.all(rule => model.is_true(model.rules[Int(rule)], answers))
      for rule, formula in model.rules {
        if model.is_true(formula, answers) { expect call.truth(Rule(rule)) != :ruled_out }
      }
    }
  }
}

test "no question is asked twice or in vain, and none is needed after the last" (seed: u32) {
  var rng = random.new(seed)
  for _ in 0..10 {
    model = Model.random(edit rng)
    var call = model.machine().start(), replies = no_replies()
    while call.report().next is some(question) {
      expect replies[Int(question)] is none
      expect model.rules.any(formula => model.blocks(Int(question), formula, replies))
      answer = random_answer(edit rng, Int(question))
      replies[Int(question)] = answer
      call.reply(question, answer)
    }

    last = call.report()
    for question, reply in replies {
      if reply is not none { continue }
      expect call.reply(Question(question), random_answer(edit rng, question)) == last
    }
  }
}

// `==` compares all of a consultation, including what's parked and the ranking of its questions.
test "a withdrawal leaves the state that the other replies would have made" (seed: u32) {
  var rng = random.new(seed)
  for _ in 0..4 {
    model = Model.random(edit rng)
    machine = model.machine()
    var call = machine.start(), replies = no_replies(), history = List<(Int, Answer)>()
    for _ in 0..20 {
      question = rng.below(question_count)
      if replies[question] is none {
        answer = random_answer(edit rng, question)
        replies[question] = answer
        history.push((question, answer))
        call.reply(Question(question), answer)
      } else {
        replies[question] = none
        history.retain(((asked, _)) => asked != question)
        expect call.withdraw(Question(question)) == call.report()
      }

      var replayed = machine.start()
      for (asked, answer) in history { replayed.reply(Question(asked), answer) }
      expect call == replayed
      expect_agreement(call, model, replies)
    }
  }
}

// Runs random rulebooks and replies through both the package and the plain model.

import helpline { Answer, Check, Consultation, OpenRule, Report, Rule, Truth }
import random
import ./model { Built, Model, Scale, next_question, to_check }

// The rulebooks that a test draws from one seed. Most are tiny, since those are the quickest.
const scales: List<Scale> = List.filled(10, Scale.tiny) + [:medium, :medium, :large]

fn no_replies(model: Model) -> List<Answer?> { List.filled(model.answers.size, none) }

fn random_answer(edit rng: random.Rng, model: Model, question: Int) -> Answer {
  answers = model.answers[question]
  if rng.below(6) == 0 { :unsure } else { answers[rng.below(answers.size)] }
}

// About a third of the questions have no reply, and a third have `unsure`.
fn random_replies(edit rng: random.Rng, model: Model) -> List<Answer?> {
  model.answers.map(answers => {
    match rng.below(3) {
      0 => none
      1 => some(Answer.unsure)
      else => some(answers[rng.below(answers.size)])
    }
  })
}

fn shuffled_questions(edit rng: random.Rng, model: Model) -> List<Int> {
  var questions = List.filled_by(model.answers.size, question => question)
  rng.shuffle(edit questions)
  questions
}

fn expect_agreement(call: Consultation, model: Model, built: Built, replies: [Answer?]) {
  verdicts = model.verdicts(replies)
  reaches = model.reaches(replies)
  var conclusions = List<Rule>(), open = List<OpenRule>()
  for number, rule in built.rules {
    verdict = verdicts[number]
    expect call.truth(rule) == verdict.truth
    expect call.blockers(rule) == verdict.blockers.map(question => built.questions[question])
    if verdict.truth == :holds { conclusions.push(rule) }
    if verdict.truth == :unknown { open.push(OpenRule { rule, reach: reaches[number] }) }
  }

  expect built.questions.map(question => call.reply_to(question)) == replies
  expect call.report().conclusions == conclusions
  expect call.report().next == next_question(verdicts, replies).map(next => built.questions[next])
  expect call.report().all_clear == model.announced_all_clear(verdicts, replies)

  follow_up = call.follow_up()
  expect follow_up.still_possible == open
  expect follow_up.to_check == to_check(verdicts, replies).map(((question, rules)) => {
    Check { question: built.questions[question], rules: rules.map(rule => built.rules[rule]) }
  })
}

test "the machine agrees with the model after every reply" (seed: u32) {
  var rng = random.new(seed)
  for scale in scales {
    model = Model.random(edit rng, scale)
    built = model.build()
    var call = built.machine.start(), replies = no_replies(model)
    expect_agreement(call, model, built, replies)
    for question in shuffled_questions(edit rng, model) {
      answer = random_answer(edit rng, model, question)
      replies[question] = answer
      expect call.reply(built.questions[question], answer) == call.report()
      expect_agreement(call, model, built, replies)
    }
  }
}

// Returns every way to fill in a tiny rulebook's missing answers, and a few for a larger one's.
fn completions_to_try(
  edit rng: random.Rng,
  model: Model,
  scale: Scale,
  replies: [Answer?],
) -> List<List<Answer>> {
  if scale == :tiny { return model.completions(replies) }

  List.filled_by(4, _ => List.filled_by(replies.size, question => {
    candidates = model.candidates(question, replies[question])
    candidates[rng.below(candidates.size)]
  }))
}

// This one uses no three-valued logic, in case the model and the machine share a mistake in it.
test "no missing answer could overturn a settled rule" (seed: u32) {
  var rng = random.new(seed)
  for scale in Scale.all {
    model = Model.random(edit rng, scale)
    built = model.build()
    var call = built.machine.start(), replies = no_replies(model)
    for question in shuffled_questions(edit rng, model) {
      answer = random_answer(edit rng, model, question)
      replies[question] = answer
      announced = Set.of(call.reply(built.questions[question], answer).conclusions)
      for answers in completions_to_try(edit rng, model, scale, replies) {
        for number, is_true in model.outcomes(answers) {
          rule = built.rules[number]
          expect if is_true { call.truth(rule) != :ruled_out } else { not announced.has(rule) }
        }
      }
    }
  }
}

// This one uses no three-valued logic either.
test "the all-clear stands alone, and no missing answer could overturn it" (seed: u32) {
  var rng = random.new(seed)
  for scale in scales {
    model = Model.random(edit rng, scale)
    replies = random_replies(edit rng, model)
    report = model.build().call_with(replies).report()
    if report.all_clear is none { continue }

    expect report.conclusions.is_empty() and report.next is none
    for answers in completions_to_try(edit rng, model, scale, replies) {
      expect not model.outcomes(answers).has(true)
    }
  }
}

test "an all-clear changes nothing else in a call" (seed: u32) {
  var rng = random.new(seed)
  for scale in scales {
    model = Model.random(edit rng, scale)
    built = model.build()
    var call = built.machine.start(), plain = model.without_all_clear().build().machine.start()
    for number in shuffled_questions(edit rng, model) {
      (question, answer) = (built.questions[number], random_answer(edit rng, model, number))
      report = call.reply(question, answer)
      expect plain.reply(question, answer) == Report { ..report, all_clear: none }
      expect plain.follow_up() == call.follow_up() and plain.note() == call.note()
    }
  }
}

test "no question is asked twice or in vain, and none is needed after the last" (seed: u32) {
  var rng = random.new(seed)
  for scale in scales {
    model = Model.random(edit rng, scale)
    built = model.build()
    var call = built.machine.start(), replies = no_replies(model)
    while call.report().next is some(next) {
      question = built.questions.find(next) else panic("it's one of the rulebook's questions")
      expect replies[question] is none
      expect model.verdicts(replies).any(verdict => verdict.blockers.has(question))
      answer = random_answer(edit rng, model, question)
      replies[question] = answer
      call.reply(next, answer)
    }

    last = call.report()
    for question, reply in replies {
      if reply is not none { continue }
      expect call.reply(built.questions[question], random_answer(edit rng, model, question)) == last
    }
  }
}

// `==` compares all of a consultation, including what's parked and the ranking of its questions.
test "a withdrawal leaves the state that the other replies would have made" (seed: u32) {
  var rng = random.new(seed)
  for scale in scales.last_items(7) {
    model = Model.random(edit rng, scale)
    built = model.build()
    var call = built.machine.start(), replies = no_replies(model), history = List<(Int, Answer)>()
    for _ in 0..20 + replies.size {
      question = rng.below(replies.size)
      if replies[question] is none {
        answer = random_answer(edit rng, model, question)
        replies[question] = answer
        history.push((question, answer))
        call.reply(built.questions[question], answer)
      } else {
        replies[question] = none
        history.retain(((asked, _)) => asked != question)
        expect call.withdraw(built.questions[question]) == call.report()
      }

      var replayed = built.machine.start()
      for (asked, answer) in history { replayed.reply(built.questions[asked], answer) }
      expect call == replayed
      expect_agreement(call, model, built, replies)
    }
  }
}

test "a late answer leaves the state that it would have made as the first reply" (seed: u32) {
  var rng = random.new(seed)
  for scale in scales.last_items(7) {
    model = Model.random(edit rng, scale)
    built = model.build()
    var replies = random_replies(edit rng, model)
    var call = built.call_with(replies)
    for question in shuffled_questions(edit rng, model) {
      if replies[question] is not some(:unsure) { continue }
      answer = model.answers[question][rng.below(model.answers[question].size)]
      replies[question] = answer
      expect call.reply(built.questions[question], answer) == call.report()
      expect call == built.call_with(replies)
      expect_agreement(call, model, built, replies)
    }
  }
}

// This one doesn't use the model's idea of reach, in case the machine shares a mistake in it.
test "no answers to the questions with no reply conclude a stuck rule" (seed: u32) {
  var rng = random.new(seed)
  for scale in scales {
    model = Model.random(edit rng, scale)
    built = model.build()
    replies = random_replies(edit rng, model)
    call = built.call_with(replies)
    stuck = call.follow_up().still_possible.filter(open => open.reach == :stuck)
    for answers in completions_to_try(edit rng, model, scale, replies) {
      var later = copy call
      for question, reply in replies {
        if reply is none { later.reply(built.questions[question], answers[question]) }
      }

      expect stuck.all(open => later.truth(open.rule) != :holds)
    }
  }
}

test "a call that's taken up is the one that its kept replies would give" (seed: u32) {
  var rng = random.new(seed)
  for scale in scales.last_items(7) {
    earlier = Model.random(edit rng, scale)
    replies = random_replies(edit rng, earlier)
    note = earlier.build().call_with(replies).note()
    for model in [earlier, Model.random(edit rng, scale)] {
      built = model.build()
      (kept, dropped) = model.carried_over(earlier, replies)
      taken = built.machine.take_up(note)
      expect taken.call == built.call_with(kept) and taken.dropped == dropped
      expect_agreement(taken.call, model, built, kept)
    }
  }
}

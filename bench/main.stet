// Times the machine on random rulebooks, from a helpline's size to one far larger.

import helpline { Answer, Condition, Kind, Machine, Question, Refusal, Rulebook }
import random

fn random_test(edit book: Rulebook, edit rng: random.Rng, questions: [Question]) -> Condition {
  question = questions[rng.below(questions.size)]
  condition = match question.number % 3 {
    0 => book.is_yes(question)
    1 => book.is_one_of(question, [["a", "b", "c"][rng.below(3)]])
    else => book.is_between(question, rng.below(50), 50 + rng.below(49))
  }

  if rng.below(4) == 0 { condition.negated() } else { condition }
}

// Each rule needs one test from each of four pairs.
fn random_rulebook(edit rng: random.Rng, question_count: Int, rule_count: Int) -> Rulebook {
  var book = Rulebook.new()
  questions = List.filled_by(question_count, number => {
    match number % 3 {
      0 => book.yes_no("{number}")
      1 => book.choice("{number}", ["a", "b", "c"])
      else => book.number("{number}", 0, 99)
    }
  })

  for number in 0..rule_count {
    pairs = List.filled_by(4, _ => {
      book.any(List.filled_by(2, _ => random_test(edit book, edit rng, questions)))
    })

    book.rule("{number}", book.all(pairs))
  }

  book.all_clear("All well")
  book
}

fn random_answer(edit rng: random.Rng, kind: Kind) -> Answer {
  match kind {
    :yes_no => if rng.below(2) == 0 { :yes } else { :no }
    :choice(options) => :choice(options[rng.below(options.size)])
    :number(range) => :number(range.low + rng.below(range.high - range.low + 1))
  }
}

fn measure(question_count: Int, rule_count: Int, call_count: Int) {
  var rng = random.new(1)
  book = random_rulebook(edit rng, question_count, rule_count)
  compile_start = Clock.monotonic()
  machine = Machine.new(book)
  compiling = Clock.monotonic() - compile_start

  var replying = 0s, withdrawing = 0s, replies = 0, asked = List<Question>()
  for _ in 0..call_count {
    asked.clear()
    start = Clock.monotonic()
    var call = machine.start(), next = call.report().next
    while next is some(question) {
      next = call.reply(question, random_answer(edit rng, machine.card(question).kind)).next
      asked.push(question)
    }

    middle = Clock.monotonic()
    for question in asked { call.withdraw(question) }
    replying += middle - start
    withdrawing += Clock.monotonic() - middle
    replies += asked.size
  }

  Console.print("{question_count} questions, {rule_count} rules: compiled in {compiling}")
  Console.print("  a whole call {micros_each(replying, call_count)}")
  Console.print("  a reply      {micros_each(replying, replies)}")
  Console.print("  a withdrawal {micros_each(withdrawing, replies)}")
  measure_ring_back(edit rng, machine, call_count)
}

// Each call has a reply to every question. Gives the slowest, from no unsure replies to nothing
// else.
fn measure_ring_back(edit rng: random.Rng, machine: Machine, call_count: Int) {
  var following = 0s, writing = 0s, taking = 0s
  for unsure_quarters in 0..=4 {
    var call = machine.start()
    for question in machine.questions() {
      answer = random_answer(edit rng, machine.card(question).kind)
      call.reply(question, if rng.below(4) < unsure_quarters { :unsure } else { answer })
    }

    note = call.note()
    following = max(following, time_of(call_count, () => _ = call.follow_up()))
    writing = max(writing, time_of(call_count, () => _ = call.note()))
    taking = max(taking, time_of(call_count, () => _ = machine.take_up(note)))
  }

  Console.print("  a follow-up  {micros_each(following, call_count)}")
  Console.print("  a note       {micros_each(writing, call_count)}")
  Console.print("  taking it up {micros_each(taking, call_count)}")
}

fn time_of(count: Int, work: fn() fails Refusal) -> Duration {
  start = Clock.monotonic()
  for _ in 0..count { work() }
  Clock.monotonic() - start
}

fn micros_each(total: Duration, count: Int) -> Text {
  "{(F64(total.micros()) / F64(count)).to_fixed(2)} us"
}

fn main() {
  measure(50, 100, 10_000)
  measure(1000, 10_000, 20)
  measure(10_000, 200_000, 1)
}

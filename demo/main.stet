// Takes one helpline call at the terminal.

import helpline { Answer, Card, Consultation, Kind, Machine, Question, Rule }
import io
import system
import ./garden

fn hint(kind: Kind) -> Text {
  match kind {
    :yes_no => "yes, no"
    :choice(options) => options.join(", ")
    :number(range) => "{range.low} to {range.high}"
  }
}

// The machine checks that the answer fits its question.
fn parse_answer(word: Str, card: Card) -> Answer {
  if word == "?" { return :unsure }
  if card.kind is :choice(_) { return :choice(word) }
  if word.to_int() is some(number) { return :number(number) }

  match word {
    "y" | "yes" => :yes
    "n" | "no" => :no
    else => :choice(word)
  }
}

fn print_changes(machine: Machine, before: [Rule], after: [Rule]) {
  for rule in before {
    if not after.has(rule) { Console.print("  Taken back: {machine.conclusion(rule)}") }
  }

  for rule in after {
    if not before.has(rule) { Console.print("  Found: {machine.conclusion(rule)}") }
  }
}

fn print_summary(machine: Machine, call: Consultation, reply_count: Int) {
  conclusions = call.report().conclusions
  Console.print("After {reply_count.with_noun("reply", "replies")}:")
  if conclusions.is_empty() { Console.print("  Nothing was found.") }
  for rule in conclusions { Console.print("  {machine.conclusion(rule)}") }
}

fn print_follow_up(machine: Machine, call: Consultation) {
  follow_up = call.follow_up()
  if follow_up.still_possible.is_empty() { return }

  Console.print("Still possible:")
  for open in follow_up.still_possible {
    reach = if open.reach == :stuck { "stuck" } else { "within reach" }
    Console.print("  {machine.conclusion(open.rule)} ({reach})")
  }

  Console.print("To check:")
  if follow_up.to_check.is_empty() { Console.print("  Nothing.") }
  for check in follow_up.to_check {
    Console.print("  {machine.card(check.question).prompt}")
    for rule in check.rules { Console.print("    {machine.conclusion(rule)}") }
  }

  Console.print("Note for the log:")
  Console.print(call.note())
}

fn is_all_stuck(call: Consultation) -> Bool {
  call.follow_up().still_possible.all(open => open.reach == :stuck)
}

fn main() {
  machine = Machine.new(garden.rulebook())
  var call = machine.start(), report = call.report(), replied = List<Question>()
  var has_warned = false
  Console.print(
    "Type ? if the caller isn't sure, undo to take back the last reply, or stop to end."
  )
  while report.next is some(question) {
    if not has_warned and is_all_stuck(call) {
      Console.print("  Going on can only rule things out.")
      has_warned = true
    }

    card = machine.card(question)
    Console.print("{card.prompt} ({hint(card.kind)})")
    line = io.read_stdin_line(system.no_limit) else break
    word = line.utf8_lossy().trim().lower_ascii()
    if word == "stop" { break }

    before = copy report.conclusions
    if word == "undo" {
      last = replied.pop() else continue
      report = call.withdraw(last)
    } else {
      report = call.reply(question, parse_answer(word, card)) catch refusal {
        Console.print("  Sorry, {refusal}.")
        continue
      }

      replied.push(question)
    }

    print_changes(machine, before, report.conclusions)
  }

  print_summary(machine, call, replied.size)
  print_follow_up(machine, call)
}

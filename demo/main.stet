// Takes one helpline call at the terminal.

import helpline { Answer, Card, Consultation, Kind, Machine, Question, Rule }
import io
import system
import ./garden

fn hint(kind: Kind) -> Text {
  match kind {
    :yes_no => "yes, no"
    :choice(options) => options.join(", ")
    :number(range) => "{range.low} to {range.high}"
  }
}

// The machine checks that the answer fits its question.
fn parse_answer(word: Str, card: Card) -> Answer {
  if word == "?" { return :unsure }
  if card.kind is :choice(_) { return :choice(word) }
  if word.to_int() is some(number) { return :number(number) }

  match word {
    "y" | "yes" => :yes
    "n" | "no" => :no
    else => :choice(word)
  }
}

fn print_changes(machine: Machine, before: [Rule], after: [Rule]) {
  for rule in before {
    if not after.has(rule) { Console.print("  Taken back: {machine.conclusion(rule)}") }
  }

  for rule in after {
    if not before.has(rule) { Console.print("  Found: {machine.conclusion(rule)}") }
  }
}

fn print_summary(machine: Machine, call: Consultation, reply_count: Int) {
  conclusions = call.report().conclusions
  Console.print("After {reply_count.with_noun("reply", "replies")}:")
  if conclusions.is_empty() { Console.print("  Nothing was found.") }
  for rule in conclusions { Console.print("  {machine.conclusion(rule)}") }
}

fn main() {
  machine = Machine.new(garden.rulebook())
  var call = machine.start(), report = call.report(), replied = List<Question>()
  Console.print("Type ? if the caller isn't sure, or undo to take back the last reply.")
  while report.next is some(question) {
    card = machine.card(question)
    Console.print("{card.prompt} ({hint(card.kind)})")
    line = io.read_stdin_line(system.no_limit) else break
    word = line.utf8_lossy().trim().lower_ascii()

    before = copy report.conclusions
    if word == "undo" {
      last = replied.pop() else continue
      report = call.withdraw(last)
    } else {
      report = call.reply(question, parse_answer(word, card)) catch refusal {
        Console.print("  Sorry, {refusal}.")
        continue
      }

      replied.push(question)
    }

    print_changes(machine, before, report.conclusions)
  }

  print_summary(machine, call, replied.size)
}

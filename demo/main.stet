// Takes one helpline call at the terminal. Given a note as its argument, it takes that call up.

import helpline { Answer, Card, Consultation, Kind, Machine, Question, Report }
import io
import system
import ./garden

fn hint(kind: Kind) -> Text {
  match kind {
    :yes_no => "yes, no"
    :choice(options) => options.join(", ")
    :number(range) => "{range.low} to {range.high}"
  }
}

fn prompt(machine: Machine, next: Question?) -> Text {
  question = next
    else return "Nothing is left to ask. Type undo to go back, or stop or an empty line to end."

  card = machine.card(question)
  "{card.prompt} ({hint(card.kind)})"
}

// The machine checks that the answer fits its question.
fn parse_answer(word: Str, card: Card) -> Answer {
  if word == "?" { return :unsure }
  if card.kind is :choice(_) { return :choice(word) }
  if word.to_int() is some(number) { return :number(number) }

  match word {
    "y" | "yes" => :yes
    "n" | "no" => :no
    else => :choice(word)
  }
}

fn describe(answer: Answer) -> Text {
  match answer {
    :yes => "yes"
    :no => "no"
    :unsure => "unsure"
    :choice(option) => option
    :number(number) => "{number}"
  }
}

// Returns the words of a report's conclusions. No two conclusions have the same words.
fn announced(machine: Machine, report: Report) -> List<Text> {
  if report.all_clear is some(words) { return [words] }
  report.conclusions.map(rule => Text(machine.conclusion(rule)))
}

fn print_changes(before: [Text], after: [Text]) {
  for words in before {
    if not after.has(words) { Console.print("  Taken back: {words}") }
  }

  for words in after {
    if not before.has(words) { Console.print("  Found: {words}") }
  }
}

fn print_conclusions(machine: Machine, call: Consultation, heading: Str) {
  conclusions = announced(machine, call.report())
  Console.print(heading)
  if conclusions.is_empty() { Console.print("  Nothing was found.") }
  for words in conclusions { Console.print("  {words}") }
}

fn print_follow_up(machine: Machine, call: Consultation) {
  follow_up = call.follow_up()
  if follow_up.still_possible.is_empty() { return }

  Console.print("Still possible:")
  for open in follow_up.still_possible {
    reach = if open.reach == :stuck { "stuck" } else { "within reach" }
    Console.print("  {machine.conclusion(open.rule)} ({reach})")
  }

  Console.print("To check:")
  if follow_up.to_check.is_empty() { Console.print("  Nothing.") }
  for check in follow_up.to_check {
    Console.print("  {machine.card(check.question).prompt}")
    for rule in check.rules { Console.print("    {machine.conclusion(rule)}") }
  }

  Console.print("Note for the log:")
  Console.print(call.note())
}

fn is_all_stuck(call: Consultation) -> Bool {
  call.follow_up().still_possible.all(open => open.reach == :stuck)
}

fn blocks_a_rule(question: Question, call: Consultation) -> Bool {
  call.follow_up().still_possible.any(open => call.blockers(open.rule).has(question))
}

data Reply { question: Question, answer: Answer }

// Returns a call's replies, in the rulebook's order.
fn replies_of(machine: Machine, call: Consultation) -> List<Reply> {
  machine.questions()
    .filter_map(question => Reply { question, answer: try call.reply_to(question) })
}

// The kept replies are listed with numbers from 1.
fn question_on_line(typed: Str, kept: [Reply]) -> Question? {
  number = try typed.to_int()
  if 1 <= number <= kept.size { kept[number - 1].question } else { none }
}

// A question that `undo` can go back to. Leaving one unsure records nothing.
data Turn { question: Question, is_recorded: Bool }

// Returns the next line that's typed, or none if the input has ended.
fn read_word() -> Text? {
  line = try io.read_stdin_line(system.no_limit)
  line.utf8_lossy().trim().lower_ascii()
}

// Goes through what the call has to check, and then asks what the machine suggests. With nothing
// left to ask it waits, so that the last reply can still be corrected.
fn ask_questions(machine: Machine, edit call: Consultation) {
  // Only the volunteer, or the end of the input, ends a call.
  claim if succeeds {
    last read_word() returned typed and typed is none | some("stop" | "")
  }

  kept = replies_of(machine, call)
  var checks = call.follow_up().to_check.map(check => check.question)
  var turns = List<Turn>(), has_warned = false
  loop {
    before = call.report()
    next_check = checks.first_where(check => {
      not turns.any(turn => turn.question == check) and blocks_a_rule(check, call)
    })

    if next_check is none and before.next is not none and not has_warned and is_all_stuck(call) {
      Console.print("  Going on can only rule things out.")
      has_warned = true
    }

    next = next_check else before.next
    Console.print(prompt(machine, next))
    word = read_word() else return
    if word == "stop" or (word == "" and next is none) { return }

    if word == "undo" {
      last = turns.pop() else {
        Console.print("  Sorry, there's nothing to undo.")
        continue
      }

      if last.is_recorded { call.withdraw(last.question) }
    } else if word.words().first() == "change" {
      question = question_on_line(word.trim_prefix("change").trim(), kept) else {
        Console.print("  Sorry, no kept reply has that number.")
        continue
      }

      _ = call.withdraw(question) catch refusal {
        Console.print("  Sorry, {refusal}.")
        continue
      }

      // With no reply, it's neither something to undo nor something to check.
      turns.retain(turn => turn.question != question)
      checks.retain(check => check != question)
    } else if next is some(question) {
      is_recorded = word != "?" or call.reply_to(question) is not some(:unsure)
      if is_recorded {
        _ = call.reply(question, parse_answer(word, machine.card(question))) catch refusal {
          Console.print("  Sorry, {refusal}.")
          continue
        }
      }

      turns.push(Turn { question, is_recorded })
    }

    print_changes(announced(machine, before), announced(machine, call.report()))
  }
}

fn take_up(machine: Machine, note: Str) -> Consultation {
  taken = machine.take_up(note)
  Console.print("Dropped from the note:")
  if taken.dropped.is_empty() { Console.print("  Nothing.") }
  for dropped in taken.dropped {
    Console.print("  {dropped.prompt} ({describe(dropped.answer)}): {dropped.reason}.")
  }

  kept = replies_of(machine, taken.call)
  Console.print("Kept from the note:")
  if kept.is_empty() { Console.print("  Nothing.") }
  for at, reply in kept {
    Console.print("  {at + 1}. {machine.card(reply.question).prompt} ({describe(reply.answer)})")
  }

  print_conclusions(machine, taken.call, "Found so far:")
  taken.call
}

fn main() -> u8 {
  machine = Machine.new(garden.rulebook())
  arguments = Env.args()
  var call = match arguments {
    [] => machine.start()
    [note] => take_up(machine, note) catch :bad_note {
      Log.line("Sorry, that isn't a note, or it has been cut short or changed.")
      return 1
    }
    else => {
      Log.line("Give one note to take up a call, or nothing to start one.")
      return 2
    }
  }

  change = if arguments.is_empty() { "" } else { " change N to take back line N's," }
  Console.print(
    "Type ? if the caller isn't sure, undo to take back the last reply,{change} or stop to end."
  )
  ask_questions(machine, edit call)
  reply_count = replies_of(machine, call).size
  print_conclusions(machine, call, "After {reply_count.with_noun("reply", "replies")}:")
  print_follow_up(machine, call)
  0
}

// Takes one helpline call at the terminal. Given a note as its argument, it takes that call up.

import helpline { Answer, Consultation, Kind, Machine, Question, Report }
import io
import system
import ./commands { Command, parse_answer, parse_command }
import ./garden
import ./session { Session }

fn hint(kind: Kind) -> Text {
  match kind {
    :yes_no => "yes, no"
    :choice(options) => options.join(", ")
    :number(range) => "{range.low} to {range.high}"
  }
}

fn prompt(machine: Machine, next: Question?) -> Text {
  question = next
    else return "Nothing is left to ask. Type undo to go back, or stop or an empty line to end."

  card = machine.card(question)
  "{card.prompt} ({hint(card.kind)})"
}

fn describe(answer: Answer) -> Text {
  match answer {
    :yes => "yes"
    :no => "no"
    :unsure => "unsure"
    :choice(option) => option
    :number(number) => "{number}"
  }
}

// Returns the words of a report's conclusions. No two conclusions have the same words.
fn announced(machine: Machine, report: Report) -> List<Text> {
  if report.all_clear is some(words) { return [words] }
  report.conclusions.map(rule => Text(machine.conclusion(rule)))
}

fn print_changes(before: [Text], after: [Text]) {
  for words in before {
    if not after.has(words) { Console.print("  Taken back: {words}") }
  }

  for words in after {
    if not before.has(words) { Console.print("  Found: {words}") }
  }
}

fn print_conclusions(machine: Machine, call: Consultation, heading: Str) {
  conclusions = announced(machine, call.report())
  Console.print(heading)
  if conclusions.is_empty() { Console.print("  Nothing was found.") }
  for words in conclusions { Console.print("  {words}") }
}

fn print_follow_up(machine: Machine, call: Consultation) {
  follow_up = call.follow_up()
  if follow_up.still_possible.is_empty() { return }

  Console.print("Still possible:")
  for open in follow_up.still_possible {
    reach = if open.reach == :stuck { "stuck" } else { "within reach" }
    Console.print("  {machine.conclusion(open.rule)} ({reach})")
  }

  Console.print("To check:")
  if follow_up.to_check.is_empty() { Console.print("  Nothing.") }
  for check in follow_up.to_check {
    Console.print("  {machine.card(check.question).prompt}")
    for rule in check.rules { Console.print("    {machine.conclusion(rule)}") }
  }

  Console.print("Note for the log:")
  Console.print(call.note())
}

fn is_all_stuck(call: Consultation) -> Bool {
  call.follow_up().still_possible.all(open => open.reach == :stuck)
}

// Returns the next line that's typed, or none if the input has ended.
fn read_word() -> Text? {
  line = try io.read_stdin_line(system.no_limit)
  line.utf8_lossy().trim().lower_ascii()
}

// With nothing left to ask it waits, so that the last reply can still be corrected.
fn ask_questions(machine: Machine, edit session: Session) {
  // Only the volunteer, or the end of the input, ends a call.
  claim if succeeds {
    last read_word() returned typed and typed is none | some("stop" | "")
  }

  var shown = announced(machine, session.call.report()), has_warned = false
  loop {
    next = session.next()
    if next is :suggested(_) and not has_warned and is_all_stuck(session.call) {
      Console.print("  Going on can only rule things out.")
      has_warned = true
    }

    asked = next.question()
    Console.print(prompt(machine, asked))
    word = read_word() else return
    command = parse_command(word, is_asking: asked is not none)
    if command is :stop { return }

    carry_out(command, machine, edit session, asked) catch reason {
      Console.print("  Sorry, {reason}.")
      continue
    }

    conclusions = announced(machine, session.call.report())
    print_changes(shown, conclusions)
    shown = conclusions
  }
}

// If this fails, nothing has changed.
fn carry_out(command: Command, machine: Machine, edit session: Session, asked: Question?) {
  match command {
    :stop => {}
    :undo => session.undo()
    :change(line) => session.change(line)
    :reply(word) => if asked is some(question) {
      session.reply(question, parse_answer(word, machine.card(question).kind))
    }
  }
}

fn take_up(machine: Machine, note: Str) -> Session {
  taken = machine.take_up(note)
  Console.print("Dropped from the note:")
  if taken.dropped.is_empty() { Console.print("  Nothing.") }
  for dropped in taken.dropped {
    Console.print("  {dropped.prompt} ({describe(dropped.answer)}): {dropped.reason}.")
  }

  session = Session.new(machine, taken.call)
  Console.print("Kept from the note:")
  if session.kept.is_empty() { Console.print("  Nothing.") }
  for kept in session.kept {
    Console.print("  {kept.line}. {machine.card(kept.question).prompt} ({describe(kept.answer)})")
  }

  print_conclusions(machine, session.call, "Found so far:")
  session
}

fn main() -> u8 {
  machine = Machine.new(garden.rulebook())
  arguments = Env.args()
  var session = match arguments {
    [] => Session.new(machine, machine.start())
    [note] => take_up(machine, note) catch :bad_note {
      Log.line("Sorry, that isn't a note, or it has been cut short or changed.")
      return 1
    }
    else => {
      Log.line("Give one note to take up a call, or nothing to start one.")
      return 2
    }
  }

  change = if arguments.is_empty() { "" } else { " change N to take back line N's," }
  Console.print(
    "Type ? if the caller isn't sure, undo to take back the last reply,{change} or stop to end."
  )
  ask_questions(machine, edit session)

  call = session.call
  reply_count = machine.questions().count(question => call.reply_to(question) is not none)
  print_conclusions(machine, call, "After {reply_count.with_noun("reply", "replies")}:")
  print_follow_up(machine, call)
  0
}

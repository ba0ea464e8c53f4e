// Writing a call's note, and taking it up again.

import helpline { Answer, Check, Consultation, Dropped, Machine, Question, Rulebook, TakenUp }
import ./sample {
  call_after, insects, leaves, overwatered, sample_machine, soggy, sticky, waterings, webs,
}

const first_replies: List<(Question, Answer)> = [
  (leaves, :choice("yellow")),
  (waterings, :number(3)),
  (soggy, :unsure),
  (sticky, :yes),
  (insects, :no),
]

fn first_note() -> Text { call_after(first_replies).note() }

fn replies_of(call: Consultation, machine: Machine) -> List<Answer?> {
  machine.questions().map(question => call.reply_to(question))
}

// Notes stay in the helpline's log, so their spelling mustn't change. The checksums are zlib's.
const odd_note = "helpline1/Is+it+50%25+dry%3F%0A=yes/a%2Fb%3Dc%40d%2Be=no/=unsure/Caf%C3%A9=choice:a%3Ab+c/Cold=number:-5@56b4b793"

// Its prompts and its option have the characters that mean something in a note.
fn odd_machine() -> Machine {
  var book = Rulebook.new()
  for prompt in ["Is it 50% dry?\n", "a/b=c@d+e", ""] { _ = book.yes_no(prompt) }
  _ = book.choice("Café", ["a:b c"])
  _ = book.number("Cold", -5, 5)
  Machine.new(book)
}

fn odd_call() -> Consultation {
  machine = odd_machine()
  answers: List<Answer> = [:yes, :no, :unsure, :choice("a:b c"), :number(-5)]
  call_after(machine.questions().map(question => (question, answers[question.number])), machine)
}

// A new note has `%7E` for `~`, but the log has older ones like this.
const bare_tilde_note = "helpline1/Trend%3F=choice:~/Sticky%3F=yes@12c6b726"

fn trend_machine(options: [Str] = ["up", "down", "~", "~root"]) -> Machine {
  var book = Rulebook.new()
  _ = book.choice("Trend?", options)
  _ = book.yes_no("Sticky?")
  Machine.new(book)
}

fn trend_call(option: Str) -> Consultation {
  machine = trend_machine()
  [trend, is_sticky] = machine.questions() else panic("it has two questions")
  call_after([(trend, :choice(option)), (is_sticky, :yes)], machine)
}

// Each note that's wrapped or damaged below, with the machine that it's for and the call it gives.
data Logged { note: Text, machine: Machine, call: Consultation }

fn logged_notes() -> List<Logged> {
  [
    Logged { note: first_note(), machine: sample_machine(), call: call_after(first_replies) },
    Logged { note: odd_note, machine: odd_machine(), call: odd_call() },
    Logged { note: bare_tilde_note, machine: trend_machine(), call: trend_call("~") },
  ]
}

fn Logged.expect_taken_up(self, text: Str) {
  taken = @machine.take_up(text)
  expect taken == TakenUp { call: @call, dropped: [] } and taken.call.note() == @call.note()
}

fn Logged.expect_refused(self, text: Str) { expect @machine.take_up(text) fails :bad_note }

fn lines_of_width(note: Str, width: Int) -> List<Text> {
  note.bytes.chunks(width).map(line => line.utf8_lossy())
}

// Writing a note

test "the format, worked by hand" {
  expect sample_machine().start().note() == "helpline1@cf7ce9aa"
  expect odd_call().note() == odd_note
}

test "the order of the replies makes no difference to the note" {
  expect call_after(first_replies.reversed()).note() == first_note()
}

test "odd words and the lowest number come through a note of one line" {
  var book = Rulebook.new()
  odd = book.choice("One\n\"two\" \\ é ", ["a", ""])
  seeds = book.number("Seeds?", Int.min_value(), 0)
  machine = Machine.new(book)
  var call = machine.start()
  call.reply(odd, :choice(""))
  call.reply(seeds, :number(Int.min_value()))
  expect call.note().lines().size == 1

  taken = machine.take_up(call.note())
  expect taken.call == call and taken.dropped.is_empty()
  expect replies_of(taken.call, machine) == [some(:choice("")), some(:number(Int.min_value()))]
}

test "a new note has no tilde, and is taken up with both replies" {
  call = trend_call(each("~", "~root"))
  expect not call.note().has('~')
  expect trend_machine().take_up(call.note()) == TakenUp { call, dropped: [] }
}

test "the options ~ and %7E have different notes, and each is taken up as itself" {
  (option, note) = each(
    ("~", "helpline1/Trend%3F=choice:%7E@54b4c93c"),
    ("%7E", "helpline1/Trend%3F=choice:%257E@250cc8e9"),
  )

  var book = Rulebook.new()
  trend = book.choice("Trend?", ["~", "%7E"])
  machine = Machine.new(book)
  expect call_after([(trend, :choice(option))], machine).note() == note
  expect machine.take_up(note).call.reply_to(trend) == Answer.choice(option)
}

// Taking one up

test "a note is taken up on a machine that's built afresh" {
  taken = sample_machine().take_up(" {first_note()}\n")
  var call = copy taken.call
  expect taken.dropped.is_empty() and call == call_after(first_replies)
  expect call.report().conclusions.is_empty() and call.report().next == webs
  expect call.follow_up().to_check == [Check { question: soggy, rules: [overwatered] }]
  expect call.reply(soggy, :yes).conclusions == [overwatered]
}

test "the note of a call with no replies gives a call at its start" {
  taken = sample_machine().take_up(sample_machine().start().note())
  expect taken.call == sample_machine().start() and taken.dropped.is_empty()
}

test "a reply follows its prompt and its option's words into a revised rulebook" {
  var book = Rulebook.new()
  no_insects = book.is_no(book.yes_no("Insects?"))
  _ = book.choice("Soggy?", ["dry", "damp", "wet"])
  is_yellow =
    book.is_one_of(book.choice("Leaves?", ["yellow", "brown", "green", "dusty"]), ["yellow"])
  _ = book.number("Waterings?", 0, 2)
  _ = book.yes_no("Sticky leaves?")
  hunger = book.rule("Hunger", book.all([is_yellow, no_insects]))
  machine = Machine.new(book)

  taken = machine.take_up(first_note())
  expect replies_of(taken.call, machine)
    == [some(:no), some(:unsure), some(:choice("yellow")), none, none]
  expect taken.call.report().conclusions == [hunger]
  expect taken.dropped == [
    Dropped { prompt: "Waterings?", answer: :number(3), reason: :no_longer_allowed },
    Dropped { prompt: "Sticky?", answer: :yes, reason: :question_gone },
  ]
}

test "a reply never becomes an answer that only looks like it" {
  var book = Rulebook.new()
  _ = book.choice("Leaves?", ["green", "brown"])
  _ = book.choice("Waterings?", ["3", "4"])
  _ = book.yes_no("soggy?")
  _ = book.choice("Sticky?", ["yes", "no"])
  _ = book.yes_no("Insects?")
  machine = Machine.new(book)

  taken = machine.take_up(first_note())
  expect replies_of(taken.call, machine) == [none, none, none, none, some(:no)]
  expect taken.dropped == [
    Dropped { prompt: "Leaves?", answer: :choice("yellow"), reason: :no_longer_allowed },
    Dropped { prompt: "Waterings?", answer: :number(3), reason: :other_kind },
    Dropped { prompt: "Soggy?", answer: :unsure, reason: :question_gone },
    Dropped { prompt: "Sticky?", answer: :yes, reason: :other_kind },
  ]
}

test "a bare tilde is dropped once it's no longer an option, with or without a wide space" {
  at = each(0..=bare_tilde_note.size)
  note = "{bare_tilde_note[..at]}{each("", "\u{3000}")}{bare_tilde_note[at..]}"
  taken = trend_machine(["up", "down"]).take_up(note)
  expect taken.dropped
    == [Dropped { prompt: "Trend?", answer: :choice("~"), reason: :no_longer_allowed }]
  expect taken.call.note() == "helpline1/Sticky%3F=yes@43257804"
}

// Notes that are wrapped or damaged

test "a note is taken up, whatever spaces and line breaks are around it or inside it" {
  logged = each(logged_notes())
  space = each("", " ", "\r\n", "\r\n  ", "\t \n", "\u{a0}", "\u{2028}")
  for at in 0..=logged.note.size {
    logged.expect_taken_up("{logged.note[..at]}{space}{logged.note[at..]}")
  }
}

test "a note that's wrapped at any width gives the same call" {
  logged = each(logged_notes())
  (indent, ending) = (each("", "  ", "\t"), each("\n", "\r\n"))
  for width in 1..logged.note.size {
    lines = lines_of_width(logged.note, width).map(line => "{indent}{line}")
    logged.expect_taken_up(lines.join(ending))
  }
}

test "a note that's cut short, or has a character changed, added or lost, is refused" {
  logged = each(logged_notes())
  note = logged.note
  for at in 0..note.size {
    (before, after) = (note[..at], note[at + 1..])
    logged.expect_refused(before)
    logged.expect_refused(before + after)
    for code in 0..256 {
      char = Char(u8(code))
      if code != note[at] { logged.expect_refused("{before}{char}{after}") }

      longer = "{before}{char}{note[at..]}"
      is_whitespace = code is 9..=13 | 32 | 0x85 | 0xa0
      if is_whitespace { logged.expect_taken_up(longer) } else { logged.expect_refused(longer) }
    }
  }
}

test "a wrapped note is refused if a line is lost, or its lines are swapped or quoted" {
  logged = each(logged_notes())
  [first, second, third] = lines_of_width(logged.note, logged.note.size.ceil_div(3))
    else panic("the note takes three lines")

  logged.expect_refused("{first}\n{third}")
  logged.expect_refused("{second}\n{first}\n{third}")
  logged.expect_refused("> {first}\n> {second}\n> {third}")
}

test "a zero-width space or a soft hyphen isn't whitespace, so a note with one is refused" {
  at = each(0..=bare_tilde_note.size)
  note = "{bare_tilde_note[..at]}{each("\u{200b}", "\u{ad}")}{bare_tilde_note[at..]}"
  expect trend_machine(["up", "down"]).take_up(note) fails :bad_note
}

test "a text that isn't a note is refused" {
  expect sample_machine().take_up("hello") fails :bad_note
}

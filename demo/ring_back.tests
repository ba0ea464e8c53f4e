// A call at the demo that starts from a note.

import helpline { Answer, Machine, Question, Rulebook }
import random
import ./garden
import ./lines {
  all_clear, aphids, holes, insects, leaves, mildew, mites, no_such_line, nothing_found,
  nothing_to_undo, place, root_rot, soggy, sticky, sun, thirst, three_problems, too_much_water,
  unsure_of_sticky, waiting, warning, waterings, webs, wilting, wrong_kind,
}
import ./model { Model, word_for }
import ./transcript { Closing, Run, note_after, ring_back, run, split_before }

// Green, indoors, 3 waterings and 8 hours of sun, with the sticky leaves to check.
fn one_check() -> Text { note_after(unsure_of_sticky) }

// The same, with the insects to check too.
fn two_checks() -> Text { note_after("{unsure_of_sticky}?\n") }

fn opening(dropped: List<Text>, kept: List<Text>, found: List<Text>) -> List<Text> {
  ["Dropped from the note:"] + dropped + ["Kept from the note:"] + kept + ["Found so far:"] + found
}

// The lines for `one_check`, with this reply to the sticky leaves.
fn five_kept(sticky_reply: Str) -> List<Text> {
  [
    "  1. How do the leaves look? (green)",
    "  2. Where does it grow? (indoors)",
    "  3. How many times a week is it watered? (3)",
    "  4. How many hours of sun does it get a day? (8)",
    "  5. Are the leaves sticky? ({sticky_reply})",
  ]
}

fn question_in(line: Str, machine: Machine) -> Question? {
  machine.questions().first_where(question => line.starts_with(machine.card(question).prompt))
}

// Taking the note up

test "a note from an earlier rulebook says what was dropped, and what's found so far" {
  var book = Rulebook.new()
  replies: List<(Question, Answer)> = [
    (book.yes_no("Is it a cactus?"), :unsure),
    (book.choice("How do the leaves look?", ["dusty"]), :choice("dusty")),
    (book.choice("Is it wilting?", ["a bit"]), :choice("a bit")),
    (book.number("How many times a week is it watered?", 0, 99), :number(30)),
  ]

  var call = Machine.new(book).start()
  for (question, answer) in replies { call.reply(question, answer) }
  expect ring_back(call.note(), "").opening
    == opening(
      dropped: [
        "  Is it a cactus? (unsure): the question is gone.",
        "  Is it wilting? (a bit): the question is of another kind now.",
        "  How many times a week is it watered? (30): the question no longer allows that answer.",
      ],
      kept: ["  1. How do the leaves look? (dusty)"],
      found: ["  {mildew}"],
    )
}

test "a note with no replies has none to list" {
  expect ring_back(note_after(""), "").opening
    == opening(dropped: ["  Nothing."], kept: ["  Nothing."], found: [nothing_found])
}

test "a ring-back shows every reply that it starts from" (seed: u32) {
  var rng = random.new(seed)
  machine = Machine.new(garden.rulebook())
  model = Model.random(edit rng, machine)
  var listing: List<Text> = ["Dropped from the note:", "  Nothing.", "Kept from the note:"]
  for at, question in model.listed {
    answer = model.replies[question.number] else panic("a listed question has a reply")
    listing.push("  {at + 1}. {machine.card(question).prompt} ({word_for(answer)})")
  }

  if model.listed.is_empty() { listing.push("  Nothing.") }
  (listed, _) = split_before(ring_back(model.note(machine), "").opening, "Found so far:")
  expect listed == listing
}

test "the all-clear is among what's found so far in a ring-back" {
  var checked = copy Machine.new(garden.rulebook()).take_up(one_check()).call
  checked.reply(checked.follow_up().to_check[0].question, :no)
  call = ring_back(checked.note(), "")
  expect call.opening
    == opening(dropped: ["  Nothing."], kept: five_kept("no"), found: ["  {all_clear}"])
  expect call.dialogue == [waiting]
  expect call.closing == Closing { heading: "After 5 replies:", conclusions: ["  {all_clear}"] }
}

test "the demo takes a wrapped note as its one argument" {
  note = one_check()
  expect note.size == 226

  wrapped = note.bytes.chunks(80).map(line => line.utf8_lossy()).join("\n")
  expect ring_back(wrapped, "") == ring_back(note, "")
}

test "a refused note ends the demo with a message and a failing status" {
  note = one_check()
  expect run("yes\n", [each("", "hello", note[..note.size - 1])]) == Run {
    code: 1,
    lines: [],
    logged: ["Sorry, that isn't a note, or it has been cut short or changed."],
  }

  expect run("yes\n", [note, note]) == Run {
    code: 2,
    lines: [],
    logged: ["Give one note to take up a call, or nothing to start one."],
  }
}

// The things to check

test "a caller who rings back is first asked what they went to check" {
  call = ring_back(note_after("{unsure_of_sticky}stop\n"), "yes\nyes\n")
  expect call.dialogue == [sticky, insects, "  Found: {aphids}", waiting]
  expect call.closing == Closing { heading: "After 6 replies:", conclusions: ["  {aphids}"] }
}

test "the checks keep the order that they had at the start, but the closing list doesn't" {
  call = ring_back(note_after("?\n?\n?\n?\n?\nstop\n"), "brown\n?\n?\n?\n?\nstop\n")
  expect call.dialogue == [leaves, place, waterings, soggy, sun, holes]

  (_, to_check) = split_before(call.closing.lists, "To check:")
  expect to_check.filter(line => line.ends_with("?")) == [
    "  Where does it grow?",
    "  How many hours of sun does it get a day?",
    "  How many times a week is it watered?",
    "  Is the soil soggy?",
  ]
}

test "a check that's left unsure isn't asked again" {
  call = ring_back(one_check(), "maybe\n?\nstop\n")
  expect call.dialogue == [sticky, wrong_kind, sticky, warning, insects]
  expect call.closing.heading == "After 5 replies:" and call.closing.note == one_check()
  expect ring_back(one_check(), "stop\n").closing.note == one_check()
}

test "a check is skipped once it no longer blocks a rule" {
  // No question takes the yes.
  call = ring_back(two_checks(), "no\nyes\n")
  expect call.dialogue == [sticky, "  Found: {all_clear}", waiting, waiting]
  expect call.closing == Closing { heading: "After 6 replies:", conclusions: ["  {all_clear}"] }
}

test "undo goes back to a check, but not into the note" {
  call = ring_back(two_checks(), "{each("?", "yes")}\nundo\nundo\n?\n")
  expect call.dialogue == [sticky, insects, sticky, nothing_to_undo, sticky, insects]
  expect call.closing.heading == "After 6 replies:" and call.closing.note == two_checks()
  expect ring_back(two_checks(), "?\nundo\n").closing.note == two_checks()

  // A late answer that's taken back leaves no reply.
  undone = ring_back(two_checks(), "yes\nundo\n")
  expect undone.dialogue == [sticky, insects, sticky]
  expect undone.closing.heading == "After 5 replies:"
}

// Changing a kept reply

test "a ring-back lists the kept replies, and a stale one can be changed" {
  call = ring_back(one_check(), "change 1\nno\nyellow\nyes\nno\nno\nstop\n")
  expect call.opening
    == opening(dropped: ["  Nothing."], kept: five_kept("unsure"), found: [nothing_found])
  expect call.instructions
    == "Type ? if the caller isn't sure, undo to take back the last reply, change N to take back line N's, or stop to end."
  expect call.dialogue
    == [sticky, sticky, leaves, soggy, "  Found: {too_much_water}", wilting, webs, waiting]
  expect call.closing
    == Closing { heading: "After 8 replies:", conclusions: ["  {too_much_water}"] }
}

test "a change with no such line says so, and changes nothing" {
  number = each("0", "6", "x", "", "1 2", "-1", "{Int.min_value()}")
  call = ring_back(one_check(), "undo\nchange {number}\nstop\n")
  expect call.dialogue == [sticky, nothing_to_undo, sticky, no_such_line, sticky]
  expect call.closing.heading == "After 5 replies:" and call.closing.note == one_check()
}

test "a reply that's been changed can't be changed again, or brought back" {
  call = ring_back(one_check(), "change 1\nchange 1\nundo\nstop\n")
  no_reply = "  Sorry, that question has no reply to withdraw."
  expect call.dialogue == [sticky, sticky, no_reply, sticky, nothing_to_undo, sticky]
  expect call.closing.heading == "After 4 replies:"
  expect call.closing.note is some(note) and not note.contains("leaves+look")
}

test "a change takes the all-clear back, and undo passes over it" {
  call = ring_back(one_check(), "no\nchange 5\nundo\nno\nchange 1\ndusty\n")
  expect call.dialogue == [
    sticky,
    "  Found: {all_clear}",
    waiting,
    "  Taken back: {all_clear}",
    sticky,
    nothing_to_undo,
    sticky,
    "  Found: {all_clear}",
    waiting,
    "  Taken back: {all_clear}",
    leaves,
    "  Found: {mildew}",
    waiting,
  ]

  expect call.closing == Closing { heading: "After 5 replies:", conclusions: ["  {mildew}"] }
}

test "a change takes conclusions back, and a new answer finds them again, in the rules' order" {
  call = ring_back(note_after(three_problems), "change 1\nyes\nyellow\nstop\n")
  expect call.dialogue == [
    sticky,
    "  Taken back: {too_much_water}",
    "  Taken back: {root_rot}",
    "  Taken back: {mites}",
    sticky,
    "  Found: {aphids}",
    leaves,
    "  Found: {too_much_water}",
    "  Found: {root_rot}",
    "  Found: {mites}",
    waiting,
  ]

  expect call.closing == Closing {
    heading: "After 9 replies:",
    conclusions: ["  {too_much_water}", "  {root_rot}", "  {aphids}", "  {mites}"],
  }
}

test "an unsure reply that only blocks a rule after a change isn't asked, but is listed" {
  note = note_after("green\nindoors\n1\n8\n?\nyes\n?\nstop\n")
  call = ring_back(note, "change 6\nno\nno\nstop\n")
  expect call.dialogue == [sticky, sticky, warning, soggy, waiting]
  expect call.closing.heading == "After 7 replies:" and call.closing.conclusions == [nothing_found]
  expect call.closing.lists
    == ["Still possible:", "  {thirst} (stuck)", "To check:", "  Is it wilting?", "    {thirst}"]
}

test "a check that's been changed waits its turn like any other question" {
  call = ring_back(one_check(), "change 1\n Change  5 \n")
  expect call.dialogue == [sticky, sticky, leaves] and call.closing.heading == "After 3 replies:"
}

test "a ring-back rests on just the replies that haven't been taken back" (seed: u32) {
  var rng = random.new(seed)
  machine = Machine.new(garden.rulebook())
  var model = Model.random(edit rng, machine), typed = ""
  note = model.note(machine)
  for steps in 0..12 {
    call = ring_back(note, typed)
    expect call.closing == ring_back(model.note(machine), "").closing

    // No step has ended the call.
    prompts =
      call.dialogue.filter(line => line == waiting or question_in(line, machine) is not none)
    expect prompts.size == steps + 1
    typed.add(model.step(edit rng, machine, question_in(prompts[steps], machine)))
  }
}

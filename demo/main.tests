import helpline { Rulebook }
import random
import system { FakeEnv, FakeLog, FakeStdin, FakeStdout }
import ./model { Model, line_for, lines_for, random_call, word_for }

data Run { code: u8, lines: List<Text>, logged: List<Text> }

fn run(typed: Str, arguments: List<Text>) -> Run {
  var stdout = FakeStdout.new(), log = FakeLog.new()
  code = with Console = edit stdout,
      Stdin = FakeStdin.new(typed),
      Log = edit log,
      Env = FakeEnv { arguments } {
    main()
  }

  Run { code, lines: stdout.out.utf8_lossy().lines().map(line => Text(line)), logged: log.lines }
}

fn transcript(typed: Str, arguments: List<Text> = []) -> List<Text> {
  ran = run(typed, arguments)
  expect ran.code == 0
  ran.lines
}

test "aphids are found in six of the fourteen questions" {
  expect transcript("green\nindoors\n3\n6\ny\ny\n")[1..] == [
    "How do the leaves look? (green, yellow, brown, spotted, dusty)",
    "Where does it grow? (indoors, outdoors)",
    "How many times a week is it watered? (0 to 21)",
    "How many hours of sun does it get a day? (0 to 24)",
    "Are the leaves sticky? (yes, no)",
    "Are there small insects on the new shoots? (yes, no)",
    "  Found: Aphids: wash them off.",
    waiting,
    "After 6 replies:",
    "  Aphids: wash them off.",
  ]
}

test "a bad answer is explained, and a good one can be taken back" {
  lines = transcript("blue\ndusty\nundo\n")
  expect lines[8..] == transcript("")[2..]
  expect lines[1..10] == [
    "How do the leaves look? (green, yellow, brown, spotted, dusty)",
    "  Sorry, \"blue\" isn't one of that question's options.",
    "How do the leaves look? (green, yellow, brown, spotted, dusty)",
    "  Found: Mildew: thin it out, to let air in.",
    "Where does it grow? (indoors, outdoors)",
    "  Taken back: Mildew: thin it out, to let air in.",
    "How do the leaves look? (green, yellow, brown, spotted, dusty)",
    "After 0 replies:",
    "  Nothing was found.",
  ]
}

const all_clear = "No known problem fits. If the plant looks ill, ask an adviser."

test "a call that rules everything out ends with the all-clear alone" {
  expect transcript("green\nindoors\n3\n8\nno\n")[5..] == [
    "Are the leaves sticky? (yes, no)",
    "  Found: {all_clear}",
    waiting,
    "After 5 replies:",
    "  {all_clear}",
  ]
}

// Returns what's printed once the call has ended.
fn closing_lines(lines: [Text]) -> [Text] {
  lines[(lines.find_where(line => line.starts_with("After ")) else panic("every call ends"))..]
}

test "a spotted, wilting plant in soggy soil isn't told to carry on" {
  expect closing_lines(transcript("spotted\nindoors\n1\n3\nyes\nyes\nno\nno\nno\nstop\n"))
    == ["After 9 replies:", "  No known problem fits. If the plant looks ill, ask an adviser."]
}

test "a plant that looks ill always gets a remedy, or is sent to an adviser" (seed: u32) {
  var rng = random.new(seed)
  machine = Machine.new(garden.rulebook())
  remedies = machine.rules().map(rule => "  {machine.conclusion(rule)}")
  replies = random_call(edit rng, machine)
  looks_ill = replies.any(((question, answer)) => match machine.card(question).prompt {
    "How do the leaves look?" => answer != :choice("green")
    "Is it wilting?" => answer == :yes
    else => false
  })

  if looks_ill {
    advice = closing_lines(transcript(lines_for(replies)))[1]
    expect remedies.has(advice) or advice.contains("ask an adviser")
  }
}

const sticky = "Are the leaves sticky? (yes, no)"
const insects = "Are there small insects on the new shoots? (yes, no)"
const waiting = "Nothing is left to ask. Type undo to go back, or stop or an empty line to end."

test "a mistyped last reply can be taken back" {
  expect transcript("green\nindoors\n3\n8\nn\nundo\nyes\nyes\nmaybe\n\nundo\n")[5..] == [
    sticky,
    "  Found: {all_clear}",
    waiting,
    "  Taken back: {all_clear}",
    sticky,
    insects,
    "  Found: Aphids: wash them off.",
    waiting,
    waiting,
    "After 6 replies:",
    "  Aphids: wash them off.",
  ]
}

test "with nothing left to ask, stop, an empty line or the end of the input ends the call" {
  ending = each("stop\nundo\n", "\nundo\n", "\r\nundo\n", " \nundo\n", "")
  expect transcript("green\nindoors\n3\n8\nno\n{each("?", "yes", "stop it")}\n{ending}")[7..]
    == [waiting, waiting, "After 5 replies:", "  {all_clear}"]
}

test "an empty line at a question doesn't end the call" {
  expect closing_lines(transcript("\ngreen\n"))[0] == "After 1 reply:"
}

test "no reply ends a call, and each can be taken back" (seed: u32) {
  var rng = random.new(seed), typed = ""
  for (_, answer) in random_call(edit rng, Machine.new(garden.rulebook())) {
    before = transcript(typed)
    expect closing_lines(transcript("{typed}{line_for(answer)}undo\n")) == closing_lines(before)
    typed.add(line_for(answer))
  }
}

test "a call that's stopped early doesn't get the all-clear" {
  lines = transcript("green\nstop\n")
  expect lines[3..6] == ["After 1 reply:", "  Nothing was found.", "Still possible:"]
  expect lines[lines.size - 4..lines.size - 1] == ["To check:", "  Nothing.", "Note for the log:"]
}

const unsure_of_sticky = "green\nindoors\n3\n8\n?\n"
const warning = "  Going on can only rule things out."

test "a call that's stopped ends with both lists and the note" {
  lines = transcript("{unsure_of_sticky}stop\nyes\n")
  expect lines[5..lines.size - 1] == [
    "Are the leaves sticky? (yes, no)",
    warning,
    "Are there small insects on the new shoots? (yes, no)",
    "After 5 replies:",
    "  Nothing was found.",
    "Still possible:",
    "  Aphids: wash them off. (stuck)",
    "To check:",
    "  Are the leaves sticky?",
    "    Aphids: wash them off.",
    "Note for the log:",
  ]

  machine = Machine.new(garden.rulebook())
  call = machine.take_up(lines[lines.size - 1]).call
  expect machine.questions().filter_map(question => call.reply_to(question))
    == [:choice("green"), :choice("indoors"), :number(3), :number(8), :unsure]
}

test "a call that runs out of questions with a rule open doesn't get the all-clear" {
  lines = transcript("{unsure_of_sticky}yes\n")
  expect lines[7..lines.size - 1] == [
    "Are there small insects on the new shoots? (yes, no)",
    waiting,
    "After 6 replies:",
    "  Nothing was found.",
    "Still possible:",
    "  Aphids: wash them off. (stuck)",
    "To check:",
    "  Are the leaves sticky?",
    "    Aphids: wash them off.",
    "Note for the log:",
  ]
}

test "a call can be stopped at its first question, or by the end of the input" {
  machine = Machine.new(garden.rulebook())
  open = machine.rules().map(rule => "  {machine.conclusion(rule)} (within reach)")
  expect transcript(each("stop\n", " STOP\n", ""))[2..]
    == ["After 0 replies:", "  Nothing was found.", "Still possible:"]
      + open
      + ["To check:", "  Nothing.", "Note for the log:", machine.start().note()]
}

test "the warning is given once, and only while there's something left to ask" {
  expect transcript("?\n".repeat(14)).count(line => line == warning) == 1
  expect transcript("{unsure_of_sticky}maybe\nundo\n?\n").count(line => line == warning) == 1
  expect not transcript("green\nindoors\n3\n8\nyes\n?\n").has(warning)
}

fn note_after(typed: Str, arguments: List<Text> = []) -> Text {
  transcript(typed, arguments).last() else panic("the demo always prints something")
}

// Returns what a ring-back prints after its instructions.
fn ring_back(typed: Str, note: Str) -> List<Text> {
  lines = transcript(typed, [note])
  instructions = lines.find_where(line => line.starts_with("Type ")) else panic("it has them")
  lines[instructions + 1..]
}

test "a caller who rings back is first asked what they went to check" {
  expect ring_back("yes\nyes\n", note_after("{unsure_of_sticky}stop\n")) == [
    "Are the leaves sticky? (yes, no)",
    "Are there small insects on the new shoots? (yes, no)",
    "  Found: Aphids: wash them off.",
    waiting,
    "After 6 replies:",
    "  Aphids: wash them off.",
  ]
}

test "a check that's left unsure isn't asked again" {
  note = note_after(unsure_of_sticky)
  lines = ring_back("maybe\n?\nstop\n", note)
  expect lines[..6] == [
    "Are the leaves sticky? (yes, no)",
    "  Sorry, that question takes another kind of answer.",
    "Are the leaves sticky? (yes, no)",
    warning,
    "Are there small insects on the new shoots? (yes, no)",
    "After 5 replies:",
  ]

  expect lines.last() == note and note_after("stop\n", [note]) == note
}

test "a check is skipped once it no longer blocks a rule" {
  expect ring_back("no\nyes\n", note_after("{unsure_of_sticky}?\n")) == [
    "Are the leaves sticky? (yes, no)",
    "  Found: {all_clear}",
    waiting,
    waiting,  // No question takes the yes.
    "After 6 replies:",
    "  {all_clear}",
  ]
}

const nothing_to_undo = "  Sorry, there's nothing to undo."

test "undo goes back to a check, but not into the note" {
  note = note_after("{unsure_of_sticky}?\n")
  lines = ring_back("{each("?", "yes")}\nundo\nundo\n?\n", note)
  expect lines[..7]
    == [sticky, insects, sticky, nothing_to_undo, sticky, insects, "After 6 replies:"]
  expect lines.last() == note and note_after("?\nundo\n", [note]) == note

  // A late answer that's taken back leaves no reply.
  expect ring_back("yes\nundo\n", note)[3] == "After 5 replies:"
}

const leaves = "How do the leaves look? (green, yellow, brown, spotted, dusty)"

test "a ring-back lists the kept replies, and a stale one can be changed" {
  typed = "change 1\nno\nyellow\nyes\nno\nno\nstop\n"
  expect transcript(typed, [note_after(unsure_of_sticky)]) == [
    "Dropped from the note:",
    "  Nothing.",
    "Kept from the note:",
    "  1. How do the leaves look? (green)",
    "  2. Where does it grow? (indoors)",
    "  3. How many times a week is it watered? (3)",
    "  4. How many hours of sun does it get a day? (8)",
    "  5. Are the leaves sticky? (unsure)",
    "Found so far:",
    "  Nothing was found.",
    "Type ? if the caller isn't sure, undo to take back the last reply, change N to take back line N's, or stop to end.",
    sticky,
    sticky,
    leaves,
    "Is the soil soggy? (yes, no)",
    "  Found: Too much water: let the soil dry out.",
    "Is it wilting? (yes, no)",
    "Are there fine webs under the leaves? (yes, no)",
    waiting,
    "After 8 replies:",
    "  Too much water: let the soil dry out.",
  ]
}

const no_such_line = "  Sorry, no kept reply has that number."

test "a change with no such line says so, and changes nothing" {
  note = note_after(unsure_of_sticky)
  lines = ring_back(
    "undo\nchange {each("0", "6", "x", "", "1 2", "-1", "{Int.min_value()}")}\nstop\n",
    note,
  )
  expect lines[..6] == [sticky, nothing_to_undo, sticky, no_such_line, sticky, "After 5 replies:"]
  expect lines.last() == note
}

test "a call with no note has no lines to change" {
  expect not transcript("")[0].contains("change")
  lines = transcript("green\nchange 1\n")
  expect lines[3] == no_such_line and lines[4..] == transcript("green\n")[2..]
}

test "a note with no replies has none to list" {
  expect transcript("", [note_after("")])[2..4] == ["Kept from the note:", "  Nothing."]
}

test "a reply that's been changed can't be changed again, or brought back" {
  lines = ring_back("change 1\nchange 1\nundo\nstop\n", note_after(unsure_of_sticky))
  expect lines[..7] == [
    sticky,
    sticky,
    "  Sorry, that question has no reply to withdraw.",
    sticky,
    nothing_to_undo,
    sticky,
    "After 4 replies:",
  ]

  expect not lines[lines.size - 1].contains("leaves+look")
}

test "a change takes the all-clear back, and undo passes over it" {
  expect ring_back("no\nchange 5\nundo\nno\nchange 1\ndusty\n", note_after(unsure_of_sticky)) == [
    sticky,
    "  Found: {all_clear}",
    waiting,
    "  Taken back: {all_clear}",
    sticky,
    nothing_to_undo,
    sticky,
    "  Found: {all_clear}",
    waiting,
    "  Taken back: {all_clear}",
    leaves,
    "  Found: Mildew: thin it out, to let air in.",
    waiting,
    "After 5 replies:",
    "  Mildew: thin it out, to let air in.",
  ]
}

test "a check that's been changed waits its turn like any other question" {
  expect ring_back("change 1\n Change  5 \n", note_after(unsure_of_sticky))[..4]
    == [sticky, sticky, leaves, "After 3 replies:"]
}

test "a ring-back shows every reply that it starts from" (seed: u32) {
  var rng = random.new(seed)
  machine = Machine.new(garden.rulebook())
  model = Model.random(edit rng, machine)
  lines = transcript("", [model.note(machine)])
  for at, question in model.listed {
    answer = model.replies[question.number] else panic("a listed question has a reply")
    expect lines[3 + at] == "  {at + 1}. {machine.card(question).prompt} ({word_for(answer)})"
  }
}

test "a ring-back rests on just the replies that haven't been taken back" (seed: u32) {
  var rng = random.new(seed)
  machine = Machine.new(garden.rulebook())
  var model = Model.random(edit rng, machine), typed = ""
  note = model.note(machine)
  for steps in 0..12 {
    lines = transcript(typed, [note])
    expect closing_lines(lines) == closing_lines(transcript("", [model.note(machine)]))

    // No step has ended the call.
    prompts = lines.filter(line => line == waiting or question_in(line, machine) is not none)
    expect prompts.size == steps + 1
    typed.add(model.step(edit rng, machine, question_in(prompts[steps], machine)))
  }
}

fn question_in(line: Str, machine: Machine) -> Question? {
  machine.questions().first_where(question => line.starts_with(machine.card(question).prompt))
}

test "a note from an earlier rulebook says what was dropped, and what's found so far" {
  var book = Rulebook.new()
  replies: List<(Question, Answer)> = [
    (book.yes_no("Is it a cactus?"), :unsure),
    (book.choice("How do the leaves look?", ["dusty"]), :choice("dusty")),
    (book.choice("Is it wilting?", ["a bit"]), :choice("a bit")),
    (book.number("How many times a week is it watered?", 0, 99), :number(30)),
  ]

  var call = Machine.new(book).start()
  for (question, answer) in replies { call.reply(question, answer) }
  expect transcript("", [call.note()])[..8] == [
    "Dropped from the note:",
    "  Is it a cactus? (unsure): the question is gone.",
    "  Is it wilting? (a bit): the question is of another kind now.",
    "  How many times a week is it watered? (30): the question no longer allows that answer.",
    "Kept from the note:",
    "  1. How do the leaves look? (dusty)",
    "Found so far:",
    "  Mildew: thin it out, to let air in.",
  ]
}

test "the all-clear is among what's found so far in a ring-back" {
  var call = copy Machine.new(garden.rulebook()).take_up(note_after(unsure_of_sticky)).call
  call.reply(call.follow_up().to_check[0].question, :no)
  lines = transcript("", [call.note()])
  expect lines[..2] == ["Dropped from the note:", "  Nothing."]
  expect lines[8..10] == ["Found so far:", "  {all_clear}"]
  expect lines[11..] == [waiting, "After 5 replies:", "  {all_clear}"]
}

test "a refused note ends the demo with a message and a failing status" {
  note = note_after(unsure_of_sticky)
  expect run("yes\n", [each("", "hello", note[..note.size - 1])]) == Run {
    code: 1,
    lines: [],
    logged: ["Sorry, that isn't a note, or it has been cut short or changed."],
  }

  expect run("yes\n", [note, note]) == Run {
    code: 2,
    lines: [],
    logged: ["Give one note to take up a call, or nothing to start one."],
  }
}

test "the demo takes a wrapped note as its one argument" {
  note = note_after(unsure_of_sticky)
  expect note.size == 226

  wrapped = "{note[..80]}\n{note[80..160]}\n{note[160..]}"
  expect transcript("", [wrapped]) == transcript("", [note])
}

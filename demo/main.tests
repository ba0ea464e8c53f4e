import system { FakeLog, FakeStdin, FakeStdout }

fn transcript(typed: Str) -> List<Text> {
  var stdout = FakeStdout.new()
  code = with Console = edit stdout, Stdin = FakeStdin.new(typed), Log = FakeLog.new() { main() }
  expect code == 0
  stdout.out.utf8_lossy().lines().map(line => Text(line))
}

test "aphids are found in six of the fourteen questions" {
  expect transcript("green\nindoors\n3\n6\ny\ny\n")[1..] == [
    "How do the leaves look? (green, yellow, brown, spotted, dusty)",
    "Where does it grow? (indoors, outdoors)",
    "How many times a week is it watered? (0 to 21)",
    "How many hours of sun does it get a day? (0 to 24)",
    "Are the leaves sticky? (yes, no)",
    "Are there small insects on the new shoots? (yes, no)",
    "  Found: Aphids: wash them off.",
    "After 6 replies:",
    "  Aphids: wash them off.",
  ]
}

test "a bad answer is explained, and a good one can be taken back" {
  lines = transcript("blue\ndusty\nundo\n")
  expect lines[8..] == transcript("")[2..]
  expect lines[1..10] == [
    "How do the leaves look? (green, yellow, brown, spotted, dusty)",
    "  Sorry, \"blue\" isn't one of that question's options.",
    "How do the leaves look? (green, yellow, brown, spotted, dusty)",
    "  Found: Mildew: thin it out, to let air in.",
    "Where does it grow? (indoors, outdoors)",
    "  Taken back: Mildew: thin it out, to let air in.",
    "How do the leaves look? (green, yellow, brown, spotted, dusty)",
    "After 0 replies:",
    "  Nothing was found.",
  ]
}

const unsure_of_sticky = "green\nindoors\n3\n8\n?\n"
const warning = "  Going on can only rule things out."

test "a call that's stopped ends with both lists and the note" {
  lines = transcript("{unsure_of_sticky}stop\nyes\n")
  expect lines[5..lines.size - 1] == [
    "Are the leaves sticky? (yes, no)",
    warning,
    "Are there small insects on the new shoots? (yes, no)",
    "After 5 replies:",
    "  Nothing was found.",
    "Still possible:",
    "  Aphids: wash them off. (stuck)",
    "To check:",
    "  Are the leaves sticky?",
    "    Aphids: wash them off.",
    "Note for the log:",
  ]

  machine = Machine.new(garden.rulebook())
  call = machine.take_up(lines[lines.size - 1]).call
  expect machine.questions().filter_map(question => call.reply_to(question))
    == [:choice("green"), :choice("indoors"), :number(3), :number(8), :unsure]
}

test "a call can be stopped at its first question, or by the end of the input" {
  machine = Machine.new(garden.rulebook())
  open = machine.rules().map(rule => "  {machine.conclusion(rule)} (within reach)")
  expect transcript(each("stop\n", " STOP\n", ""))[2..]
    == ["After 0 replies:", "  Nothing was found.", "Still possible:"]
      + open
      + ["To check:", "  Nothing.", "Note for the log:", machine.start().note()]
}

test "the warning is given once, and only while there's something left to ask" {
  expect transcript("?\n".repeat(14)).count(line => line == warning) == 1
  expect transcript("{unsure_of_sticky}maybe\nundo\n?\n").count(line => line == warning) == 1
  expect not transcript("green\nindoors\n3\n8\nyes\n?\n").has(warning)
}

import system { FakeLog, FakeStdin, FakeStdout }

fn transcript(typed: Str) -> List<Text> {
  var stdout = FakeStdout.new()
  code = with Console = edit stdout, Stdin = FakeStdin.new(typed), Log = FakeLog.new() { main() }
  expect code == 0
  stdout.out.utf8_lossy().lines().map(line => Text(line))
}

test "aphids are found in six of the fourteen questions" {
  expect transcript("green\nindoors\n3\n6\ny\ny\n")[1..] == [
    "How do the leaves look? (green, yellow, brown, spotted, dusty)",
    "Where does it grow? (indoors, outdoors)",
    "How many times a week is it watered? (0 to 21)",
    "How many hours of sun does it get a day? (0 to 24)",
    "Are the leaves sticky? (yes, no)",
    "Are there small insects on the new shoots? (yes, no)",
    "  Found: Aphids: wash them off.",
    "After 6 replies:",
    "  Aphids: wash them off.",
  ]
}

test "a bad answer is explained, and a good one can be taken back" {
  expect transcript("blue\ndusty\nundo\n")[1..] == [
    "How do the leaves look? (green, yellow, brown, spotted, dusty)",
    "  Sorry, \"blue\" isn't one of that question's options.",
    "How do the leaves look? (green, yellow, brown, spotted, dusty)",
    "  Found: Mildew: thin it out, to let air in.",
    "Where does it grow? (indoors, outdoors)",
    "  Taken back: Mildew: thin it out, to let air in.",
    "How do the leaves look? (green, yellow, brown, spotted, dusty)",
    "After 0 replies:",
    "  Nothing was found.",
  ]
}

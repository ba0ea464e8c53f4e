// Runs the demo for its tests, and divides what it prints into named parts.

import system { FakeEnv, FakeLog, FakeStdin, FakeStdout }
import ./main as demo

pub data Run { code: u8, lines: List<Text>, logged: List<Text> }

// Every line that's printed is in one of these, apart from the heading above the note.
pub data Transcript {
  // What a ring-back lists before its instructions.
  opening: List<Text>,
  instructions: Text,
  // The prompts, and what's said after each line that's typed.
  dialogue: List<Text>,
  closing: Closing,
}

pub data Closing {
  heading: Text,
  conclusions: List<Text>,
  // What's still possible and what's to check, with their headings.
  lists: List<Text> = [],
  note: Text? = none,
}

pub fn run(typed: Str, arguments: List<Text>) -> Run {
  var stdout = FakeStdout.new(), log = FakeLog.new()
  code = with Console = edit stdout,
      Stdin = FakeStdin.new(typed),
      Log = edit log,
      Env = FakeEnv { arguments } {
    demo.main()
  }

  Run { code, lines: stdout.out.utf8_lossy().lines().map(line => Text(line)), logged: log.lines }
}

pub fn new_call(typed: Str) -> Transcript {
  transcript = transcript_of(run(typed, []))
  expect transcript.opening.is_empty()
  transcript
}

pub fn ring_back(note: Str, typed: Str) -> Transcript { transcript_of(run(typed, [note])) }

pub fn note_after(typed: Str) -> Text {
  new_call(typed).closing.note else panic("the call leaves a rule open")
}

fn transcript_of(ran: Run) -> Transcript {
  expect ran.code == 0
  (opening, after_opening) = split_before(ran.lines, "Type ")
  (dialogue, after_dialogue) = split_before(after_opening[1..], "After ")
  (conclusions, follow_up) = split_before(after_dialogue[1..], "Still possible:")
  (lists, logged) = split_before(follow_up, "Note for the log:")
  note: Text? = match logged {
    [] => none
    ["Note for the log:", line] => line
    else => panic("the note is the last line")
  }

  closing = Closing { heading: after_dialogue[0], conclusions, lists, note }
  Transcript { opening, instructions: after_opening[0], dialogue, closing }
}

// Splits the lines before the first that has this start, or else at their end.
pub fn split_before(lines: [Text], start: Str) -> ([Text], [Text]) {
  at = lines.find_where(line => line.starts_with(start)) else lines.size
  (lines[..at], lines[at..])
}

// A new call at the demo. Calls that start from a note are in ring_back.tests.

import random
import ./lines {
  all_clear, aphids, first_four, four_healthy_answers, insects, leaves, mildew, mites, no_such_line,
  nothing_found, place, root_rot, smell, sticky, sun, three_problems, too_much_water,
  unsure_of_sticky, waiting, warning, waterings, webs, wilting, wrong_kind,
}
import ./model { line_for, lines_for, random_call }
import ./transcript { Closing, new_call, note_after }

const all_clear_closing = Closing { heading: "After 5 replies:", conclusions: ["  {all_clear}"] }
const aphids_closing = Closing { heading: "After 6 replies:", conclusions: ["  {aphids}"] }

const aphids_stuck: List<Text> = [
  "Still possible:",
  "  {aphids} (stuck)",
  "To check:",
  "  Are the leaves sticky?",
  "    {aphids}",
]

// Answers and conclusions

test "aphids are found in six of the fourteen questions" {
  call = new_call("green\nindoors\n3\n6\ny\ny\n")
  expect call.dialogue == first_four + [sticky, insects, "  Found: {aphids}", waiting]
  expect call.closing == aphids_closing
}

test "an answer can be spelled loosely, and one that doesn't fit is explained" {
  call = new_call("yes\n3\n  GREEN \nIndoors\n22\n3.5\n+3\n008\nN\nstop\n")
  expect call.dialogue == [
    leaves,
    "  Sorry, \"yes\" isn't one of that question's options.",
    leaves,
    "  Sorry, \"3\" isn't one of that question's options.",
    leaves,
    place,
    waterings,
    "  Sorry, the answer has to be from 0 to 21.",
    waterings,
    wrong_kind,
    waterings,
    sun,
    sticky,
    "  Found: {all_clear}",
    waiting,
  ]

  expect call.closing == all_clear_closing
}

test "conclusions are announced as they're found, and listed at the end in the rules' order" {
  call = new_call(three_problems)
  expect call.dialogue == [
    leaves,
    place,
    waterings,
    "  Found: {too_much_water}",
    sun,
    wilting,
    sticky,
    webs,
    "  Found: {mites}",
    insects,
    smell,
    "  Found: {root_rot}",
    waiting,
  ]

  expect call.closing.heading == "After 9 replies:"
  expect call.closing.conclusions == ["  {too_much_water}", "  {root_rot}", "  {mites}"]
  expect call.closing.lists == aphids_stuck and call.closing.note is not none
}

test "a call that rules everything out ends with the all-clear alone" {
  call = new_call("{four_healthy_answers}no\n")
  expect call.dialogue == first_four + [sticky, "  Found: {all_clear}", waiting]
  expect call.closing == all_clear_closing
}

test "a spotted, wilting plant in soggy soil isn't told to carry on" {
  expect new_call("spotted\nindoors\n1\n3\nyes\nyes\nno\nno\nno\nstop\n").closing
    == Closing { heading: "After 9 replies:", conclusions: ["  {all_clear}"] }
}

test "a plant that looks ill always gets a remedy, or is sent to an adviser" (seed: u32) {
  var rng = random.new(seed)
  machine = Machine.new(garden.rulebook())
  remedies = machine.rules().map(rule => "  {machine.conclusion(rule)}")
  replies = random_call(edit rng, machine)
  looks_ill = replies.any(((question, answer)) => match machine.card(question).prompt {
    "How do the leaves look?" => answer != :choice("green")
    "Is it wilting?" => answer == :yes
    else => false
  })

  if looks_ill {
    advice = new_call(lines_for(replies)).closing.conclusions[0]
    expect remedies.has(advice) or advice.contains("ask an adviser")
  }
}

test "the warning is given once, and only while there's something left to ask" {
  for typed in ["?\n".repeat(14), "{unsure_of_sticky}maybe\nundo\n?\n"] {
    expect new_call(typed).dialogue.count(line => line == warning) == 1
  }

  expect not new_call("{four_healthy_answers}yes\n?\n").dialogue.has(warning)
}

// Taking a reply back

test "a bad answer is explained, and a good one can be taken back" {
  call = new_call("blue\ndusty\nundo\n")
  expect call.dialogue == [
    leaves,
    "  Sorry, \"blue\" isn't one of that question's options.",
    leaves,
    "  Found: {mildew}",
    place,
    "  Taken back: {mildew}",
    leaves,
  ]

  expect call.closing == new_call("").closing
}

test "a mistyped last reply can be taken back" {
  call = new_call("{four_healthy_answers}n\nundo\nyes\nyes\nmaybe\n\nundo\n")
  expect call.dialogue
    == first_four + [
      sticky,
      "  Found: {all_clear}",
      waiting,
      "  Taken back: {all_clear}",
      sticky,
      insects,
      "  Found: {aphids}",
      waiting,
      waiting,
    ]

  expect call.closing == aphids_closing
}

test "no reply ends a call, and each can be taken back" (seed: u32) {
  var rng = random.new(seed), typed = ""
  for (_, answer) in random_call(edit rng, Machine.new(garden.rulebook())) {
    expect new_call("{typed}{line_for(answer)}undo\n").closing == new_call(typed).closing
    typed.add(line_for(answer))
  }
}

test "a call with no note has no lines to change" {
  call = new_call("green\nchange 1\n")
  expect not call.instructions.contains("change")
  expect call.dialogue == [leaves, place, no_such_line, place]
  expect call.closing == new_call("green\n").closing
}

// Ending a call

test "with nothing left to ask, stop, an empty line or the end of the input ends the call" {
  ending = each("stop\nundo\n", "\nundo\n", "\r\nundo\n", " \nundo\n", "")
  call = new_call("{four_healthy_answers}no\n{each("?", "yes", "stop it")}\n{ending}")
  expect call.dialogue == first_four + [sticky, "  Found: {all_clear}", waiting, waiting]
  expect call.closing == all_clear_closing
}

test "an empty line at a question doesn't end the call" {
  expect new_call("\ngreen\n").closing.heading == "After 1 reply:"
}

test "a call can be stopped at its first question, or by the end of the input" {
  machine = Machine.new(garden.rulebook())
  open = machine.rules().map(rule => "  {machine.conclusion(rule)} (within reach)")
  call = new_call(each("stop\n", " STOP\n", ""))
  expect call.dialogue == [leaves]
  expect call.closing == Closing {
    heading: "After 0 replies:",
    conclusions: [nothing_found],
    lists: ["Still possible:"] + open + ["To check:", "  Nothing."],
    note: machine.start().note(),
  }
}

test "a call that's stopped early doesn't get the all-clear" {
  call = new_call("green\nstop\n")
  expect call.dialogue == [leaves, place]
  expect call.closing.heading == "After 1 reply:" and call.closing.conclusions == [nothing_found]
  expect call.closing.lists.last_items(2) == ["To check:", "  Nothing."]
  expect call.closing.note is not none
}

test "a call that's stopped ends with both lists and the note" {
  call = new_call("{unsure_of_sticky}stop\nyes\n")
  note = note_after(unsure_of_sticky)
  expect call.dialogue == first_four + [sticky, warning, insects]
  expect call.closing == Closing {
    heading: "After 5 replies:",
    conclusions: [nothing_found],
    lists: aphids_stuck,
    note,
  }

  machine = Machine.new(garden.rulebook())
  taken = machine.take_up(note)
  expect machine.questions().filter_map(question => taken.call.reply_to(question))
    == [:choice("green"), :choice("indoors"), :number(3), :number(8), :unsure]
}

test "a call that runs out of questions with a rule open doesn't get the all-clear" {
  call = new_call("{unsure_of_sticky}yes\n")
  expect call.dialogue == first_four + [sticky, warning, insects, waiting]
  expect call.closing.heading == "After 6 replies:" and call.closing.conclusions == [nothing_found]
  expect call.closing.lists == aphids_stuck and call.closing.note is not none
}

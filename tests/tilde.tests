// Notes with a `~`, which is encoded in a new note and bare in some that the log already has.

import helpline { Consultation, Machine, Rulebook, TakenUp }

fn trends() -> Machine {
  var book = Rulebook.new()
  _ = book.choice("Trend?", ["up", "down", "~", "~root"])
  _ = book.yes_no("Sticky?")
  Machine.new(book)
}

fn call_with(trend: Str) -> Consultation {
  machine = trends()
  var call = machine.start()
  call.reply(machine.questions()[0], :choice(trend))
  call.reply(machine.questions()[1], :yes)
  call
}

test "a new note has no tilde, and is taken up with both replies" {
  call = call_with(each("~", "~root"))
  expect not call.note().has('~')
  expect trends().take_up(call.note()) == TakenUp { call, dropped: [] }
}

const logged = "helpline1/Trend%3F=choice:~/Sticky%3F=yes@12c6b726"

test "a note in the log with a bare tilde is still taken up, whole or wrapped" {
  at = each(0..=logged.size)
  taken = trends().take_up("{logged[..at]}{each("", "\r\n  ")}{logged[at..]}")
  expect taken == TakenUp { call: call_with("~"), dropped: [] }
  expect taken.call.note() == call_with("~").note()
}

test "a note with a bare tilde is refused if it's cut short or changed" {
  machine = trends()
  for at in 0..logged.size {
    expect machine.take_up(logged[..at]) fails :bad_note
    for code in 0..256 {
      changed = "{logged[..at]}{Char(u8(code))}{logged[at + 1..]}"
      if changed != logged { expect machine.take_up(changed) fails :bad_note }
    }
  }
}

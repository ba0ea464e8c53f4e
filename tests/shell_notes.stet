// Prints notes for test/shell.sh to paste. Their option begins with each ASCII character in turn.
//
// This isn't beside that script because `stet test --scripts` runs every program in test/ as a
// script of its own, and this one checks nothing.

import helpline { Machine, Rulebook }

fn main() {
  for code in 0..128 {
    for option in ["{Char(u8(code))}", "{Char(u8(code))}root"] {
      var book = Rulebook.new()
      (trend, sticky) = (book.choice("Trend?", [option]), book.yes_no("Sticky?"))
      var call = Machine.new(book).start()
      call.reply(trend, :choice(option))
      call.reply(sticky, :yes)
      Console.print(call.note())
    }
  }
}

// The words in which a refusal is shown.

import helpline { Refusal }
import ./sample { call_after, sample_rulebook, sticky }

fn refusal_of(attempt: fn() fails Refusal) -> Text? {
  attempt() catch refusal { return "{refusal}" }
  none
}

test "a rulebook says why it refuses a question or an all-clear" {
  var book = sample_rulebook("All well")
  expect refusal_of(() => _ = book.yes_no("Sticky?")) == "\"Sticky?\" was given twice"
  expect refusal_of(() => _ = book.number("Days?", 1, 0)) == "no answer could fit that"
  expect refusal_of(() => book.all_clear("Fine")) == "this rulebook already has an all-clear"
}

test "a call says why it refuses a second reply" {
  var call = call_after([(sticky, :yes)])
  expect refusal_of(() => _ = call.reply(sticky, :no)) == "that question already has a reply"
}

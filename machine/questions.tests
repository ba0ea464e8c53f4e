fn colors() -> Kind { :choice(["green", "yellow"]) }
fn days() -> Kind { :number(Range { low: 1, high: 7 }) }

test "an answer that fits is encoded as a number" {
  expect Kind.yes_no.encode(:no) == 0 and Kind.yes_no.encode(:yes) == 1
  expect colors().encode(:choice("yellow")) == 1
  expect days().encode(:number(1)) == 1 and days().encode(:number(7)) == 7
}

test "being unsure fits any question, and has no code" {
  expect each(Kind.yes_no, colors(), days()).encode(:unsure) is none
}

test "an answer that doesn't fit is refused" {
  expect Kind.yes_no.encode(each(Answer.number(1), :choice("yes"))) fails :wrong_kind
  expect colors().encode(each(Answer.yes, :number(0))) fails :wrong_kind
  expect days().encode(each(Answer.no, :choice("1"))) fails :wrong_kind
  expect colors().encode(:choice("Green")) fails :unknown_option("Green")
  expect days().encode(:number(each(0, 8))) fails :out_of_range(1, 7)
}

test "every code is among its kind's codes" (kind: Kind, answer: Answer) {
  code = kind.encode(answer) catch _ { return }
  if code is some(number) { expect kind.codes().has(number) }
}

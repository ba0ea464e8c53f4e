// These need the format's own reader and writer. The other tests of notes are in tests/notes.tests.

test "a tilde is written encoded, and is also read bare" {
  replies = [Saved { prompt: "~3 days?", answer: :choice("~") }]
  expect read_note("helpline1/~3+days%3F=choice:~@2c040050") == replies
  expect write_note(replies) == "helpline1/%7E3+days%3F=choice:%7E@88a54db0"
}

test "a note has no whitespace, and nothing that a shell would interpret" (replies: List<Saved>) {
  expect write_note(replies).bytes
    .all(byte => byte.is_letter() or byte.is_digit() or "%+-./:=@_".has(byte))
}

test "any replies read back, unless two have one prompt" (replies: List<Saved>) {
  is_repeated = Set.of(replies.map(reply => reply.prompt)).size < replies.size
  expect read_note(write_line(replies, each(Tilde.all)))
    == if is_repeated { none } else { some(replies) }
}

test "a right checksum doesn't make a note of what was never written" {
  body = each(
    "",
    "helpline2/Wet=yes",
    "helpline1/",
    "helpline1/Wet",
    "helpline1/Wet=maybe",
    "helpline1/Wet=yes/Wet=no",
    "helpline1/Wet=yes/%57et=no",
    "helpline1/%FF=yes",
    "helpline1/Wet%=yes",
    "helpline1/~=choice:%7E",
    "helpline1/%7e=yes",
    "helpline1/Days=number:9223372036854775808",
  )

  expect read_note("{body}@{Int(crc.crc32(0, body)).hex(8)}") is none
}

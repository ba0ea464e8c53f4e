// Notes stay in the helpline's log, so this spelling mustn't change. The checksums are zlib's.
const sample = "helpline1/Is+it+50%25+dry%3F%0A=yes/a%2Fb%3Dc%40d%2Be=no/=unsure/Caf%C3%A9=choice:a%3Ab+c/Cold=number:-5@56b4b793"

const sample_replies: List<Saved> = [
  Saved { prompt: "Is it 50% dry?\n", answer: :yes },
  Saved { prompt: "a/b=c@d+e", answer: :no },
  Saved { prompt: "", answer: :unsure },
  Saved { prompt: "Café", answer: :choice("a:b c") },
  Saved { prompt: "Cold", answer: :number(-5) },
]

test "the format, worked by hand" {
  expect write_note([]) == "helpline1@cf7ce9aa"
  expect write_note(sample_replies) == sample
}

test "a tilde is written encoded, and is also read bare" {
  replies = [Saved { prompt: "~3 days?", answer: :choice("~") }]
  expect read_note("helpline1/~3+days%3F=choice:~@2c040050") == replies
  expect write_note(replies) == "helpline1/%7E3+days%3F=choice:%7E@88a54db0"
}

test "a note has no whitespace, and nothing that a shell would interpret" (replies: List<Saved>) {
  expect write_note(replies).bytes
    .all(byte => byte.is_letter() or byte.is_digit() or "%+-./:=@_".has(byte))
}

test "a note reads back, whatever spaces and line breaks are around it or inside it" {
  space = each("", " ", "\r\n", "\t \n", "\u{a0}", "\u{2028}")
  for at in 0..=sample.size {
    expect read_note("{sample[..at]}{space}{sample[at..]}") == sample_replies
  }
}

test "any replies read back, unless two have one prompt" (replies: List<Saved>) {
  is_repeated = Set.of(replies.map(reply => reply.prompt)).size < replies.size
  expect read_note(write_note(replies, each(Tilde.all)))
    == if is_repeated { none } else { some(replies) }
}

test "a note that's cut short, or has a character changed, added or lost, is refused" {
  for at in 0..sample.size {
    (before, after) = (sample[..at], sample[at + 1..])
    expect read_note(before) is none and read_note(before + after) is none
    for code in 0..256 {
      char = Char(u8(code))
      if code != sample[at] { expect read_note("{before}{char}{after}") is none }
      is_whitespace = code is 9..=13 | 32 | 0x85 | 0xa0
      expect read_note("{before}{char}{sample[at..]}")
        == if is_whitespace { some(sample_replies) } else { none }
    }
  }
}

test "a right checksum doesn't make a note of what was never written" {
  body = each(
    "",
    "helpline2/Wet=yes",
    "helpline1/",
    "helpline1/Wet",
    "helpline1/Wet=maybe",
    "helpline1/Wet=yes/Wet=no",
    "helpline1/Wet=yes/%57et=no",
    "helpline1/%FF=yes",
    "helpline1/Wet%=yes",
    "helpline1/~=choice:%7E",
    "helpline1/%7e=yes",
    "helpline1/Days=number:9223372036854775808",
  )

  expect read_note("{body}@{Int(crc.crc32(0, body)).hex(8)}") is none
}

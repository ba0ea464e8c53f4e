// Notes stay in the helpline's log, so this spelling mustn't change. The checksums are zlib's.
const sample = "helpline1/Is+it+50%25+dry%3F%0A=yes/a%2Fb%3Dc%40d%2Be=no/=unsure/Caf%C3%A9=choice:a%3Ab+c/Cold=number:-5@56b4b793"

const sample_replies: List<Saved> = [
  Saved { prompt: "Is it 50% dry?\n", answer: :yes },
  Saved { prompt: "a/b=c@d+e", answer: :no },
  Saved { prompt: "", answer: :unsure },
  Saved { prompt: "Café", answer: :choice("a:b c") },
  Saved { prompt: "Cold", answer: :number(-5) },
]

test "the format, worked by hand" {
  expect write_note([]) == "helpline1@cf7ce9aa"
  expect write_note(sample_replies) == sample
}

test "a note has nothing that a log would wrap or a shell interpret" (replies: List<Saved>) {
  expect write_note(replies).bytes
    .all(byte => byte.is_letter() or byte.is_digit() or "%+-./:=@_~".has(byte))
}

// How a note is spelled, and why it reads back. None of this is compiled.

part of note

internal spec fn note_of(replies: [Saved]) -> [u8] {
  body_of(replies) + "@" + checksum_of(body_of(replies))
}

spec fn checksum_of(body: [u8]) -> [u8] {
  codec.hex_of(big_endian_bytes(Int(crc.crc32_of(0, body)), 4)).bytes
}

spec fn body_of(replies: [Saved]) -> [u8] {
  claim every byte in result { byte == '/' or is_in_field(byte) }

  last = replies.last() else return heading.bytes
  body_of(replies[..replies.size - 1]) + "/" + field_of(last)
}

spec fn field_of(reply: Saved) -> [u8] {
  claim every byte in result { is_in_field(byte) }

  escaped(reply.prompt) + "=" + spelled(reply.answer)
}

spec fn spelled(answer: Answer) -> [u8] {
  claim every byte in result { is_in_field(byte) }

  match answer {
    :yes => "yes".bytes
    :no => "no".bytes
    :unsure => "unsure".bytes
    :choice(option) => "choice:".bytes + escaped(option)
    :number(number) => "number:".bytes + signed_decimal(number)
  }
}

spec fn escaped(words: [u8]) -> [u8] {
  claim every byte in result { is_in_field(byte) and byte != '=' }
  claim result.percent_decoded(true) == some(words)

  words.percent_encoded(unescaped, true)
}

// Printable ASCII, apart from the space and the two separators.
spec fn is_in_field(byte: u8) -> Bool { '!' <= byte <= '~' and byte != '/' and byte != '@' }

internal spec fn are_distinct(replies: [Saved]) -> Bool {
  every later in 0..replies.size {
    every earlier in 0..later { replies[earlier].prompt != replies[later].prompt }
  }
}

// A note has no space or line break in it.
internal proof fn note_is_plain(replies: [Saved]) {
  claim every byte in note_of(replies) { '!' <= byte <= '~' }

  codec.hex_digits_match_bytes(big_endian_bytes(Int(crc.crc32_of(0, body_of(replies))), 4))
}

proof fn note_splits(replies: [Saved]) {
  spec fields = note_of(replies).cut('@').0.parts('/')

  claim fields.size == replies.size + 1
    and every at, reply in replies { fields[at + 1] == field_of(reply) }

  cut_join(body_of(replies), '@', checksum_of(body_of(replies)))
  body_splits(replies)
}

proof fn body_splits(replies: [Saved]) {
  decreases replies.size

  spec fields = body_of(replies).parts('/')

  claim fields.size == replies.size + 1
    and every at, reply in replies { fields[at + 1] == field_of(reply) }

  if replies.last() is some(last) {
    body_splits(replies[..replies.size - 1])
    parts_join(body_of(replies[..replies.size - 1]), '/', field_of(last))
  } else {
    parts_one(heading.bytes, '/')
  }
}

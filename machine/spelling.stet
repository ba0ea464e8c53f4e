// How a note is spelled, and why it reads back. None of this is compiled.

part of note

internal spec fn note_of(replies: [Saved], tilde: Tilde) -> [u8] {
  body_of(replies, tilde) + "@" + checksum_of(body_of(replies, tilde))
}

internal spec fn is_note_of(text: [u8], replies: [Saved]) -> Bool {
  text == note_of(replies, :encoded) or text == note_of(replies, :bare)
}

spec fn checksum_of(body: [u8]) -> [u8] {
  codec.hex_of(big_endian_bytes(Int(crc.crc32_of(0, body)), 4)).bytes
}

spec fn body_of(replies: [Saved], tilde: Tilde) -> [u8] {
  claim every byte in result { byte == '/' or is_in_field(byte, tilde) }

  last = replies.last() else return heading.bytes
  body_of(replies[..replies.size - 1], tilde) + "/" + field_of(last, tilde)
}

spec fn field_of(reply: Saved, tilde: Tilde) -> [u8] {
  claim every byte in result { is_in_field(byte, tilde) }

  encoded_words(reply.prompt, tilde) + "=" + spelled(reply.answer, tilde)
}

spec fn spelled(answer: Answer, tilde: Tilde) -> [u8] {
  claim every byte in result { is_in_field(byte, tilde) }

  match answer {
    :yes => "yes".bytes
    :no => "no".bytes
    :unsure => "unsure".bytes
    :choice(option) => "choice:".bytes + encoded_words(option, tilde)
    :number(number) => "number:".bytes + signed_decimal(number)
  }
}

spec fn encoded_words(words: [u8], tilde: Tilde) -> [u8] {
  claim every byte in result { is_in_field(byte, tilde) and byte != '=' }
  claim result.percent_decoded(true) == some(words)

  words.percent_encoded(literal_characters(tilde), true)
}

spec fn is_in_field(byte: u8, tilde: Tilde) -> Bool {
  (is_safe_in_shell(byte) and byte != '/' and byte != '@') or (byte == '~' and tilde is :bare)
}

// A text without its spaces, tabs and line breaks.
internal spec fn unwrapped(text: Str) -> [u8] {
  claim if every byte in text.bytes { '!' <= byte <= '~' } { result == text.bytes }

  text.chars.remaining().flat_map(char => if char.is_space() { [] } else { "{char}".bytes })
}

// Whether bash and dash take a byte as it is in an argument or a variable's value, with no quotes.
internal spec fn is_safe_in_shell(byte: u8) -> Bool {
  byte is 'a'..='z' | 'A'..='Z' | '0'..='9' | '%' | '+' | ',' | '-' | '.' | '/' | ':' | '=' | '@'
    | '_'
}

internal spec fn are_distinct(replies: [Saved]) -> Bool {
  every later in 0..replies.size {
    every earlier in 0..later { replies[earlier].prompt != replies[later].prompt }
  }
}

// Whether a text is a note that's cut short, or has one character changed to another that's visible
// ASCII.
internal spec fn is_damaged(text: [u8], whole: [u8]) -> Bool {
  (text.size < whole.size and text.is_prefix_of(whole)) or any at, byte in text {
    at < whole.size
      and byte != whole[at]
      and '!' <= byte <= '~'
      and text == whole.with_item_at(at, byte)
  }
}

// A new note has no whitespace in it, and nothing that a shell would interpret.
internal proof fn note_is_plain(replies: [Saved]) {
  claim every byte in note_of(replies, :encoded) { is_safe_in_shell(byte) }
}

proof fn note_splits(replies: [Saved], tilde: Tilde) {
  spec fields = note_of(replies, tilde).cut('@').0.parts('/')

  claim fields.size == replies.size + 1
    and every at, reply in replies { fields[at + 1] == field_of(reply, tilde) }

  body_splits(replies, tilde)
}

proof fn body_splits(replies: [Saved], tilde: Tilde) {
  decreases replies.size

  spec fields = body_of(replies, tilde).parts('/')

  claim fields.size == replies.size + 1
    and every at, reply in replies { fields[at + 1] == field_of(reply, tilde) }

  if replies.last() is some(last) { body_splits(replies[..replies.size - 1], tilde) }
}

// No note is a damaged copy of another, whichever way each spells a tilde. These are their bodies.
proof fn damage_shows(first: [u8], second: [u8]) {
  require not first.has('@')

  spec whole = first + "@" + checksum_of(first)
  spec text = second + "@" + checksum_of(second)

  claim not is_damaged(text, whole)

  // A note's only `@` is nine bytes from its end, so a shorter one would have it too early.
  prove not (text.size < whole.size and text.is_prefix_of(whole))

  prove every at, byte in text {
    if at < whole.size and text == whole.with_item_at(at, byte) { byte == whole[at] }
  } by {
    change_shows(first, second, at, byte)
  }
}

proof fn change_shows(first: [u8], second: [u8], at: Int, byte: u8) {
  spec whole = first + "@" + checksum_of(first)

  require 0 <= at < whole.size, second + "@" + checksum_of(second) == whole.with_item_at(at, byte)

  claim byte == whole[at]

  if at < first.size {
    // The change is in the body.
    prove second == first.with_item_at(at, byte)
    codec.hex_round_trip(big_endian_bytes(Int(crc.crc32_of(0, second)), 4))

    // The two checksums are the same, which a changed byte never leaves them.
    crc.crc32_shows_change(0, first, at, byte)
  }
}

// A consultation's replies as one line of text:
//
//     helpline1/Leaves%3F=choice:pale+green/Waterings%3F=number:3/Soggy%3F=unsure@a4acd21b
//
// A reply is saved by its words and never by a position, so it can outlive its rulebook. Words are
// percent-encoded, which leaves no whitespace, and nothing for a shell to interpret. Notes stay in
// the log, so a new format needs a new heading, and this one still has to be read.

part spelling

import codec
import crc
import ./questions { Answer }

internal data Saved { prompt: Text, answer: Answer }

const heading = "helpline1"

// A note is written with `~` encoded, since a shell can take it for a home folder. The log also has
// notes in which it's bare, under the same heading, and those still have to be read. A line is only
// accepted if writing its replies gives that line again, so `write_line` can spell it both ways.
internal type Tilde = encoded | bare

const literal_in_old_notes =
  ascii_set_where(byte => byte is 'a'..='z' | 'A'..='Z' | '0'..='9' | '-' | '.' | '_' | '~')

const literal_in_new_notes = literal_in_old_notes.without("~")

// Returns the characters of a prompt or an option that stand for themselves.
fn literal_characters(tilde: Tilde) -> AsciiSet {
  if tilde is :bare { literal_in_old_notes } else { literal_in_new_notes }
}

internal fn write_note(replies: [Saved]) -> Text {
  claim result == note_of(replies, :encoded)

  write_line(replies, :encoded)
}

// The only `@` is followed by exactly eight digits, so a note that's cut short is never another
// note. Nor is one with a changed character, which a CRC always shows.
fn write_line(replies: [Saved], tilde: Tilde) -> Text {
  claim result == note_of(replies, tilde)

  var body = Text(heading)
  for done, reply in replies {
    invariant body == body_of(replies[..done], tilde)

    body.add("/{write_reply(reply, tilde)}")
  }

  "{body}@{codec.hex(crc.crc32(0, body).be_bytes())}"
}

fn write_reply(reply: Saved, tilde: Tilde) -> Text {
  claim result == field_of(reply, tilde)

  "{encode_words(reply.prompt, tilde)}={write_answer(reply.answer, tilde)}"
}

fn write_answer(answer: Answer, tilde: Tilde) -> Text {
  claim result == spelled(answer, tilde)

  match answer {
    :yes => "yes"
    :no => "no"
    :unsure => "unsure"
    :choice(option) => "choice:{encode_words(option, tilde)}"
    :number(number) => "number:{number}"
  }
}

fn encode_words(words: Str, tilde: Tilde) -> Text {
  words.percent_encode(literal_characters(tilde), space_is_plus: true)
}

// Returns none unless the text is a whole note, apart from any spaces, tabs and line breaks.
internal fn read_note(text: Str) -> List<Saved>? {
  claim if result is some(replies) {
    are_distinct(replies) and is_note_of(unwrapped(text), replies)
  }

  claim every replies: List<Saved> {
    if are_distinct(replies) and is_note_of(unwrapped(text), replies) { result == replies }
  }

  claim every replies: List<Saved>, tilde: Tilde {
    if is_damaged(unwrapped(text), note_of(replies, tilde)) { result is none }
  } by {
    if result is some(found) {
      damage_shows(body_of(replies, tilde), body_of(found, :encoded))
      damage_shows(body_of(replies, tilde), body_of(found, :bare))
    }
  }

  // Most notes come as they were written, and needn't be copied.
  if text.bytes.all(byte => '!' <= byte <= '~') { return read_line(text) }

  // A note has no whitespace of its own, so any that it has gained can go.
  var line = ""
  for char in text.chars {
    if not char.is_space() { line.push_char(char) }
  }

  read_line(line)
}

fn read_line(line: Str) -> List<Saved>? {
  claim if result is some(replies) { are_distinct(replies) and is_note_of(line, replies) }
  claim every written: List<Saved> {
    if are_distinct(written) and is_note_of(line, written) { result == written }
  }

  fields = line.cut('@').0.split('/').list()
  prove every written: List<Saved>, tilde: Tilde {
    if line == note_of(written, tilde) {
      fields.size == written.size + 1
        and every at, reply in written { fields[at + 1] == field_of(reply, tilde) }
    }
  } by {
    note_splits(written, tilde)
  }

  var replies = List<Saved>(), prompts = Set<Text>()
  for done, field in fields[1..] {
    invariant replies.size == done and prompts.size == done
    invariant every at, prompt in prompts.keys() { prompt == replies[at].prompt }
    invariant every written: List<Saved> {
      if is_note_of(line, written) { replies == written[..done] }
    }

    reply = try read_reply(field)
    if not prompts.add(reply.prompt) { return none }
    replies.push(reply)
  }

  // This checks the heading, the checksum and the spelling of all that's between them.
  is_note = write_line(replies, :encoded) == line or write_line(replies, :bare) == line
  if is_note { replies } else { none }
}

fn read_reply(field: Str) -> Saved? {
  claim every reply: Saved, tilde: Tilde {
    if field == field_of(reply, tilde) { result == reply }
  }

  (prompt, answer) = field.cut('=')
  Saved { prompt: try decode_words(prompt), answer: try read_answer(try answer) }
}

fn read_answer(text: Str) -> Answer? {
  claim every answer: Answer, tilde: Tilde {
    if text == spelled(answer, tilde) { result == answer }
  }

  if text.strip_prefix("choice:") is some(option) { return :choice(try decode_words(option)) }
  if text.strip_prefix("number:") is some(digits) { return :number(try digits.to_int()) }

  match text {
    "yes" => :yes
    "no" => :no
    "unsure" => :unsure
    else => none
  }
}

fn decode_words(text: Str) -> Text? { text.percent_decode(plus_is_space: true) }

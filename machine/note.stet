// A consultation's replies as one line of text:
//
//     helpline1/Leaves%3F=choice:pale+green/Waterings%3F=number:3/Soggy%3F=unsure@a4acd21b
//
// A reply is saved by its words and never by a position, so it can outlive its rulebook. Words are
// percent-encoded, which leaves no whitespace, and nothing for a shell to interpret. Notes stay in
// the log, so a new format needs a new heading, and this one still has to be read.

part spelling

import codec
import crc
import ./questions { Answer }

internal data Saved { prompt: Text, answer: Answer }

const heading = "helpline1"

const unescaped =
  ascii_set_where(byte => byte is 'a'..='z' | 'A'..='Z' | '0'..='9' | '-' | '.' | '_' | '~')

// The only `@` is followed by exactly eight digits, so a note that's cut short is never another
// note. Nor is one with a changed character, which a CRC always shows.
internal fn write_note(replies: [Saved]) -> Text {
  claim result == note_of(replies)

  var body = Text(heading)
  for done, reply in replies {
    invariant body == body_of(replies[..done])

    body.add("/{write_reply(reply)}")
  }

  "{body}@{codec.hex(crc.crc32(0, body).be_bytes())}"
}

fn write_reply(reply: Saved) -> Text {
  claim result == field_of(reply)

  "{escape(reply.prompt)}={write_answer(reply.answer)}"
}

fn write_answer(answer: Answer) -> Text {
  claim result == spelled(answer)

  match answer {
    :yes => "yes"
    :no => "no"
    :unsure => "unsure"
    :choice(option) => "choice:{escape(option)}"
    :number(number) => "number:{number}"
  }
}

fn escape(words: Str) -> Text { words.percent_encode(unescaped, space_is_plus: true) }

// Returns none unless the text is a whole note, apart from any spaces, tabs and line breaks.
internal fn read_note(text: Str) -> List<Saved>? {
  claim if result is some(replies) {
    are_distinct(replies) and unwrapped(text) == note_of(replies)
  }

  claim every replies: List<Saved> {
    if are_distinct(replies) and unwrapped(text) == note_of(replies) { result == replies }
  }

  claim every replies: List<Saved> {
    if is_damaged(unwrapped(text), note_of(replies)) { result is none }
  } by {
    if result is some(found) { damage_shows(replies, found) }
  }

  // A note has no whitespace of its own, so any that it has gained can go.
  var line = ""
  for char in text.chars {
    if not char.is_space() { line.push_char(char) }
  }

  read_line(line)
}

fn read_line(line: Str) -> List<Saved>? {
  claim if result is some(replies) { are_distinct(replies) and line == note_of(replies) }
  claim every written: List<Saved> {
    if are_distinct(written) and line == note_of(written) { result == written }
  }

  fields = line.cut('@').0.split('/').list()
  prove every written: List<Saved> {
    if line == note_of(written) {
      fields.size == written.size + 1
        and every at, reply in written { fields[at + 1] == field_of(reply) }
    }
  } by {
    note_splits(written)
  }

  var replies = List<Saved>(), prompts = Set<Text>()
  for done, field in fields[1..] {
    invariant replies.size == done and prompts.size == done
    invariant every at, prompt in prompts.keys() { prompt == replies[at].prompt }
    invariant every written: List<Saved> {
      if line == note_of(written) { replies == written[..done] }
    }

    reply = try read_reply(field)
    if not prompts.add(reply.prompt) { return none }
    replies.push(reply)
  }

  // This checks the heading, the checksum and the spelling of all that's between them.
  if write_note(replies) == line { replies } else { none }
}

fn read_reply(field: Str) -> Saved? {
  claim every reply: Saved {
    if field == field_of(reply) { result == reply }
  }

  (prompt, answer) = field.cut('=')
  Saved { prompt: try unescape(prompt), answer: try read_answer(try answer) }
}

fn read_answer(text: Str) -> Answer? {
  claim every answer: Answer {
    if text == spelled(answer) { result == answer }
  }

  if text.strip_prefix("choice:") is some(option) { return :choice(try unescape(option)) }
  if text.strip_prefix("number:") is some(digits) { return :number(try digits.to_int()) }

  match text {
    "yes" => :yes
    "no" => :no
    "unsure" => :unsure
    else => none
  }
}

fn unescape(text: Str) -> Text? { text.percent_decode(plus_is_space: true) }

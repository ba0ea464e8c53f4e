// What a line that the volunteer types means. It has already been trimmed, and put in lower case.

import helpline { Answer, Kind, Refusal }

pub type Command =
  | stop
  | undo
  // Holds the number of a kept reply's line, or none if what followed wasn't a number.
  | change(Int?)
  | reply(Text)

// An empty line only ends a call when nothing is left to ask. At a question it's a reply.
pub fn parse_command(typed: Str, is_asking: Bool) -> Command {
  if typed == "stop" or (typed == "" and not is_asking) { return :stop }
  if typed == "undo" { return :undo }
  if typed.words().first() == "change" {
    return :change(typed.trim_prefix("change").trim().to_int())
  }

  :reply(typed)
}

// At a choice any word is taken for an option, even "yes" or "3". Elsewhere a word that's no answer
// at all gets the refusal for one of the wrong kind. The machine checks that the others fit.
pub fn parse_answer(typed: Str, kind: Kind) -> Answer {
  if typed == "?" { return :unsure }
  if kind is :choice(_) { return :choice(typed) }
  if typed.to_int() is some(number) { return :number(number) }

  match typed {
    "y" | "yes" => :yes
    "n" | "no" => :no
    else => fail Refusal.wrong_kind
  }
}

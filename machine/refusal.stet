// Why a method refused what it was given. A method that refuses changes nothing.

pub type Refusal =
  | unknown_question
  | unknown_condition
  | unknown_rule
  | already_replied
  | no_reply
  | wrong_kind
  | unknown_option(Text)
  // Holds the lowest and the highest answer that the question takes.
  | out_of_range(Int, Int)
  | no_possible_answer
  // Holds a prompt, an option or a conclusion that was given twice.
  | duplicate(Text)
  | second_all_clear
  | too_large
  | bad_note

pub Refusal is Shown {
  fn text(self) -> Text {
    match self {
      :unknown_question => "that question isn't in this rulebook"
      :unknown_condition => "that condition isn't in this rulebook"
      :unknown_rule => "that rule isn't in this rulebook"
      :already_replied => "that question already has a reply"
      :no_reply => "that question has no reply to withdraw"
      :wrong_kind => "that question takes another kind of answer"
      :unknown_option(option) => "\"{option}\" isn't one of that question's options"
      :out_of_range(low, high) => "the answer has to be from {low} to {high}"
      :no_possible_answer => "no answer could fit that"
      :duplicate(text) => "\"{text}\" was given twice"
      :second_all_clear => "this rulebook already has an all-clear"
      :too_large => "the rulebook doesn't fit in bytecode with 32-bit addresses"
      :bad_note => "that isn't a note, or it has been cut short or changed"
    }
  }
}

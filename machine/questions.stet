// What can be asked, and which answers fit. The machine itself only sees numbers: every answer is
// encoded as an Int, so that every test of an answer is a test of a range.

import ./refusal { Refusal }
import ./stamps { Stamp }

// Stands for a question. Its number is its position in its rulebook, counting from 0. Another
// rulebook refuses it, unless that has the same card in the same position.
pub type Question { pub readonly number: Size, internal stamp: Stamp }
Question is Ordered

// Both ends are included.
pub data Range { low: Int, high: Int }

pub type Kind = yes_no | choice(List<Text>) | number(Range)

// What a volunteer needs in order to ask a question.
pub data Card { prompt: Text, kind: Kind }

// `unsure` fits any question. It leaves the answer missing until a later one replaces it, but the
// question isn't asked again.
pub type Answer = yes | no | choice(Text) | number(Int) | unsure

const no_code = 0
internal const yes_code = 1

pub fn Range.has(self, number: Int) -> Bool { @low <= number <= @high }

internal fn Question.new(number: Size, card: Card) -> Question {
  claim result.number == number

  var stamp = Stamp.of_text(card.prompt)
  match card.kind {
    :yes_no => {}
    :choice(options) => for option in options { stamp = stamp.then(Stamp.of_text(option)) }
    :number(range) => stamp = stamp.then_number(range.low).then_number(range.high)
  }

  Question { number, stamp }
}

// Returns the range of the codes that answers to this kind of question can have.
internal fn Kind.codes(self) -> Range {
  match self {
    :yes_no => Range { low: no_code, high: yes_code }
    :choice(options) => Range { low: 0, high: options.size - 1 }
    :number(range) => range
  }
}

// Returns an answer's code, or none if the caller is unsure.
internal fn Kind.encode(self, answer: Answer) -> Int? fails Refusal {
  claim succeeds == @accepts(answer)
  claim if succeeds { (result is none) == (answer is :unsure) }
  claim if succeeds { result == @code_of(answer) }

  match answer {
    :unsure => none
    :yes | :no => {
      if self is not :yes_no { fail :wrong_kind }
      if answer is :yes { yes_code } else { no_code }
    }
    :choice(option) => {
      :choice(options) = self else fail :wrong_kind
      position = options.find(option) else fail :unknown_option(option)
      position
    }
    :number(number) => {
      :number(range) = self else fail :wrong_kind
      if not range.has(number) { fail :out_of_range(range.low, range.high) }
      number
    }
  }
}

// Whether an answer fits this kind of question. Only claims use this.
internal spec fn Kind.accepts(self, answer: Answer) -> Bool {
  answer is :unsure or match self {
    :yes_no => answer is :yes | :no
    :choice(options) => answer is :choice(option) and options.has(option)
    :number(range) => answer is :number(number) and range.low <= number <= range.high
  }
}

// The code of an answer that fits. Only claims use this.
internal spec fn Kind.code_of(self, answer: Answer) -> Int? {
  match answer {
    :unsure => none
    :yes => 1
    :no => 0
    :choice(option) => if self is :choice(options) { options.find(option) } else { none }
    :number(number) => number
  }
}

// Saving a call as a note, and taking it up again under whatever the rulebook has become.

part of consultation

pub data TakenUp {
  call: Consultation,
  // The note's other replies, in the order of the rulebook that it was written under.
  dropped: List<Dropped>,
}

pub data Dropped { prompt: Text, answer: Answer, reason: DropReason }

pub type DropReason = question_gone | other_kind | no_longer_allowed

pub DropReason is Shown {
  fn text(self) -> Text {
    match self {
      :question_gone => "the question is gone"
      :other_kind => "the question is of another kind now"
      :no_longer_allowed => "the question no longer allows that answer"
    }
  }
}

// Returns one line of text that holds every reply, to paste into the helpline's log. It has no
// spaces, or anything else that a shell would interpret, and doesn't depend on the order in which
// the replies came.
pub fn Consultation.note(self) -> Text {
  claim never panics
  claim result == note_of(saved_from(@book().cards, @replies), :encoded)
  claim every byte in result { is_safe_in_shell(byte) } by {
    note_is_plain(saved_from(@book().cards, @replies))
  }

  write_note(@saved_replies())
}

fn Consultation.saved_replies(self) -> List<Saved> {
  claim result == saved_from(@book().cards, @replies)

  var saved = List<Saved>()
  for number, reply in @replies {
    if reply is some(answer) {
      saved.push(Saved { prompt: @compiled.cards[number].prompt, answer })
    }
  }

  saved
}

// Makes a consultation from a note, which may have been written under another rulebook. Each reply
// goes to the question with exactly the same prompt, and is dropped unless it fits. Spaces, tabs
// and line breaks are ignored anywhere in the note.
pub fn Machine.take_up(self, note: Str) -> TakenUp fails Refusal {
  claim never panics

  // Every note is accepted, however it's wrapped, and nothing else is.
  claim every saved: List<Saved> {
    if are_distinct(saved) and is_note_of(unwrapped(note), saved) {
      succeeds and carries_over(result, saved, @book().cards)
    }
  }

  claim if succeeds {
    any saved: List<Saved> {
      is_note_of(unwrapped(note), saved) and carries_over(result, saved, @book().cards)
    }
  }

  claim every saved: List<Saved>, tilde: Tilde {
    if is_damaged(unwrapped(note), note_of(saved, tilde)) { fails :bad_note }
  }

  // The call is the one that any other way of entering the kept replies would give.
  claim if succeeds { identical(result.call.compiled, @compiled) }
  claim every afresh: Consultation {
    if succeeds
        and identical(afresh.compiled, @compiled)
        and afresh.replies == result.call.replies {
      result.call.state.is_same_as(afresh.state)
    }
  } by {
    replies_decide_the_state(result.call.state, afresh.state, @compiled.linked)
  }

  replies = read_note(note) else fail :bad_note
  var call = @start(), dropped = List<Dropped>()
  for done, saved in replies {
    invariant identical(call.compiled, @compiled)
    invariant keeps(call.replies, replies[..done], @book().cards)
    invariant drops(dropped, replies[..done], @book().cards)

    if call.restore(saved) is some(reason) {
      dropped.push(Dropped { prompt: saved.prompt, answer: saved.answer, reason })
    }
  }

  TakenUp { call, dropped }
}

// Enters a saved reply, or else returns why it can't be kept. It makes no report, since one for
// each reply would list the same conclusions again and again.
fn Consultation.restore(edit self, saved: Saved) -> DropReason? {
  proved require every number, card in @book().cards {
    if card.prompt == saved.prompt { @replies[number] is none }
  }

  claim identical(@compiled, old @compiled) and result == reason_to_drop(saved, @book().cards)
  claim every number, card in @book().cards {
    @replies[number] == if fits(saved, card) { some(saved.answer) } else { (old @replies)[number] }
  }

  index = @compiled.prompts.position(saved.prompt) else return :question_gone
  code = @compiled.cards[index].kind.encode(saved.answer) catch refusal {
    return if refusal is :wrong_kind { :other_kind } else { :no_longer_allowed }
  }

  @replies[index] = saved.answer
  @state.reply(@compiled.linked, u32(index), code)
  none
}

// What a caller who rings back relies on, whatever has become of the rulebook.
pub proof fn no_reply_goes_astray(earlier: Consultation, machine: Machine) {
  // The note is accepted.
  claim machine.take_up(earlier.note()) succeeds

  // A question has a reply exactly if one with its prompt had the same reply, and that still fits.
  claim every number, card in machine.book().cards {
    every answer: Answer {
      (machine.take_up(earlier.note()).call.replies[number] == answer)
        == (card.kind.accepts(answer) and any position, earlier_card in earlier.book().cards {
          earlier_card.prompt == card.prompt and earlier.replies[position] == answer
        })
    }
  }

  saved_are_distinct(earlier.book(), earlier.replies)
  all_are_saved(earlier.book().cards, earlier.replies)
}

// The claims above are written in terms of these definitions, which are never compiled.

// Each reply with its question's prompt, in the rulebook's order.
spec fn saved_from(cards: [Card], replies: [Answer?]) -> [Saved] {
  decreases replies.size

  claim result.size <= replies.size

  if replies.size == 0 { return [] }

  last = replies.size - 1
  earlier = saved_from(cards, replies[..last])
  if replies[last] is some(answer) and cards.get(last) is some(card) {
    earlier + [Saved { prompt: card.prompt, answer }]
  } else {
    earlier
  }
}

spec fn fits(saved: Saved, card: Card) -> Bool {
  card.prompt == saved.prompt and card.kind.accepts(saved.answer)
}

spec fn carries_over(taken: TakenUp, saved: [Saved], cards: [Card]) -> Bool {
  keeps(taken.call.replies, saved, cards) and drops(taken.dropped, saved, cards)
}

// Each saved reply that fits a question is its reply, and there are no others.
spec fn keeps(replies: [Answer?], saved: [Saved], cards: [Card]) -> Bool {
  replies.size == cards.size and every number, card in cards {
    (every each in saved {
      if fits(each, card) { replies[number] == each.answer }
    }) and (replies[number] is none or any each in saved { fits(each, card) })
  }
}

spec fn drops(dropped: [Dropped], saved: [Saved], cards: [Card]) -> Bool {
  dropped == saved.filter_map(each => as_dropped(each, cards))
}

spec fn as_dropped(saved: Saved, cards: [Card]) -> Dropped? {
  Dropped { prompt: saved.prompt, answer: saved.answer, reason: try reason_to_drop(saved, cards) }
}

spec fn reason_to_drop(saved: Saved, cards: [Card]) -> DropReason? {
  card = cards.first_where(each => each.prompt == saved.prompt) else return :question_gone
  if card.kind.accepts(saved.answer) { return none }

  is_same_kind = (card.kind is :choice(_) and saved.answer is :choice(_))
    or (card.kind is :number(_) and saved.answer is :number(_))
  if is_same_kind { :no_longer_allowed } else { :other_kind }
}

proof fn saved_are_distinct(book: Rulebook, replies: [Answer?]) {
  require replies.size <= book.cards.size
  decreases replies.size

  spec saved = saved_from(book.cards, replies)

  claim are_distinct(saved)
  claim every each in saved {
    any number in 0..replies.size { book.cards[number].prompt == each.prompt }
  }

  if replies.size > 0 { saved_are_distinct(book, replies[..replies.size - 1]) }
}

proof fn all_are_saved(cards: [Card], replies: [Answer?]) {
  require replies.size <= cards.size
  decreases replies.size

  spec saved = saved_from(cards, replies)

  claim every number, reply in replies {
    if reply is some(answer) {
      any each in saved {
        each.prompt == cards[number].prompt and each.answer == answer
      }
    }
  }

  claim every each in saved {
    any number, reply in replies { cards[number].prompt == each.prompt and reply == each.answer }
  }

  if replies.size > 0 { all_are_saved(cards, replies[..replies.size - 1]) }
}

// Saving a call as a note, and taking it up again under whatever the rulebook has become.

part of consultation

pub data TakenUp {
  call: Consultation,
  // The note's other replies, in the order of the rulebook that it was written under.
  dropped: List<Dropped>,
}

pub data Dropped { prompt: Text, answer: Answer, reason: DropReason }

pub type DropReason = question_gone | other_kind | no_longer_allowed

pub DropReason is Shown {
  fn text(self) -> Text {
    match self {
      :question_gone => "the question is gone"
      :other_kind => "the question is of another kind now"
      :no_longer_allowed => "the question no longer allows that answer"
    }
  }
}

// Returns one line of text that holds every reply, to paste into the helpline's log. It has no
// spaces or quotes, and doesn't depend on the order in which the replies came.
pub fn Consultation.note(self) -> Text { write_note(@saved_replies()) }

fn Consultation.saved_replies(self) -> List<Saved> {
  var saved = List<Saved>()
  for number, reply in @replies {
    if reply is some(answer) {
      saved.push(Saved { prompt: @compiled.cards[number].prompt, answer })
    }
  }

  saved
}

// Makes a consultation from a note, which may have been written under another rulebook. Each reply
// goes to the question with exactly the same prompt, and is dropped unless it fits.
pub fn Machine.take_up(self, note: Str) -> TakenUp fails Refusal {
  replies = read_note(note) else fail :bad_note
  var call = @start(), dropped = List<Dropped>()
  for saved in replies {
    if call.restore(saved) is some(reason) {
      dropped.push(Dropped { prompt: saved.prompt, answer: saved.answer, reason })
    }
  }

  TakenUp { call, dropped }
}

// Enters a saved reply, or else returns why it can't be kept. It makes no report, since one for
// each reply would list the same conclusions again and again.
fn Consultation.restore(edit self, saved: Saved) -> DropReason? {
  index = @compiled.prompts.position(saved.prompt) else return :question_gone
  code = @compiled.cards[index].kind.encode(saved.answer) catch refusal {
    return if refusal is :wrong_kind { :other_kind } else { :no_longer_allowed }
  }

  @replies[index] = saved.answer
  @state.reply(@compiled.linked, u32(index), code)
  none
}

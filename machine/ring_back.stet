// Saving a call as a note.

part of consultation

// Returns one line of text that holds every reply, to paste into the helpline's log. It has no
// spaces or quotes, and doesn't depend on the order in which the replies came.
pub fn Consultation.note(self) -> Text { write_note(@saved_replies()) }

fn Consultation.saved_replies(self) -> List<Saved> {
  var saved = List<Saved>()
  for number, reply in @replies {
    if reply is some(answer) {
      saved.push(Saved { prompt: @compiled.cards[number].prompt, answer })
    }
  }

  saved
}

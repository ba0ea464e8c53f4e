# Notes

## Open questions about the spec
None.

## Rules that must always hold
1. I'm never told a conclusion that a missing answer could overturn. That includes the all-clear, which
   never comes together with a rule's conclusion.
2. I'm told a conclusion as soon as my answers make its rule true in three-valued logic.
3. My next question always blocks an open rule, and no other that I could be asked blocks more. It's never
   one that I've already replied to, even by `unsure`, unless I withdraw that reply. What I was unsure of
   only comes back on the list to check.
4. When I withdraw an answer, everything is exactly as if I had never given it. An `unsure` that it
   replaced counts as never said, so the question is left with no reply.
5. A reply that's refused changes nothing.
6. A question, a condition or a rule from another rulebook is never taken for a different one, unless
   their hashes collide.
7. A call taken up from my note is exactly the call that its kept replies would give if entered afresh,
   and no saved reply lands on another question or becomes another answer. That holds for every note in
   the log, even one with a bare `~`, however it's wrapped, and for a new one that's pasted into a shell.
8. No answers to the questions with no reply can conclude a rule that's called stuck.
9. With or without an all-clear, the same replies give me the same next question, follow-up and note.
10. The demo never ends a call until I end it or its input ends.

## Other rules
These are the ones that neither SPEC.md nor README.md gives.

### Rules and replies
- A rule that can't hold, such as "0 to 3 days and 5 to 9 days", is accepted, and its question is asked.
- `all` of no conditions is true, and `any` of none is false.
- Prompts, options and conclusions are compared exactly, including case and spaces. "Wilting?" and
  "wilting? " are two questions.
- A late answer that doesn't fit gets the same refusal as a first one would.
- A rulebook with no rules announces its all-clear at the start.
- On the list to check, a tie goes to the question that was declared first.

### The note
- A saved choice goes by its option's words, and a saved `unsure` fits a question of any kind.
- A logged note with a bare `~` needs quotes in a shell. One that spells `~` both ways is refused.
- A character that's changed to whitespace counts as lost. The checksum has 32 bits, so about one in four
  billion notes that have lost a character or a line is accepted.

### The demo
- Its all-clear is "No known problem fits. If the plant looks ill, ask an adviser.", and is printed like
  any other conclusion. "Nothing was found." is for a call that has a rule open and none concluded.
- What's typed can be in any case, with spaces around it, and `y` and `n` stand for yes and no. An answer
  that's refused gets a message, and the question is asked again.
- The end of the input ends a call, as `stop` does.
- It says once in a call that going on can only rule things out, and not while there are things left to
  check, since checking one could still conclude a rule.
- A ring-back goes through the things to check once each, in the order that they had when the note was
  taken up. It skips any that no longer blocks a rule. An unsure question that only blocks a rule because
  of a `change` isn't asked, but is on the closing list.
- `undo` goes back to the last question of this call, even one to check, and undoing a `?` to a check
  leaves it unsure. It can't reach a note's other replies. It passes over a reply that `change` has
  withdrawn, and never brings one back. With nothing to undo, it says so.
- A ring-back's lines are numbered in the rulebook's order, and keep their numbers. At any prompt,
  `change N` withdraws the present reply to line N's question. That's then no longer a thing to check, and
  is asked when the machine suggests it. With no such line or no reply, it says so and changes nothing.
- It waits when nothing is left to ask, even at the start of a ring-back. There a line of only spaces
  counts as empty, and anything that isn't a command repeats the prompt.
- A refused note, or more than one argument, ends it with a message and a failing status.

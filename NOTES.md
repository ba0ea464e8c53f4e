# Notes

## Open questions about the spec
None.

## Rules that must always hold
1. I'm never told a conclusion that a missing answer could overturn. That includes the all-clear.
2. I'm told a conclusion as soon as my answers make its rule true in three-valued logic.
3. My next question is never one that I've already replied to, even by `unsure`, unless I withdraw that
   reply. What I was unsure of only comes back on the list to check.
4. My next question always blocks an open rule, and no other that I could be asked blocks more.
5. When I withdraw an answer, everything is exactly as if I had never given it. An `unsure` that it
   replaced counts as never said, so the question is left with no reply.
6. A reply that's refused changes nothing.
7. A question, a condition or a rule from another rulebook is never taken for a different one, unless
   their hashes collide.
8. A call taken up from my note is exactly the call that its kept replies would give if entered afresh.
   No saved reply lands on another question or becomes another answer.
9. No answers to the questions with no reply can conclude a rule that's called stuck.
10. I'm never given the all-clear together with a rule's conclusion.
11. With or without an all-clear, the same replies give me the same next question, follow-up and note.
12. The demo never ends a call until I end it or its input ends.
13. Wrapping a note, or pasting a new one into a shell, never changes the call that it gives.
14. Every note that's already in the log is still taken up, with the same replies, even one with a `~`.

## Other rules
### Rules and questions
- A rule is settled when three-valued logic makes it true or false, one operator at a time. The machine
  does no algebra, so "sticky or not sticky" stays open until that question is answered. With "indoors
  and wilting, or outdoors and wilting", a caller is still asked where it grows.
- A rule that can't hold, such as "0 to 3 days and 5 to 9 days", is accepted, and its question is asked.
- A test that every answer passes, such as `is_one_of` with all the options, is true from the start.
- `all` of no conditions is true, and `any` of none is false.
- Prompts, options and conclusions are compared exactly, including case and spaces. "Wilting?" and
  "wilting? " are two questions.
- Each rule has its own copy of the conditions that it shares, and there's no limit on the memory that
  this takes.
- A Rule's hash has 32 bits, so about one in four billion rules from another rulebook is taken for the
  rule in its position.

### Replies
- `unsure` leaves the answer missing, and retires the question. An answer that fits can replace it. Any
  other second reply is refused, and a late answer that doesn't fit is refused as a first one would be.
- A withdrawn question can be asked again.
- Withdrawing an answer keeps every other reply, even one that was only asked for because of it.
- A question that can only rule things out is still asked, since it shortens the list to check.
- A question that no rule uses is never suggested, but a reply to it is accepted.

### The all-clear
- A rulebook can have one all-clear, given before, between or after its rules. A second is refused, even
  with the same words. If an all-clear and a rule have exactly the same words, the later one is refused.
- A report announces it exactly when every rule is ruled out, which includes when there are no rules. So
  it's held back while `unsure` leaves a rule open, but an `unsure` that blocks nothing doesn't matter.
- A call that ends with it held back has no words from advisers, since the follow-up says what to check.
- The machine does no algebra here either. "0 to 3 days and 5 to 9 days" holds it back while the days
  are unsure, though no answer could conclude that rule.
- It isn't a rule, so it isn't listed with them or in the follow-up.
- A note doesn't hold it. A call that's taken up gets the all-clear of today's rulebook.

### The follow-up
- An open rule is within reach if it would hold were every test of a question with no reply to go its
  way, while tests left unknown by `unsure` stay unknown. Otherwise it's stuck. Each use of a test is
  taken separately, so "0 to 3 days and 5 to 9 days" is within reach until the days have a reply.
- A test that every answer passes is already true, so its opposite brings no rule within reach.
- The list to check has each unsure question that blocks an open rule. The one that blocks most comes
  first, and a tie goes to the first declared.

### The note
- A note is one line, and holds every reply. On one machine, the same replies give the same note.
- A new note has `%7E` for each `~` in a prompt or an option. One from the log with a bare `~` is still read,
  though it needs quotes in a shell, and its call's own note has `%7E`. One that mixes the two is refused.
- A saved reply goes to the question with exactly the same prompt, and a choice goes by the option's
  words. It's kept if it fits, as `unsure` always does. The others are listed as dropped, in the old
  rulebook's order. Conclusions come from today's rulebook alone.
- Spaces, tabs and line breaks are ignored anywhere in a note. That's all of Unicode's whitespace, such as
  the no-break space. One that's cut short, has a character changed or isn't a note is refused whole.
- A character that's changed to whitespace counts as lost. The checksum has 32 bits, so about one in four
  billion notes that have lost a character or a line is accepted.

### The demo
- Its all-clear is "No known problem fits. If the plant looks ill, ask an adviser.", and is printed like
  any other conclusion. "Nothing was found." is left for a call that has a rule open and none concluded.
- `stop`, or the end of the input, ends a call at any question. If a rule is open, the conclusions are
  followed by both lists and the note.
- It says once in a call that going on can only rule things out, and not while there are things left to
  check, since checking one could still conclude a rule.
- Given a note, it goes through the things to check, once each, in the order that they had when the note
  was taken up. It skips any that no longer blocks a rule.
- `undo` goes back to the last question of this call, even one to check. Undoing a late answer leaves no
  reply, and undoing a `?` to a check leaves it unsure. It can't reach a note's other replies. It passes
  over a reply that `change` has withdrawn, and never brings one back. With nothing to undo, it says so.
- A ring-back lists the kept replies after the dropped ones, numbered from 1 in the rulebook's order, and
  those numbers stay fixed. At any prompt, `change N` withdraws the present reply to line N's question. If
  there's no such line or no reply, it says so and changes nothing.
- A question whose reply was changed is no longer a thing to check, and is asked when the machine suggests
  it. An unsure one that only blocks a rule because of a change isn't asked, but is on the closing list.
- When nothing is left to ask, even at the start of a ring-back, it says so and waits. `undo` and `change`
  work there. `stop`, the end of the input or a line that's empty or only spaces ends the call, and
  anything else repeats the prompt.
- A refused note, or more than one argument, ends it with a message and a failing status.

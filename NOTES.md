# Notes

## Open questions about the spec
- **Is a withdrawn question asked again?** The spec says that no question is asked twice, and also
  that a withdrawal leaves the state as if the answer had never been given. The second wins: the
  question can come up again.
- **When is a rule settled?** When three-valued logic makes it true or false, one operator at a
  time. The machine does no algebra, so "sticky or not sticky" stays open until that question is
  answered. A conclusion can therefore come later than a logician would draw it, but never earlier.
  With "indoors and wilting, or outdoors and wilting", a caller who says that it's wilting is still
  asked where it grows, and is never told the conclusion if they're unsure. A rule that can't hold,
  such as "0 to 3 days and 5 to 9 days", is accepted, and its question is asked. The alternative is to
  try every way of filling in the answers, which can take exponential time.
- **What if the caller doesn't know?** The spec has no such reply, but without one the same question
  would be offered forever. The reply `unsure` leaves the answer missing, and retires the question.
- **Is a question worth asking if it can only rule things out?** After `unsure`, a rule such as "sticky
  and insects" can't be concluded, but it's still open, so its other questions are asked. A caller who
  is unsure of everything hears all 14 of the demo's. The alternative is to count only the rules that
  could still be concluded, which would shorten such calls and leave those rules unknown.
- **Will advisers build long chains of rules, each on the one before?** Each rule has its own copy of
  what it shares, so several thousand such rules take gigabytes, and more can exhaust memory without a
  refusal. The alternatives are a size limit that the caller chooses, or sharing code between rules,
  which makes it harder to count the rules that a question blocks.
- **Are "Wilting?" and "wilting? " one question?** They count as two, so a caller could hear both. The
  alternative is to ignore case and spaces when looking for duplicates.
- **Is a 32-bit hash enough for a Rule?** About one in four billion rules from another rulebook is taken
  for the rule in its position. A 64-bit one, as questions have, makes long reports a fifth slower.

## Rules that must always hold
1. I'm never told a conclusion that a missing answer could overturn.
2. I'm told a conclusion as soon as my answers make its rule true in three-valued logic.
3. I'm never asked a question that I've already replied to, unless I withdraw that reply.
4. I'm only asked a question that blocks an open rule, and no other that I could be asked blocks
   more.
5. When I withdraw an answer, everything is exactly as if I had never given it.
6. A reply that's refused changes nothing.
7. A question, a condition or a rule from another rulebook is never taken for a different one, unless
   their hashes collide.

## Other rules
- Withdrawing an answer keeps every other reply, even one that was only asked for because of it.
- A test that every answer passes, such as `is_one_of` with all the options, is true from the start.
- `all` of no conditions is true, and `any` of none is false.
- Prompts, options and conclusions are compared exactly, including case and spaces.
- A question that no rule uses is never suggested, but a reply to it is accepted.
- The demo ends as soon as nothing is left to ask, so its final reply can't be undone.

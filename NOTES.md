# Notes

## Open questions about the spec
- **Is a withdrawn question asked again?** The spec says that no question is asked twice, and also
  that a withdrawal leaves the state as if the answer had never been given. The second wins: the
  question can come up again.
- **When is a rule settled?** When three-valued logic makes it true or false, one operator at a
  time. The machine does no algebra, so "sticky or not sticky" stays open until that question is
  answered. A conclusion can therefore come later than a logician would draw it, but never earlier.
- **What if the caller doesn't know?** The spec has no such reply, but without one the same question
  would be offered forever. The reply `unsure` leaves the answer missing, and retires the question.

## Rules that must always hold
1. I'm never told a conclusion that a missing answer could overturn.
2. I'm told a conclusion as soon as my answers make its rule true.
3. I'm never asked a question that I've already replied to.
4. I'm only asked a question that blocks an open rule, and no other that I could be asked blocks
   more.
5. When I withdraw an answer, everything is exactly as if I had never given it.
6. A reply that's refused changes nothing.
7. A question, a condition or a rule from another rulebook is never taken for a different one.

## Other rules
- Withdrawing an answer keeps every other reply, even one that was only asked for because of it.
- A rule that's blocked by an `unsure` reply stays open, so its other questions are still asked,
  even if they could only rule it out.
- A test that every answer passes, such as `is_one_of` with all the options, is true from the start.
- `all` of no conditions is true, and `any` of none is false.
- Prompts, options and conclusions are compared exactly, including case and spaces.
- A question that no rule uses is never suggested, but a reply to it is accepted.

# Reviews

## 2027-01-07, after the all-clear (49f9c13)
One minor bug. No wrong conclusion, all-clear or next question was found, and no panic.

### What was tried
- From another project, README.md's three examples, and 20,000 random rulebooks (a million calls) against
  a model written in Python for this review. They had odd words (empty, line breaks, NUL, emoji, pieces of
  a note), numbers at the ends of Int, refused calls, late answers and withdrawals. Each note was taken up
  under the next rulebook: whole, cut short, doubled and changed. Nothing differed.
- 4,000 runs of the demo with `?`, `undo` and `stop`, 2,575 of them ring-backs, compared line by line with
  that model. Nothing differed. Also blank lines, CR LF, bad UTF-8, huge numbers, bad arguments, and its
  own output as its input.
- A million tied questions, 300,000 ranges that share their low bits, and conditions reused 300,000 times.
  Each took under 2 s.

### Bug: a shell can change a note that has the option `~` (minor)
- **Input.** Declare the choice "Trend?" (up, down, `~`) and then the yes-or-no question "Sticky?". Reply
  `~` and yes. The note is `helpline1/Trend%3F=choice:~/Sticky%3F=yes@12c6b726`. In bash or dash, paste
  it after `NOTE=` with no quotes, and take up `"$NOTE"`.
- **Right answer.** The note is accepted, since README.md says that it "has nothing that a shell would
  interpret".
- **What happened.** The shell put the home folder in place of `~`, and the note was refused with
  `:bad_note`. The same note works in quotes, or pasted as an argument. The demo has no such option.

### For the owner to decide
README.md or NOTES.md names each of these gaps. Each was tried, and could hurt a user.
1. **Should a rule that can't hold be refused?** An adviser who writes `all` for `any`, as in "leaves
   yellow and leaves brown", gets no warning. The rule is called within reach, and a caller with yellow
   leaves is now given the all-clear. One who's unsure is sent to check the leaves for nothing.
2. **Should the demo's last reply be open to `undo`?** After green, indoors, 3 and 8, a mistyped `n` to the
   sticky leaves gives "No known problem" and ends the call. There's no note either, so the volunteer has
   to start again.
3. **What should a caller hear while `unsure` leaves a rule open?** This is the open question in NOTES.md.
   After green, indoors, 3, 8, `?` and yes, the demo says "Nothing was found.", where the ticket's words
   call for the all-clear. Holding it back agrees with SPEC.md, since sticky leaves would mean aphids.
4. **Should undoing a late answer bring back the `unsure`?** End a call with green, indoors, 3, 8, `?` and
   `?`. Take up its note, and type yes, `undo` and `stop`. The sticky leaves are gone from the things to
   check and from the new note, though the caller still doesn't know.
5. **Should a conclusion wait for an answer that makes no difference?** With "indoors and wilting, or
   outdoors and wilting", a caller whose plant wilts, and who's unsure where it grows, is told nothing.
6. **Should there be a limit on memory?** Rules where the first match wins ("this symptom, and none of the
   earlier ones") took 80 MB for 1,000, and 700 MB for 3,000. For 10,000 they took 7.4 GB, and 40 s to
   answer every question. One test of every second plant among 2,000, shared by 10,000 rules, took 570 MB.
   With the first 1,000 plants instead, it took 5 MB.

# Reviews

## 2027-01-07, after the all-clear (49f9c13)
One minor bug. No wrong conclusion, all-clear or next question was found, and no panic.

### What was tried
- From another project, README.md's three examples, and 20,000 random rulebooks (a million calls) against
  a model written in Python for this review. They had odd words (empty, line breaks, NUL, emoji, pieces of
  a note), numbers at the ends of Int, refused calls, late answers and withdrawals. Each note was taken up
  under the next rulebook: whole, cut short, doubled and changed. Nothing differed.
- 4,000 runs of the demo with `?`, `undo` and `stop`, 2,575 of them ring-backs, compared line by line with
  that model. Nothing differed. Also blank lines, CR LF, bad UTF-8, huge numbers, bad arguments, and its
  own output as its input.
- A million tied questions, 300,000 ranges that share their low bits, and conditions reused 300,000 times.
  Each took under 2 s.

### Bug: a shell can change a note that has the option `~` (minor)
- **Input.** Declare the choice "Trend?" (up, down, `~`) and then the yes-or-no question "Sticky?". Reply
  `~` and yes. The note is `helpline1/Trend%3F=choice:~/Sticky%3F=yes@12c6b726`. In bash or dash, paste
  it after `NOTE=` with no quotes, and take up `"$NOTE"`.
- **Right answer.** The note is accepted, since README.md says that it "has nothing that a shell would
  interpret".
- **What happened.** The shell put the home folder in place of `~`, and the note was refused with
  `:bad_note`. The same note works in quotes, or pasted as an argument. The demo has no such option.

### For the owner to decide
README.md or NOTES.md names each of these gaps. Each was tried, and could hurt a user.
1. **Should a rule that can't hold be refused?** An adviser who writes `all` for `any`, as in "leaves
   yellow and leaves brown", gets no warning. The rule is called within reach, and a caller with yellow
   leaves is now given the all-clear. One who's unsure is sent to check the leaves for nothing.
2. **Should the demo's last reply be open to `undo`?** After green, indoors, 3 and 8, a mistyped `n` to the
   sticky leaves gives "No known problem" and ends the call. There's no note either, so the volunteer has
   to start again.
3. **What should a caller hear while `unsure` leaves a rule open?** This is the open question in NOTES.md.
   After green, indoors, 3, 8, `?` and yes, the demo says "Nothing was found.", where the ticket's words
   call for the all-clear. Holding it back agrees with SPEC.md, since sticky leaves would mean aphids.
4. **Should undoing a late answer bring back the `unsure`?** End a call with green, indoors, 3, 8, `?` and
   `?`. Take up its note, and type yes, `undo` and `stop`. The sticky leaves are gone from the things to
   check and from the new note, though the caller still doesn't know.
5. **Should a conclusion wait for an answer that makes no difference?** With "indoors and wilting, or
   outdoors and wilting", a caller whose plant wilts, and who's unsure where it grows, is told nothing.
6. **Should there be a limit on memory?** Rules where the first match wins ("this symptom, and none of the
   earlier ones") took 80 MB for 1,000, and 700 MB for 3,000. For 10,000 they took 7.4 GB, and 40 s to
   answer every question. One test of every second plant among 2,000, shared by 10,000 rules, took 570 MB.
   With the first 1,000 plants instead, it took 5 MB.

## 2027-01-07, a second look (26dca8f)
No new bug. The code hasn't changed since the review above, so its bug and its six gaps still stand.

### What was tried
- Every call that follows the demo rulebook's next questions, with `unsure` and each answer that the rules
  tell apart: 619,388 states and 413,084 endings. Each was compared with a model that has no three-valued
  logic, and just tries every way to fill in the missing answers. The conclusions, all-clear, next
  question and both lists were the same. Every reply was also withdrawn, and every ending's note taken up.
- One machine shared by 1,000 tasks, and by 8 Python threads through a wrapper. Each got the answers that
  it gets alone. Changing a copy of a call left the original as it was, and 10 million replies and
  withdrawals in a row took no more memory than 100,000.
- From another project, `stet test`, `stet release` and `stet prove deps`, which all pass, and questions
  and rules as keys. A wrapper for Python can't export `Refusal`, so it needs a failure of its own.
- The demo at a real terminal, with Ctrl-D and Ctrl-C, and with a full disk or unreadable input.
- bench/main.stet, whose times are close to README.md's tables, and two costs that README.md says can grow.
  100,000 replies that each conclude a rule took 8 s in all, and withdrawing all 30,000 answers of one
  rule took 34 s. That is about 0.1 ms a reply, and 1 ms a withdrawal.

### For the owner to decide
Each was tried, and could hurt a user. README.md or NOTES.md names all but the first.

7. **Should the demo's all-clear go to a plant that's plainly ill?** Spotted, indoors, 1 watering, 3 hours,
   yes to wilting, yes to soggy and three times no gives "No known problem: carry on as you are." So does
   a plant with yellow leaves that's never watered. That's what the ticket asks for, but the all-clear
   only means that no rule fits, and these words tell the caller to do nothing.
8. **Should a ring-back in the demo show the note's replies, and let one be changed?** End a call with
   green, indoors, 3, 8, `?` and `stop`, and take up its note. The four answers aren't shown, and `undo`
   does nothing, with no message. A no to the sticky leaves then gives the all-clear, even if the caller
   has looked and found yellow leaves and soggy soil. A new call would say "Too much water".
9. **Should a note survive being wrapped?** That call's note has 226 characters, for five replies. Wrapped
   at 80 columns, as a log or an e-mail might do, it's refused as "cut short or changed", and nothing says
   that joining the lines would mend it. A note has no whitespace of its own.
10. **Should prompts that look the same be told apart?** "Wilting?" and "Wilting? " are both accepted, and
    the caller is asked both. If a revision only removes such a space, the saved reply is dropped with
    "the question is gone", though the question is still there to see.
11. **Should the demo print a dropped prompt as it is?** A note can be forged, and its prompts can hold
    line breaks and terminal codes. One made by hand had the demo print the code that clears the screen,
    and then "Found so far:" and "Root rot", above the real list. This only matters if notes can come from
    outside the helpline.

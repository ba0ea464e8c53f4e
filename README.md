# helpline

This Stet package helps a volunteer on a gardening helpline to narrow down a caller's plant problem without
reading out fifty questions. Advisers write rules, such as "sticky leaves and small insects mean aphids".
After each reply, the package says what can be concluded so far, and which question is most worth asking
next. A caller who isn't sure of something can go and look, and then ring back and carry on.

A programmer imports the package into the program that the volunteers use. The demo is a small program of
that kind. Try it first, and then see [how to use the package](#using-the-package),
[what's proved](#whats-proved) and [what's only tested](#whats-only-tested).

## Taking a call at the demo
Run these commands in this folder. The volunteer types the line after each question, and `?` means that the
caller isn't sure.

```sh
stet build demo/main.stet -o tmp/demo
```

```console
$ tmp/demo
Type ? if the caller isn't sure, undo to take back the last reply, or stop to end.
How do the leaves look? (green, yellow, brown, spotted, dusty)
green
Where does it grow? (indoors, outdoors)
indoors
How many times a week is it watered? (0 to 21)
3
How many hours of sun does it get a day? (0 to 24)
8
Are the leaves sticky? (yes, no)
?
  Going on can only rule things out.
Are there small insects on the new shoots? (yes, no)
stop
After 5 replies:
  Nothing was found.
Still possible:
  Aphids: wash them off. (stuck)
To check:
  Are the leaves sticky?
    Aphids: wash them off.
Note for the log:
helpline1/How+do+the+leaves+look%3F=choice:green/Where+does+it+grow%3F=choice:indoors/How+many+times+a+week+is+it+watered%3F=number:3/How+many+hours+of+sun+does+it+get+a+day%3F=number:8/Are+the+leaves+sticky%3F=unsure@a4d029b2
```

A call that leaves a rule open ends with those two lists and a note, which holds its replies. Here nothing
can be concluded until the caller has felt the leaves. When they ring back, give the demo the note, and it
begins with the things to check.

```console
$ tmp/demo helpline1/How+do+the+leaves+look%3F=choice:green/Where+does+it+grow%3F=choice:indoors/How+many+times+a+week+is+it+watered%3F=number:3/How+many+hours+of+sun+does+it+get+a+day%3F=number:8/Are+the+leaves+sticky%3F=unsure@a4d029b2
Dropped from the note:
  Nothing.
Kept from the note:
  1. How do the leaves look? (green)
  2. Where does it grow? (indoors)
  3. How many times a week is it watered? (3)
  4. How many hours of sun does it get a day? (8)
  5. Are the leaves sticky? (unsure)
Found so far:
  Nothing was found.
Type ? if the caller isn't sure, undo to take back the last reply, change N to take back line N's, or stop to end.
Are the leaves sticky? (yes, no)
yes
Are there small insects on the new shoots? (yes, no)
yes
  Found: Aphids: wash them off.
Nothing is left to ask. Type undo to go back, or stop or an empty line to end.
stop
After 6 replies:
  Aphids: wash them off.
```

If a kept reply is no longer true, `change N` takes back the one on line N. The demo's rules are in
demo/garden.stet. They're a sample, and not gardening advice.

## Using the package
Add it to your project with `stet add PATH/TO/THIS/FOLDER garden/helpline`. State the questions and rules in
a `Rulebook`, compile that to a `Machine`, and start one call for each caller.

```stet
import garden/helpline { Machine, Rulebook }

fn main() {
  var book = Rulebook.new()
  color = book.choice("What color are the leaves?", ["green", "yellow", "brown"])
  waterings = book.number("How many times a week is it watered?", 0, 21)
  sticky = book.yes_no("Are the leaves sticky?")

  yellow = book.is_one_of(color, ["yellow"])
  book.rule("Too much water", book.all([yellow, book.is_between(waterings, 6, 21)]))
  book.rule("Aphids", book.all([yellow, book.is_yes(sticky)]))

  machine = Machine.new(book)
  var call = machine.start()
  call.reply(color, :choice("yellow"))
  report = call.reply(waterings, :number(7))
  for rule in report.conclusions { Console.print(machine.conclusion(rule)) }  // Too much water
  if report.next is some(question) {
    Console.print(machine.card(question).prompt)  // Are the leaves sticky?
  }

  Console.print("{call.withdraw(color).conclusions.size}")  // 0
}
```

### A ring-back
A caller who's unsure can go and look. The follow-up says what to look at, and the note keeps their
replies until they ring back, even if the rulebook is revised meanwhile.

```stet
import garden/helpline { Machine, Rulebook }

fn main() {
  var book = Rulebook.new()
  sticky = book.yes_no("Sticky?")
  insects = book.yes_no("Insects?")
  book.rule("Aphids", book.all([book.is_yes(sticky), book.is_yes(insects)]))
  machine = Machine.new(book)

  var call = machine.start()
  call.reply(sticky, :unsure)
  call.reply(insects, :yes)
  follow_up = call.follow_up()
  for open in follow_up.still_possible {
    Console.print("{machine.conclusion(open.rule)}: {open.reach}")  // Aphids: stuck
  }

  for check in follow_up.to_check { Console.print(machine.card(check.question).prompt) }  // Sticky?
  note = call.note()
  Console.print(note)  // helpline1/Sticky%3F=unsure/Insects%3F=yes@c313b01b

  // The caller has looked, and rings back.
  var taken = machine.take_up(note)
  for dropped in taken.dropped { Console.print("{dropped.prompt} {dropped.reason}") }  // None were.
  report = taken.call.reply(sticky, :yes)
  for rule in report.conclusions { Console.print(machine.conclusion(rule)) }  // Aphids
}
```

A rule is *within reach* if it would hold were every test of a question with no reply to go its way,
taking each use of a test separately. Otherwise it's *stuck* until the caller has checked something.

### An all-clear
A rulebook can have one all-clear, which is the call's conclusion once every rule is ruled out. Give it
before, between or after the rules.

```stet
import garden/helpline { Machine, Rulebook }

fn main() {
  var book = Rulebook.new()
  sticky = book.yes_no("Sticky?")
  book.rule("Aphids", book.is_yes(sticky))
  book.all_clear("No known problem fits. If the plant looks ill, ask an adviser.")

  var call = Machine.new(book).start()
  Console.print("{call.reply(sticky, :unsure).all_clear is none}")  // true
  if call.reply(sticky, :no).all_clear is some(words) {
    Console.print(words)  // No known problem fits. If the plant looks ill, ask an adviser.
  }
}
```

It's held back while `:unsure` leaves a rule open, even if nothing is left to ask, since the missing answer
could overturn it. The follow-up then says what to check.

**An all-clear only means that no rule fits,** and not that the plant is well. A plant whose problem has no
rule gets it too, so don't word it as advice to do nothing.

### The methods

| Method | What it does |
|-|-|
| `book.yes_no`, `choice`, `number` | Declares a question. Numbers are whole, and a range includes both ends. |
| `book.is_yes`, `is_no`, `is_one_of`, `is_between` | Makes a condition that tests one answer. |
| `book.all`, `book.any`, `condition.negated()` | Combines conditions. One can be reused anywhere. |
| `book.rule(conclusion, condition)` | States a rule. |
| `book.all_clear(conclusion)` | Gives the words to announce once every rule is ruled out. It isn't one of the rules, and a note doesn't hold it. |
| `Machine.new(book)`, `machine.start()` | Compiles the rules once, and begins one caller's consultation. |
| `machine.questions()`, `machine.rules()` | Lists them all. Each is at the position that's its `number`, so a saved number can be looked up. |
| `machine.card(question)`, `machine.conclusion(rule)` | Gives the words to read out. |
| `call.report()` | Returns `conclusions`, in the rules' order, and `next`, which is none when nothing is worth asking. A tie goes to the question that was declared first. `all_clear` has the all-clear's words when it's announced, and is none otherwise. |
| `call.reply(question, answer)` | Records `:yes`, `:no`, `:choice(option)`, `:number(n)` or `:unsure`, and returns the report. Questions can be answered in any order. An answer that fits replaces `:unsure`. To change any other reply, withdraw it first. |
| `call.withdraw(question)` | Takes a reply back, and returns the report. |
| `call.follow_up()` | Returns `still_possible`, the open rules in order, each `:within_reach` or `:stuck`, and `to_check`, the unsure questions that block a rule, each with those rules. The one that blocks most comes first. |
| `call.note()` | Returns one line of text that holds every reply, for the helpline's log. It has no spaces, or anything else that a shell would interpret. |
| `machine.take_up(note)` | Returns the `call` that a note's replies give under today's rulebook, and the replies that were `dropped`. Each has its `prompt`, its `answer` and a `reason`: `:question_gone`, `:other_kind` or `:no_longer_allowed`. |
| `call.truth(rule)`, `call.blockers(rule)`, `call.reply_to(question)` | Says whether a rule holds, which missing answers block it, and what was replied. |

A method fails with a `Refusal` if an answer or a test doesn't fit its question, if no answer could pass
a test, or if a prompt, an option or a conclusion is given twice. The all-clear counts as a
conclusion, and a second one fails with `:second_all_clear`. A Question, a Condition or a Rule
from another rulebook is refused too, unless this one has just the same thing in the same position.
That's told by a hash of what it says (64 bits, or 32 for a Rule), which catches mistakes but not a
deliberate forgery.

`take_up` ignores spaces, tabs and line breaks anywhere in a note, so an e-mail can wrap it. That's all of
Unicode's whitespace, such as the no-break space. It fails with `:bad_note` if the note is cut short, has a
character changed, or isn't a note. A note's checksum catches accidents too, and not forgery.

## What's proved
A helpline relies on these promises. Each is proved for every rulebook that compiles, and for any series of
replies and withdrawals.
- **No answer that's still missing could overturn a conclusion,** or the all-clear.
- **Once every question has an answer, every rule that's true is concluded.**
- **The next question has no reply yet, and a rule that's still open tests it.**
- **After a withdrawal, a call is just as if that question had never had a reply.**
- **A ring-back keeps each reply that still fits a question with the same prompt, and has no others.**
- **A rule that's called stuck can't be concluded** by answering only the questions that have no reply.

The proofs don't say that the advisers' rules are good advice. Some things, including nearly all of the
demo, are [only tested](#whats-only-tested). The rest of this section gives the detail of what's proved.

### The words that the claims use
The rules are worked out in three-valued logic, in which a rule *holds*, is *ruled out* or is still *open*.
A question *blocks* an open rule if its answer is missing and the rule tests it, other than in a part that's
already settled. After `:unsure`, the answer is still missing.

That logic takes each test separately, and does no algebra. So "sticky or not sticky" and "sticky and not
sticky" are both open until that question is answered. A conclusion or the all-clear can therefore wait for
an answer that makes no difference, and a rule that's within reach may be one that can never hold.

### Replies and reports
These are proved for every rulebook that compiles, after any series of replies and withdrawals. They're
about what `reply`, `withdraw` and `report` return, so they cover the compiler and the code that runs the
rules. machine/promises.stet and machine/meaning.stet have the exact words.
- No missing answer could overturn a conclusion, or a rule that `truth` calls ruled out.
- The conclusions are exactly the rules that hold, in the order in which they were stated. Once no answer
  is missing, no true rule is left out.
- The all-clear is never announced with a rule's conclusion or a next question, and no missing answer
  could make a rule true once it is. It's announced, in the adviser's words, exactly when the rulebook
  has one and every rule is ruled out. If no reply is `:unsure`, that's whenever there's no next question
  and no rule has been concluded.
- With or without an all-clear, the same replies give the same next question, follow-up and note, and
  conclude the same rules. That's for any two rulebooks with the same questions, conditions and rules
  (machine/all_clear_changes_nothing.stet).
- The next question has no reply, and an open rule tests it. Of the questions with no reply, it's the
  first that blocks the most rules. If any of them blocks a rule, there is a next question.
- After a withdrawal, a call is just as if only the remaining replies had been given, in any order.
  The question is left with no reply, even if its answer had replaced `:unsure`, so it can be asked again.
- `reply` and `withdraw` change that question's reply, and leave the others as they were.
- A reply to one of the machine's questions is accepted exactly when it fits, and is either the first
  reply or an answer that replaces `:unsure`. A withdrawal is accepted exactly when there's a reply. If
  either is refused, nothing changes.
- `truth`, `blockers` and `reply_to` give exactly a rule's truth, its blockers and the reply. `card` and
  `conclusion` give the adviser's words.
- `start` and a consultation's methods never panic, unless memory runs out. `reply`, `withdraw` and
  `report` always finish.

### Follow-ups and notes
These are proved for every follow-up and note. machine/follow_up.stet, machine/ring_back.stet and
machine/note.stet have the exact words.
- No answers to the questions with no reply can conclude a rule that's called stuck.
- `still_possible` is exactly the open rules, in order, each within reach or stuck as defined above.
  `to_check` is exactly the unsure questions that block a rule, each with just those rules. The one that
  blocks most comes first.
- A new note is one line of ASCII letters, digits and `% + , - . / : = @ _`. It depends only on the prompts,
  their order in the rulebook and the replies. Every machine accepts every call's note, and also the older
  spelling that has `~` for `%7E`.
- A call that's taken up keeps each reply that still fits a question with the same prompt, and has no
  others. It's just as if those replies had been entered afresh.
- The other replies are listed as dropped, in the old rulebook's order, each with the right reason.
- Spaces, tabs and line breaks anywhere in a note make no difference to the call that it gives.
- `take_up` refuses any text that isn't a note once those are removed. That includes a note that's cut
  short, or has a single character changed to another that's visible ASCII.
- `take_up` never panics, unless memory runs out.

### Building a rulebook
These are proved for the methods that build a rulebook, unless they panic:
- A condition from `is_yes`, `is_no`, `is_one_of`, `is_between`, `all`, `any` or `negated` is true of just
  the answers that its name says, and adding to the rulebook doesn't change that.
- A test of one answer waits for no other question. `all` and `any` follow three-valued logic, and while
  they're open, they wait for just what their parts do.
- An all-clear is accepted exactly if it's the first and no rule has its words, and a rule with the
  all-clear's words is refused. Giving one changes nothing else, and no other method changes it.
- A refusal leaves the rulebook as it was.

### The demo
It's proved that the demo's questions only come to an end when the last thing read was `stop`, an empty line
or the end of the input. Reading those, and that no failure or panic ends a call sooner, is only tested.

## What's only tested
These have no proof. `stet test --scripts` runs their tests.
- That a question, a condition or a rule from another rulebook gets a different hash
  (tests/handles.tests). That one with a different hash is refused is proved.
- That a valid question, test or rulebook is accepted, which ones are refused, and which `Refusal` most
  methods give. That includes refusing two questions with one prompt. The refusal of a rulebook that's too
  large has no test, since reaching it takes 16 GB.
- That a rule which is stated after the all-clear is the same as it would be without one.
- That `questions` and `rules` list everything, in order.
- That a test which every answer passes is true from the start.
- That building and compiling a rulebook finish without a panic. There, the indexes and arithmetic that
  the compiler couldn't prove safe are checked at run time.
- That a note is refused if it has lost a character or a line, has its lines swapped, or has a character
  changed to a space, a control character or one that isn't ASCII.
- That bash and dash leave a new note's characters alone (test/shell.sh).
- That a note's format stays the same, so that the notes which are proved to be read are the ones in the log.
- The rest of the demo. Random ring-backs with `undo` and `change` are compared with a plain list of replies
  (demo/ring_back.tests).
- That a very large rulebook is quick enough (test/large.stet).

The proofs could share a mistake with the code, so random rulebooks, replies and withdrawals are also
run through a plain model (tests/agreement.tests). They have up to 40 questions, 70 options and 150 rules,
and numbers up to the ends of Int. The tests check that:
- the truths, blockers, conclusions, all-clear, next question and follow-up are the model's after every step
- no way of filling in the missing answers overturns a conclusion or the all-clear (every way in a tiny
  rulebook, and a sample in a larger one)
- an all-clear, wherever it's given among the rules, changes nothing else in a call
- no question is asked twice, or when it blocks no open rule
- after a withdrawal, the whole state equals that of a consultation which never had the answer, and
  after a late answer, that of one which never had the `:unsure`
- no way of answering the questions with no reply concludes a stuck rule (every way, or a sample)
- a note that's taken up under another random rulebook keeps and drops what the model does

test/large.stet runs rulebooks that are 300,000 conditions deep, 300,000 wide and 300,000 rules long, a
choice with 300,000 options, notes with 300,000 replies (whole and wrapped), and an all-clear that waits
for the last of 300,000 rules. It gives each a time limit.

## Speed
The rules are compiled to bytecode. An instruction that a missing answer blocks is parked, and a reply only
resumes those that were waiting for it.

An instruction is resumed or dropped at most once, so all of a call's replies together do work in
proportion to the bytecode, apart from finding each chosen option, ranking the questions and listing the
conclusions. A withdrawal runs each rule that uses its question again. A follow-up goes through all the
bytecode, and taking up a note does the work of its replies without their reports. Deciding on the
all-clear takes one look at the ranking, and a report that announces it copies its words.

A condition that several rules share is compiled once for each of them. So if each rule builds on the one
before, memory grows with the square of their number: a chain of 1,000 rules takes 65 MB, and one of
10,000 takes 6 GB. A rulebook is refused if it needs 2^32 instructions or operands, but memory will
usually run out first.

bench/main.stet measured these on one core, with eight tests in each rule. Each is the median of seven runs.

| Questions | Rules | Compiling | A reply | A withdrawal |
|-:|-:|-:|-:|-:|
| 50 | 100 | 0.11 ms | 0.8 µs | 5 µs |
| 1,000 | 10,000 | 11 ms | 18 µs | 42 µs |
| 10,000 | 200,000 | 0.28 s | 89 µs | 190 µs |

These are the slowest that it found, with a reply to every question and any share of them unsure:

| Questions | Rules | A follow-up | Writing a note | Taking it up |
|-:|-:|-:|-:|-:|
| 50 | 100 | 10 µs | 2 µs | 24 µs |
| 1,000 | 10,000 | 2 ms | 37 µs | 14 ms |
| 10,000 | 200,000 | 68 ms | 0.5 ms | 0.7 s |

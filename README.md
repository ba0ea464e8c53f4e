# helpline

A Stet package that narrows down a plant problem without reading out every question. Advisers build
rules by calls. The rules are compiled to bytecode that runs with three truth values: true, false and
unknown. What a missing answer blocks is parked. Each reply resumes only those parts, and returns the
conclusions so far and the question that blocks the most open rules.

## Using it
Add it to your project with `stet add PATH/TO/THIS/FOLDER garden/helpline`.

```stet
import garden/helpline { Machine, Rulebook }

fn main() {
  var book = Rulebook.new()
  color = book.choice("What color are the leaves?", ["green", "yellow", "brown"])
  waterings = book.number("How many times a week is it watered?", 0, 21)
  sticky = book.yes_no("Are the leaves sticky?")

  yellow = book.is_one_of(color, ["yellow"])
  book.rule("Too much water", book.all([yellow, book.is_between(waterings, 6, 21)]))
  book.rule("Aphids", book.all([yellow, book.is_yes(sticky)]))

  machine = Machine.new(book)
  var call = machine.start()
  call.reply(color, :choice("yellow"))
  report = call.reply(waterings, :number(7))
  for rule in report.conclusions { Console.print(machine.conclusion(rule)) }  // Too much water
  if report.next is some(question) {
    Console.print(machine.card(question).prompt)  // Are the leaves sticky?
  }

  Console.print("{call.withdraw(color).conclusions.size}")  // 0
}
```

demo/ takes a whole call at the terminal. To try it, run
`stet build demo/main.stet -o tmp/demo && tmp/demo`.

| Call | What it does |
|-|-|
| `book.yes_no`, `choice`, `number` | Declares a question. Numbers are whole, and a range includes both ends. |
| `book.is_yes`, `is_no`, `is_one_of`, `is_between` | Makes a condition that tests one answer. |
| `book.all`, `book.any`, `condition.negated()` | Combines conditions. One can be reused anywhere. |
| `book.rule(conclusion, condition)` | States a rule. |
| `Machine.new(book)`, `machine.start()` | Compiles the rules once, and begins one caller's consultation. |
| `machine.questions()`, `machine.rules()` | Lists them all. Each is at the position that's its `number`, so a saved number can be looked up. |
| `machine.card(question)`, `machine.conclusion(rule)` | Gives the words to read out. |
| `call.report()` | Returns `conclusions`, in the rules' order, and `next`, which is none when nothing is worth asking. A tie goes to the question that was declared first. |
| `call.reply(question, answer)` | Records `:yes`, `:no`, `:choice(option)`, `:number(n)` or `:unsure`, and returns the report. Questions can be answered in any order. To change a reply, withdraw it first. |
| `call.withdraw(question)` | Takes a reply back, and returns the report. |
| `call.truth(rule)`, `call.blockers(rule)`, `call.reply_to(question)` | Says whether a rule holds, which missing answers block it, and what was replied. |

A method fails with a `Refusal` if an answer or a test doesn't fit its question, if no answer could pass
a test, or if a prompt, an option or a conclusion is given twice. A Question, a Condition or a Rule
from another rulebook is refused too, unless this one has just the same thing in the same position.
That's told by a hash of what it says (64 bits, or 32 for a Rule), which catches mistakes but not a
deliberate forgery.

## What's proved
These hold for every call that returns or is refused. Freedom from panics is only tested.
- A reply is accepted exactly when its question exists and has no reply yet, and the answer fits. A
  withdrawal is accepted exactly when there's a reply. If either is refused, nothing changes.
- When a rule's bytecode is run from its start, no missing answer could overturn what it settles, and
  it always settles if no answer is missing. That's how a rule is run before the first reply and after
  a withdrawal. Resuming it after a reply is only tested.
- Of the questions that are still in the running, the ranking picks the first with the highest count
  of blocked rules, and picks none only if all their counts are 0. That it's given the right counts, and
  told which questions have had a reply, is only tested.

## What's only tested
Random rulebooks, replies and withdrawals are run through both the package and a plain model
(tests/model.tests). That covers the compiler, parking and resuming, and checks that:
- the truths, blockers, conclusions and next question are the model's after every step
- no way of filling in the missing answers overturns a conclusion
- no question is asked twice, or when it blocks no open rule
- after a withdrawal, the whole state equals that of a consultation which never had the answer

test/large.stet runs rulebooks that are 300,000 conditions deep, 300,000 wide and 300,000 rules long.
Indexes and arithmetic that the compiler couldn't prove safe are checked at run time.

## Speed
An instruction is resumed or dropped at most once, so all of a call's replies together do work in
proportion to the bytecode, apart from ranking the questions and listing the conclusions. A withdrawal
runs each rule that uses its question again. A condition that several rules share is compiled once for
each of them, and a rulebook is refused if it needs 2^32 instructions or operands.

bench/main.stet measured these on one core, with eight tests in each rule:

| Questions | Rules | Compiling | A reply | A withdrawal |
|-:|-:|-:|-:|-:|
| 50 | 100 | 0.2 ms | 1.4 µs | 8 µs |
| 1,000 | 10,000 | 16 ms | 22 µs | 57 µs |
| 10,000 | 200,000 | 0.3 s | 110 µs | 260 µs |

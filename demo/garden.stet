// An adviser's rulebook for common plant problems. It's a sample, and not gardening advice.

import helpline { Condition, Rulebook }

// Declares a yes-or-no question, and returns the condition that its answer is yes.
fn symptom(edit book: Rulebook, prompt: Str) -> Condition { book.is_yes(book.yes_no(prompt)) }

pub fn rulebook() -> Rulebook {
  var book = Rulebook.new()

  leaves = book.choice("How do the leaves look?", ["green", "yellow", "brown", "spotted", "dusty"])
  yellow = book.is_one_of(leaves, ["yellow"])
  brown = book.is_one_of(leaves, ["brown"])
  discolored = book.is_one_of(leaves, ["yellow", "brown", "spotted"])
  indoors = book.is_one_of(book.choice("Where does it grow?", ["indoors", "outdoors"]), ["indoors"])
  outdoors = indoors.negated()

  waterings = book.number("How many times a week is it watered?", 0, 21)
  sun = book.number("How many hours of sun does it get a day?", 0, 24)
  night = book.number("How cold was the coldest night this week, in Celsius?", -50, 50)
  wilting = symptom(edit book, "Is it wilting?")
  soggy = symptom(edit book, "Is the soil soggy?")
  sticky = symptom(edit book, "Are the leaves sticky?")
  holes = symptom(edit book, "Are there holes in the leaves?")
  slime = symptom(edit book, "Are there slime trails?")
  webs = symptom(edit book, "Are there fine webs under the leaves?")
  insects = symptom(edit book, "Are there small insects on the new shoots?")
  smell = symptom(edit book, "Does the soil smell sour?")
  leggy = symptom(edit book, "Are the stems long and thin?")

  overwatered = book.all([yellow, book.any([soggy, book.is_between(waterings, 6, 21)])])
  book.rule("Too much water: let the soil dry out.", overwatered)
  book.rule("Root rot: cut off the soft roots, and replant.", book.all([
    overwatered,
    wilting,
    smell,
  ]))

  dry = book.all([soggy.negated(), book.is_between(waterings, 0, 1)])
  book.rule("Thirst: water deeply.", book.all([dry, book.any([wilting, brown])]))
  book.rule("Scorch: give it some shade.", book.all([brown, book.is_between(sun, 9, 24)]))
  book.rule("Frost: cover it at night.", book.all([
    brown,
    outdoors,
    book.is_between(night, -50, 0),
  ]))

  dim = book.is_between(sun, 0, 3)
  book.rule("Too little light: move it to a window.", book.all([indoors, dim, leggy]))
  book.rule("Mildew: thin it out, to let air in.", book.is_one_of(leaves, ["dusty"]))
  book.rule("Aphids: wash them off.", book.all([sticky, insects]))
  book.rule("Spider mites: mist the leaves.", book.all([indoors, discolored, webs]))
  book.rule("Slugs: pick them off after dark.", book.all([outdoors, holes, slime]))
  book.rule("Caterpillars: look under the leaves.", book.all([outdoors, holes, slime.negated()]))
  book.all_clear("No known problem fits. If the plant looks ill, ask an adviser.")
  book
}

// Why a state depends only on the replies that it has now. None of this is compiled.

part of parking

// Every field is the same. A BitSet may have kept spare room, so only its members are compared.
internal spec fn State.is_same_as(self, other: State) -> Bool {
  identical(self, State { ..other, concluded: @concluded })
    and every rule: Int { @concluded.has(rule) == other.concluded.has(rule) }
}

internal proof fn replies_decide_the_state(first: State, second: State, linked: Linked) {
  require first.is_valid(linked), second.is_valid(linked)
  require first.codes == second.codes, first.ranking.is_retired == second.ranking.is_retired

  claim first.is_same_as(second)

  prove every at in 0..first.slots.size {
    parked_in(first.slots)[at] == parked_in(second.slots)[at]
  } by {
    parked_in_both(first, second, linked, at)
    parked_in_both(second, first, linked, at)
  }

  counts_decide_the_keys(first.ranking, second.ranking)
  prove every rule in 0..linked.program.rule_count() {
    first.concluded.has(rule) == second.concluded.has(rule)
  }
}

proof fn parked_in_both(first: State, second: State, linked: Linked, at: Int) {
  require first.is_valid(linked), second.is_valid(linked), first.codes == second.codes
  require 0 <= at < first.slots.size, first.slots[at].waiters > 0
  decreases first.slots.size - at

  claim second.slots[at].waiters > 0

  parked_is_unknown(first, linked, at)
  users_follow(linked, at)
  if linked.users.row_or_empty(at).first_where(user => parked_in(first.slots).get(user) == true)
      is some(user) {
    parked_in_both(first, second, linked, user)
    parked_is_unknown(second, linked, user)
  }
}

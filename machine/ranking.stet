// Keeps track of which question blocks the most open rules, without looking at them all.

internal type Ranking {
  // For each question, how many open rules it blocks.
  internal readonly counts: List<u32>,
  // A question that has had a reply is out of the running, though it may still block rules.
  internal readonly is_retired: List<Bool>,
  // A tournament. With n questions, question q's key is at n + q, and each position i from 1 up to
  // n has the larger of the keys at 2i and 2i + 1. So the largest of all is at 1.
  keys: List<u64>,
}
  claim @counts.size <= key_base and @is_retired.size == @counts.size
  claim @keys.size == 2 * @counts.size and is_tournament(@keys)
  claim every question, count in @counts {
    @keys[@counts.size + question] == key_of(u32(question), count, @is_retired[question])
  }

const key_base = 1 << 32

// It loses to every question in the running that blocks a rule, and beats any that blocks none.
const retired_blocker_key = 1

internal fn Ranking.new(question_count: Size) -> Ranking {
  require question_count <= key_base

  claim result.counts.size == question_count
  claim every question, count in result.counts { count == 0 and not result.is_retired[question] }

  Ranking {
    counts: List.filled(question_count, 0),
    is_retired: List.filled(question_count, false),
    keys: List.filled(2 * question_count, 0),
  }
}

// Returns the first of the questions that block the most rules, or none if no question that's in
// the running blocks any.
internal fn Ranking.best(self) -> Int? {
  claim if result is some(best) { @is_candidate(best) }
  claim every other, count in @counts {
    if @is_candidate(other) {
      result is some(best) and (count < @counts[best] or (count == @counts[best] and best <= other))
    }
  }

  key = try @keys.get(1)
  proof top_is_the_largest_key(self)
  if key <= retired_blocker_key { none } else { key_base - 1 - Int(key % key_base) }
}

// Returns whether any question blocks a rule, even one that's out of the running.
internal fn Ranking.has_blocker(self) -> Bool {
  claim result == any count in @counts { count > 0 }

  key = @keys.get(1) else return false
  proof top_is_the_largest_key(self)
  key > 0
}

internal fn Ranking.add_blocked_rule(edit self, question: u32) {
  proved require question < @counts.size and @counts[question] < u32.max_value()

  claim never panics
  claim @is_retired == old @is_retired and @counts.size == old @counts.size
  claim every other, count in @counts { count == (old @counts)[other] + Int(other == question) }

  @counts[question] += 1
  replay(edit @keys, question, key_of(question, @counts[question], @is_retired[question]))
}

internal fn Ranking.remove_blocked_rule(edit self, question: u32) {
  proved require question < @counts.size and @counts[question] > 0

  claim never panics
  claim @is_retired == old @is_retired and @counts.size == old @counts.size
  claim every other, count in @counts { count == (old @counts)[other] - Int(other == question) }

  @counts[question] -= 1
  replay(edit @keys, question, key_of(question, @counts[question], @is_retired[question]))
}

internal fn Ranking.set_retired(edit self, question: u32, is_retired: Bool) {
  proved require question < @counts.size

  claim never panics
  claim @counts == old @counts
    and @is_retired == (old @is_retired).with_item_at(question, is_retired)

  @is_retired[question] = is_retired
  replay(edit @keys, question, key_of(question, @counts[question], @is_retired[question]))
}

// A key is larger if its count is, or else if its question is earlier.
fn key_of(question: u32, count: u32, is_retired: Bool) -> u64 {
  if count == 0 {
    0
  } else if is_retired {
    retired_blocker_key
  } else {
    u64(count) * key_base + u64(key_base - 1 - Int(question))
  }
}

// Changes a question's key, and replays its matches up to the first whose outcome is unchanged.
fn replay(edit keys: List<u64>, question: u32, new_key: u64) {
  proved require is_tournament(keys), question < keys.size / 2

  spec leaves = (old keys).size / 2

  claim keys.size == old keys.size and is_tournament(keys)
  claim every at in leaves..keys.size {
    keys[at] == if at == leaves + question { new_key } else { (old keys)[at] }
  }

  var at = keys.size / 2 + question, key = new_key
  while keys[at] != key {
    invariant every other in 1..leaves { other == at or keys[other] == winner(keys, other) }
    invariant if at < leaves {
      key == winner(keys, at)
    } else {
      at == leaves + question and key == new_key
    }

    keys[at] = key
    if at == 1 { return }
    at /= 2
    key = max(keys[2 * at], keys[2 * at + 1])
  }
}

// The claims above are written in terms of these definitions, which are never compiled.

spec fn Ranking.is_candidate(self, question: Int) -> Bool {
  0 <= question < @counts.size and not @is_retired[question] and @counts[question] > 0
}

spec fn winner(keys: [u64], at: Int) -> u64 { max(keys[2 * at], keys[2 * at + 1]) }

spec fn is_tournament(keys: [u64]) -> Bool {
  keys.size % 2 == 0
    and (keys.size == 0 or keys[0] == 0)
    and every at in 1..keys.size / 2 { keys[at] == winner(keys, at) }
}

// The top of the tournament has some question's key, and no question's is larger.
proof fn top_is_the_largest_key(ranking: Ranking) {
  require ranking.keys.size > 1

  spec (keys, counts) = (ranking.keys, ranking.counts)
  spec top = origin(keys, 1)

  claim keys[1] == key_of(u32(top), counts[top], ranking.is_retired[top])
  claim every other in 0..counts.size { keys[counts.size + other] <= keys[1] } by {
    top_beats(keys, counts.size + other)
  }
}

proof fn top_beats(keys: [u64], at: Int) {
  require is_tournament(keys), 1 <= at < keys.size

  claim keys[at] <= keys[1]

  if at > 1 { top_beats(keys, at / 2) }
}

// Returns the question whose key has risen to a position.
spec fn origin(keys: [u64], at: Int) -> Int {
  require is_tournament(keys), 1 <= at < keys.size
  decreases keys.size - at

  claim 0 <= result < keys.size / 2 and keys[keys.size / 2 + result] == keys[at]

  if at >= keys.size / 2 { return at - keys.size / 2 }
  origin(keys, if keys[at] == keys[2 * at] { 2 * at } else { 2 * at + 1 })
}

internal proof fn counts_decide_the_keys(first: Ranking, second: Ranking) {
  require first.counts == second.counts, first.is_retired == second.is_retired

  claim identical(first, second)

  prove every at in 1..first.keys.size { first.keys[at] == second.keys[at] } by {
    same_key(first, second, at)
  }
}

proof fn same_key(first: Ranking, second: Ranking, at: Int) {
  require first.counts == second.counts, first.is_retired == second.is_retired
  require 1 <= at < first.keys.size
  decreases first.keys.size - at

  claim first.keys[at] == second.keys[at]

  if at < first.counts.size {
    same_key(first, second, 2 * at)
    same_key(first, second, 2 * at + 1)
  }
}

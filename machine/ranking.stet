// Keeps track of which question blocks the most open rules, without looking at them all.

internal type Ranking {
  // For each question, how many open rules it blocks.
  counts: List<u32>,
  // A question that has had a reply is out of the running, though it may still block rules.
  is_retired: List<Bool>,
  // A tournament. With n questions, question q's key is at n + q, and each position i from 1 up to
  // n has the larger of the keys at 2i and 2i + 1. So the largest of all is at 1.
  keys: List<u64>,
}

const key_base = 1 << 32

internal fn Ranking.new(question_count: Size) -> Ranking {
  Ranking {
    counts: List.filled(question_count, 0),
    is_retired: List.filled(question_count, false),
    keys: List.filled(2 * question_count, 0),
  }
}

// Returns the first of the questions that block the most rules, or none if no question that's in
// the running blocks any.
internal fn Ranking.best(self) -> Int? {
  key = try @keys.get(1)
  if key == 0 { none } else { key_base - 1 - Int(key % key_base) }
}

internal fn Ranking.add_blocked_rule(edit self, question: u32) {
  @counts[question] += 1
  @update(question)
}

internal fn Ranking.remove_blocked_rule(edit self, question: u32) {
  @counts[question] -= 1
  @update(question)
}

internal fn Ranking.set_retired(edit self, question: u32, is_retired: Bool) {
  @is_retired[question] = is_retired
  @update(question)
}

// A key is larger if its count is, or else if its question is earlier.
fn key_of(question: u32, count: u32, is_retired: Bool) -> u64 {
  if is_retired or count == 0 {
    0
  } else {
    u64(count) * key_base + u64(key_base - 1 - Int(question))
  }
}

// Replays a question's matches, up to the first whose outcome is unchanged.
fn Ranking.update(edit self, question: u32) {
  var at = @counts.size + question
  var key = key_of(question, @counts[question], @is_retired[question])
  while @keys[at] != key {
    @keys[at] = key
    if at == 1 { return }
    at /= 2
    key = max(@keys[2 * at], @keys[2 * at + 1])
  }
}

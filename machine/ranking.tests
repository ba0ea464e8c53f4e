type Change = add | remove | retire | restore
type QuestionCount = Int where 1 <= it <= 9

expect Ranking.new(0).best() is none
expect not Ranking.new(0).has_blocker()

test "the best question is the one that a scan finds" (
  size: QuestionCount,
  steps: List<(Change, u8)>,
) {
  var ranking = Ranking.new(size), counts = List.filled(size, 0), retired = List.filled(size, false)
  for (change, pick) in steps {
    question = u32(Int(pick) % size)
    match change {
      :add => {
        ranking.add_blocked_rule(question)
        counts[question] += 1
      }
      :remove => if counts[question] > 0 {
        ranking.remove_blocked_rule(question)
        counts[question] -= 1
      }
      :retire | :restore => {
        ranking.set_retired(question, change == :retire)
        retired[question] = change == :retire
      }
    }

    var best: Int? = none, most = 0
    for candidate, count in counts {
      if count > most and not retired[candidate] { (best, most) = (some(candidate), count) }
    }

    expect ranking.best() == best
    expect ranking.has_blocker() == counts.any(count => count > 0)
  }
}

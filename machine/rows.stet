// Many short lists of numbers, packed end to end so that they take two allocations in all.

// Row i is items[starts[i]..starts[i + 1]].
internal type Rows { starts: List<u32> = [0], items: List<u32> = [] }
  claim divides_up(@starts, @items.size)

internal fn Rows.new() -> Rows {
  claim result.count() == 0

  Rows {}
}

internal fn Rows.count(self) -> Int { @starts.size - 1 }

internal fn Rows.item_count(self) -> Size { @items.size }

internal fn Rows.row(self, index: Int) -> [u32] {
  proved require 0 <= index < @count()

  claim never panics
  claim result == @row_or_empty(index)

  @items[@starts[index]..@starts[index + 1]]
}

internal fn Rows.push(edit self, row: [u32]) {
  spec last = (old self).count()

  claim @count() == last + 1 and @row_or_empty(last) == row
  claim every index in 0..last { @row_or_empty(index) == (old self).row_or_empty(index) }

  @items.extend(row)
  @starts.push(u32(@items.size))
}

// Returns the rows of a graph with every edge reversed: row j has i once for each j in this row i.
// Every item has to be the index of a row.
internal fn Rows.reversed(self) -> Rows {
  claim result.reverses(self)

  starts = starts_by_item(@items, @count())
  var items = List.filled(@items.size, u32(0)), next = copy starts
  for index in 0..@count() {
    invariant every target in 0..@count() {
      next[target] == starts[target] + occurrences(@items[..@starts[index]], target)
    }

    invariant every target in 0..@count() {
      every source: Int {
        occurrences(items[starts[target]..next[target]], source)
          == if source < index { occurrences(@row_or_empty(source), target) } else { 0 }
      }
    }

    row = @row(index)

    spec (was, was_next) = (items, next)
    place(edit items, edit next, proof_only(starts), row, u32(index))
    prove every target in 0..@count() {
      every source: Int {
        occurrences(items[starts[target]..next[target]], source)
          == occurrences(was[starts[target]..was_next[target]], source)
            + if source == index { occurrences(row, target) } else { 0 }
      }
    } by {
      padded(was[starts[target]..was_next[target]], items[starts[target]..next[target]], index)
    }
  }

  reversed = Rows { starts, items }
  prove every target in 0..@count() {
    reversed.row_or_empty(target) == reversed.items[reversed.starts[target]..next[target]]
  } by {
    unfold reversed.row_or_empty(target)
  }

  reversed
}

// Returns where rows would start if row j had room for each j among these items.
fn starts_by_item(items: [u32], count: Size) -> List<u32> {
  claim result.size == count + 1 and divides_up(result, items.size)
  claim every item in items { item < count }
  claim every item in 0..count { result[item + 1] == result[item] + occurrences(items, item) }

  var starts = List.filled(count + 1, u32(0))
  for done, item in items {
    invariant starts.size == count + 1 and starts[0] == 0
    invariant every at in 0..done { items[at] < count }

    starts[Int(item) + 1] += 1
  }

  for index in 1..starts.size {
    invariant every at in 0..index { starts[at] == count_below(items, at) }
    invariant every at in index..count + 1 { starts[at] == occurrences(items, at - 1) }

    starts[index] += starts[index - 1]
  }

  starts
}

// Adds `source` to the row of each target. `next` has where each row's free room begins.
fn place(
  edit items: List<u32>,
  edit next: List<u32>,
  starts: ProofOnly<List<u32>>,
  targets: [u32],
  source: u32,
) {
  proved require divides_up(starts, items.size) and are_partly_filled(starts, next)
  proved require every target in targets { target < starts.size - 1 }
  proved require every row in 0..starts.size - 1 {
    next[row] + occurrences(targets, row) <= starts[row + 1]
  }

  claim items.size == old items.size and are_partly_filled(starts, next)
  claim every row in 0..starts.size - 1 { next[row] == (old next)[row] + occurrences(targets, row) }
  claim every row in 0..starts.size - 1 {
    every at in Int(starts[row])..Int(next[row]) {
      items[at] == if at < (old next)[row] { (old items)[at] } else { source }
    }
  }

  for done, target in targets {
    invariant every row in 0..starts.size - 1 {
      next[row] == (old next)[row] + occurrences(targets[..done], row)
    }

    prove occurrences(targets[..done], target) < occurrences(targets, target)

    items[next[target]] = source
    next[target] += 1
  }
}

// The claims above are written in terms of these definitions, which are never compiled.

// The same as `row`, but defined for every index, as a claim needs.
internal spec fn Rows.row_or_empty(self, index: Int) -> [u32] {
  opaque

  claim result.size <= u32.max_value()
  claim if not 0 <= index < @starts.size - 1 { result.size == 0 }

  if 0 <= index < @starts.size - 1 { @items[@starts[index]..@starts[index + 1]] } else { [] }
}

internal spec fn Rows.reverses(self, other: Rows) -> Bool {
  @count() == other.count() and every target in 0..@count() {
    every source: Int {
      occurrences(@row_or_empty(target), source) == occurrences(other.row_or_empty(source), target)
    }
  }
}

internal spec fn occurrences(row: [u32], number: Int) -> Int { row.count(item => item == number) }

spec fn divides_up(starts: [u32], size: Int) -> Bool {
  starts.size > 0
    and starts[0] == 0
    and starts[starts.size - 1] == size
    and every later in 0..starts.size {
      every earlier in 0..later { starts[earlier] <= starts[later] }
    }
}

spec fn are_partly_filled(starts: [u32], next: [u32]) -> Bool {
  next.size == starts.size
    and every row in 0..starts.size - 1 { starts[row] <= next[row] <= starts[row + 1] }
}

spec fn count_below(items: [u32], limit: Int) -> Int { items.count(item => item < limit) }

proof fn padded(short: [u32], long: [u32], padding: Int) {
  require short.size <= long.size
  require every at, item in long {
    item == if at < short.size { short[at] } else { padding }
  }

  claim every number: Int {
    occurrences(long, number)
      == occurrences(short, number) + if number == padding { long.size - short.size } else { 0 }
  }
}

// Many short lists of numbers, packed end to end so that they take two allocations in all.

// Row i is items[starts[i]..starts[i + 1]].
internal type Rows { starts: List<u32> = [0], items: List<u32> = [] }

internal fn Rows.new() -> Rows { Rows {} }

internal fn Rows.count(self) -> Int { @starts.size - 1 }

internal fn Rows.item_count(self) -> Size { @items.size }

internal fn Rows.row(self, index: Int) -> [u32] { @items[@starts[index]..@starts[index + 1]] }

internal fn Rows.push(edit self, row: [u32]) {
  @items.extend(row)
  @starts.push(u32(@items.size))
}

// Returns the rows of a graph with every edge reversed: row j has i once for each j in this row i.
// Every item has to be the index of a row.
internal fn Rows.reversed(self) -> Rows {
  var starts = List.filled(@starts.size, u32(0))
  for item in @items { starts[Int(item) + 1] += 1 }
  for index in 1..starts.size { starts[index] += starts[index - 1] }

  var items = List.filled(@items.size, u32(0)), next = copy starts
  for index in 0..@count() {
    for item in @row(index) {
      items[next[item]] = u32(index)
      next[item] += 1
    }
  }

  Rows { starts, items }
}

// The same as `row`, but defined for every index, as a claim needs.
internal spec fn Rows.row_or_empty(self, index: Int) -> [u32] {
  if 0 <= index < @starts.size - 1 and @starts[index] <= @starts[index + 1] <= @items.size {
    @items[@starts[index]..@starts[index + 1]]
  } else {
    []
  }
}

test "reversing keeps each edge, even one that's repeated" {
  var rows = Rows.new()
  rows.push([])
  rows.push([0, 0])
  rows.push([1, 0])
  reversed = rows.reversed()
  expect reversed.count() == 3
  expect reversed.row(0) == [1, 1, 2] and reversed.row(1) == [2] and reversed.row(2).is_empty()
}

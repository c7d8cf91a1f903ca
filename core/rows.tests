test "rows read back as they were pushed" (lists: List<List<Int>>) {
  var rows = Rows.new()
  for list in lists { rows.push(list) }
  expect rows.size() == lists.size
  for at, list in lists { expect rows.row(at) == list }
}

test "gather sorts the chosen rows' items, and drops repeats" {
  var rows = Rows.new()
  rows.push([7, 2])
  rows.push([])
  rows.push([9])
  rows.push([2, 1])
  expect rows.gather([3, 1, 0]) == [1, 2, 7]
  expect rows.gather([]).is_empty()
}

test "inverting lists the rows that have each item" {
  var rows = Rows.new()
  rows.push([0, 2])
  rows.push([2])
  inverse = rows.inverted(3)
  expect inverse.row(0) == [0] and inverse.row(1).is_empty() and inverse.row(2) == [0, 1]
}

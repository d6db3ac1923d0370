test "covering carries on, but only downward" {
  covering = Covering([[2, 3], [], [4], [4, 4], [1], []])
  expect covering.covered_by(0).sorted() == [1, 2, 3, 4]
  expect covering.covered_by(3).sorted() == [1, 4]
  expect covering.covered_by(each(1, 5)).is_empty()
}

test "a circle is refused, and holds none of the remedies that only lead to it" {
  expect Covering([[0]]) fails Circle { remedies: [0] }
  expect Covering([[1], [2], [4, 3], [1], []]) fails Circle { remedies: [1, 2, 3] }
}

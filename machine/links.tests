test "a mesh's delay grows with each hop along a row or a column" {
  links = Links.mesh(3, 2, base: 4, per_hop: 10)
  expect links.core_count() == 6
  expect links.rows[0] == [4, 14, 24, 14, 24, 34]
  expect links.rows[4] == [24, 14, 24, 14, 4, 14]
  expect links.shortest_delay == 14
}

test "a table's delays may differ each way, and a core's own isn't the shortest" {
  links = Links.from_table([[1, 9], [5, 2]])
  expect links.rows == [[1, 9], [5, 2]]
  expect links.shortest_delay == 5
  expect Links.uniform(1, 3).shortest_delay == max_delay
}

test "delays that no machine could have are refused" {
  expect Links.uniform(each(-1, 0, 65_537), 1) fails :bad_core_count
  expect Links.mesh(each(0, 65_535), 2, 1, 1) fails :bad_core_count
  expect Links.from_table([]) fails :bad_core_count
  expect Links.from_table([[1, 1], [1]]) fails :not_square(1)
  expect Links.from_table([[1, 1], [each(-1, 0, 1 << 32), 1]]) fails :bad_delay(1, 0)
  expect Links.mesh(2, 1, base: 1, per_hop: max_delay) fails :bad_delay(0, 1)
  expect Links.uniform(2, max_delay) succeeds
}

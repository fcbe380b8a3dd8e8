test "each run of eight moves by one cell, and takes its end from the neighbour's" {
  (own, other) = ([0, 1, 2, 3, 4, 5, 6, 7], [10, 11, 12, 13, 14, 15, 16, 17])
  expect from_left(other, own) == [17, 0, 1, 2, 3, 4, 5, 6]
  expect from_right(own, other) == [1, 2, 3, 4, 5, 6, 7, 10]
}

test "dealing sorts cells by their parity" {
  expect dealt([0, 1, 2, 3, 4, 5, 6, 7], [8, 9, 10, 11, 12, 13, 14, 15])
    == Halves { even: [0, 2, 4, 6, 8, 10, 12, 14], odd: [1, 3, 5, 7, 9, 11, 13, 15] }
}

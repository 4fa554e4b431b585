test "the first in the order takes up a larger or a smaller total" {
  expect spread(130, [60, 30, 10], [0, 1, 2]) == [90, 30, 10]
  expect spread(50, [60, 30, 10], [0, 1, 2]) == [10, 30, 10]
  expect spread(25, [60, 30, 10], [0, 1, 2]) == [0, 15, 10]
}

test "a supplier that's left out of the order loses its minutes" {
  expect spread(100, [60, 30, 10], [2, 0]) == [60, 0, 40]
  expect spread(0, [0, 0], []) == [0, 0]
}

test "a slider trades with its first partner, and with the next once that's empty" {
  expect slide([60, 30, 10], 100, 2, 0, [0, 1]) == [70, 30, 0]
  expect slide([60, 30, 10], 100, 2, 50, [0, 1]) == [20, 30, 50]
  expect slide([60, 30, 10], 100, 2, 85, [0, 1]) == [0, 15, 85]
  expect slide([60, 30, 10], 100, 2, 50, [1, 0]) == [50, 0, 50]
}

test "a slider that's left where it is moves nothing" (a: u16, b: u16, c: u16) {
  split: Split = [a, b, c]
  expect slide(split, split.sum(), 1, b, [2, 0]) == split
}

const cliffs = [
  Cliff { supplier: 0, goal: :promise, minutes: 5, missed_at: 4 },
  Cliff { supplier: 1, goal: :discount, minutes: 600, missed_at: 601 },
]

test "a pointer snaps to a cliff from either side, but not from afar or from an end" {
  expect [589, 590, 610, 611].map(at => snapped(at, 1000, cliffs)) == [589, 600, 600, 611]
  expect snapped(0, 1000, cliffs) == 0
}

test "a step stops at a cliff or an end, and can leave a cliff" {
  expect stepped(595, 10, 1000, cliffs) == 600
  expect stepped(600, 10, 1000, cliffs) == 610
  expect stepped(1000, -1000, 1000, cliffs) == 600
  expect stepped(5, -10, 1000, cliffs) == 0
}

test "of two low points, the nearer is chosen" {
  curve = [
    Point { minutes: 0, total: 1 },
    Point { minutes: 5, total: 2 },
    Point { minutes: 9, total: 1 },
  ]
  expect lowest(curve, 5) == curve[2]
}

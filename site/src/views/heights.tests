import ../rules/units { Minutes }

fn curve_of(points: [(Minutes, Usd)]) -> List<Point> {
  points.map(((minutes, total)) => Point { minutes, total })
}

test "a saving that's all of a line's range fills the graph, however large the bill" {
  curve = curve_of([(0, 3_000_127.21), (100, 3_000_000)])
  now = curve[0].total
  expect Heights(curve, [], now).line(curve, now) == [(0.0, 0.0), (100.0, 100.0)]
}

test "a saving shows beside a far larger rise, and is green only where the total is lower" {
  curve = curve_of([(0, 3_000_100), (100, 3_000_000), (1100, 3_020_000)])
  now = curve[0].total

  // The $100 is drawn as $3,000, out of $22,900.
  expect Heights(curve, [], now).line(curve, now)
    == [(0.0, 86.9), (100.0, 100.0), (105.0, 86.9), (1100.0, 0.0)]
}

test "a small cliff shows on a steep line, but one that has no fee isn't made into a step" {
  cases: List<(Usd, F64)> = [(3_009_900, 13.1), (3_009_999.99, 0.0)]
  (beyond, drop) = each(cases)
  curve = curve_of([(0, 3_000_000), (499, 3_010_000), (500, beyond), (1000, 3_020_000)])
  cliff = Cliff { supplier: 0, goal: :promise, minutes: 500, missed_at: 499 }
  heights = Heights(curve, [cliff], curve[0].total)
  expect (heights.of(beyond) - heights.of(3_010_000)).to_fixed(1) == drop.to_fixed(1)
}

test "a cent of rounding doesn't look like a hill" {
  curve = curve_of([(0, 3_000_000.01), (100, 3_000_000)])
  now = curve[0].total
  expect Heights(curve, [], now).line(curve, now) == [(0.0, 99.0), (100.0, 100.0)]
}

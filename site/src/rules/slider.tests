import ./drawn { drawn_month }
import ./fixtures { Sketch, small_month }
import ./model { Model, Outcome }

fn slider_for(outlook: Outlook, lane: Size, supplier: Size, partner: Size? = none) -> Slider {
  Slider.of(outlook, lane, supplier, partner: partner) else panic("there's no such slider")
}

fn sliders_of(outlook: Outlook, partner: Size) -> List<Slider> {
  var found = List<Slider>()
  for lane in 0..outlook.lanes.size {
    for supplier in 0..outlook.accounts.size {
      if Slider.of(outlook, lane, supplier, partner: partner) is some(slider) { found.push(slider) }
    }
  }

  found
}

test "a supplier with no rate has no slider" {
  expect Slider.of(Outlook.of(small_month()), 1, 0) is none
}

test "a slider trades with the cheapest other supplier, unless one is chosen" {
  outlook = Outlook.of(small_month())
  expect slider_for(outlook, 0, 0).split_at(600) == [600, 400, 0]
  expect slider_for(outlook, 0, 0, partner: 2).split_at(600) == [600, 0, 400]
  expect slider_for(outlook, 1, 2, partner: 0).split_at(100) == [0, 400, 100]
}

test "a slider shows its own supplier's cliff, and its partner's" {
  outlook = Outlook.of(small_month())
  expect slider_for(outlook, 0, 1).cliffs(outlook)
    == [Cliff { supplier: 1, goal: :promise, minutes: 600, missed_at: 599 }]
  expect slider_for(outlook, 0, 0).cliffs(outlook)
    == [Cliff { supplier: 1, goal: :promise, minutes: 400, missed_at: 401 }]
}

test "the total falls toward a promise, drops by its fee, and then climbs" {
  outlook = Outlook.of(small_month())
  expect slider_for(outlook, 0, 1).curve(outlook).map(it => (it.minutes, it.total))
    == [(0, 508), (599, 490.03), (600, 460), (1000, 468)]
}

test "the cliffs are just those found by trying every position" (sketch: Sketch, partner: u8) {
  outlook = Outlook.of(sketch.month())
  for slider in sliders_of(outlook, partner % 4) {
    var expected = List<Cliff>()
    for left in 0..slider.span {
      before = outlook.loads_if(slider.lane, slider.split_at(left))
      after = outlook.loads_if(slider.lane, slider.split_at(left + 1))
      for supplier, account in outlook.accounts {
        for it in account.deal.thresholds() {
          was_reached = before[supplier].minutes >= it.minutes
          if was_reached == (after[supplier].minutes >= it.minutes) { continue }
          (minutes, missed_at) = if was_reached { (left, left + 1) } else { (left + 1, left) }
          expected.push(Cliff { supplier, goal: it.goal, minutes, missed_at })
        }
      }
    }

    found = slider.cliffs(outlook)
    expect found.size == expected.size and expected.all(cliff => found.has(cliff))
  }
}

test "the curve passes through the real total at every position" (sketch: Sketch, partner: u8) {
  month = sketch.month()
  outlook = Outlook.of(month)
  for slider in sliders_of(outlook, partner % 4) {
    curve = slider.curve(outlook)
    expect curve[0].minutes == 0 and curve[curve.size - 1].minutes == slider.span
    for at in 1..curve.size {
      (left, right) = (curve[at - 1], curve[at])
      for minutes in left.minutes..=right.minutes {
        var moved = copy month
        moved.assign(slider.lane, slider.split_at(minutes))
        expect (Outlook.of(moved).total() - left.total) * (right.minutes - left.minutes)
          == (right.total - left.total) * (minutes - left.minutes)
      }
    }
  }
}

test "with real prices, the curve is straight between its points but for rounding" (
  seed: u32,
  partner: u8,
) {
  set_time_limit(120s)
  month = drawn_month(seed, [40, 25])
  (outlook, model) = (Outlook.of(month), Model.of(month))
  for slider in sliders_of(outlook, partner % 7) {
    outcomes: List<Outcome> = List.filled_by(slider.span + 1, minutes => {
      var plan = outlook.plan()
      plan[slider.lane] = slider.split_at(minutes)
      model.outcome(plan)
    })

    curve = slider.curve(outlook)
    expect curve[0].minutes == 0 and curve[curve.size - 1].minutes == slider.span
    expect curve.all(point => point.total.units == outcomes[point.minutes].cents)
    for minutes in 1..slider.span {
      if curve.any(point => point.minutes == minutes) { continue }
      expect outcomes[minutes].exact * 2
        == outcomes[minutes - 1].exact + outcomes[minutes + 1].exact
    }
  }
}

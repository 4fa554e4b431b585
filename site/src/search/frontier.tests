import ../rules/fixtures { Sketch, every_plan, small_month }

fn finished(outlook: Outlook) -> Frontier {
  var frontier = Frontier(outlook)
  while frontier.refine(outlook) {}

  frontier
}

test "the choices run from the cheapest plan to the one with the best quality" {
  // The best quality puts everything on Cedar: 80% of $410, with $20 to Ash and $108 to Birch.
  choices = finished(Outlook.of(small_month())).choices
  expect choices.map(it => (it.total, it.points))
    == [(404.40, 120_000), (405.60, 129_000), (456, 135_000)]
}

test "no plan beats a choice on both price and quality" (sketch: Sketch) {
  set_time_limit(120s)
  outlook = Outlook.of(sketch.month())
  plans = every_plan(
    outlook.lanes.map(lane => (lane.traffic.forecast, lane.routes.map(it => it is not none)))
  )
  rivals = plans.map(plan => choice_of(outlook, plan))
  choices = finished(outlook).choices
  expect choices.first()?.total == rivals.map(it => it.total).min()
  expect choices.last()?.points == rivals.map(it => it.points).max()
  for choice in choices {
    expect rivals.has(choice)
    expect rivals.all(rival => not rival.is_as_good_as(choice) or choice.is_as_good_as(rival))
  }
}

import ../rules/deal { Deal, Promise }
import ../rules/drawn { drawn_month }
import ../rules/fixtures { Sketch, every_plan, small_month, supplier }
import ../rules/model { Model, every_outcome }
import ../rules/month { Month, Traffic }
import ../rules/units { FineUsd, Prefix, Price }

fn finished(outlook: Outlook) -> Frontier {
  var frontier = Frontier(outlook)
  while frontier.refine(outlook) {}

  frontier
}

test "the choices run from the cheapest plan to the one with the best quality" {
  // The best quality puts everything on Cedar: 80% of $410, with $20 to Ash and $108 to Birch.
  choices = finished(Outlook.of(small_month())).choices
  expect choices.map(it => (it.total, it.points))
    == [(404.40, 120_000), (405.60, 129_000), (456, 135_000)]
}

test "no plan beats a choice on both price and quality" (sketch: Sketch) {
  set_time_limit(120s)
  outlook = Outlook.of(sketch.month())
  plans = every_plan(
    outlook.lanes.map(lane => (lane.traffic.forecast, lane.routes.map(it => it is not none)))
  )
  rivals = plans.map(plan => choice_of(outlook, plan))
  choices = finished(outlook).choices
  expect choices.first()?.total == rivals.map(it => it.total).min()
  expect choices.last()?.points == rivals.map(it => it.points).max()
  for choice in choices {
    expect rivals.has(choice)
    expect rivals.all(rival => not rival.is_as_good_as(choice) or choice.is_as_good_as(rival))
  }
}

test "with real prices, only rounding lets a plan beat a choice" (seed: u32) {
  set_time_limit(120s)
  month = drawn_month(seed, [3, 2, 2])
  rivals = every_outcome(month)
  frontier = finished(Outlook.of(month))
  choices = frontier.choices

  // Rounding moves a supplier's bill by up to 1.5 cents, in each of the two plans.
  rounding_cents = 3 * month.suppliers.size
  expect frontier.is_cheapest_certain
  expect rivals.all(rival => choices[0].total.units <= rival.cents + rounding_cents)
  expect choices.last()?.points == rivals.map(it => it.points).max()
  for choice in choices {
    outcome = Model.of(month).outcome(choice.plan)
    expect (choice.total.units, choice.points) == (outcome.cents, outcome.points)
    expect rivals.all(rival => rival.points < outcome.points or rival.exact >= outcome.exact)
  }
}

test "there are enough tries for each of six suppliers to take each of three stretches" {
  expect List.filled_by(7, depth => 3.pow(depth)).sum() <= most_tries
}

test "the best quality is offered even if a huge fee stands in its way" {
  promise = Promise { minutes: 1, fee: each(20_000, 100_000_000), per_minute: 100 }
  var month = Month([
    supplier("Ash", 80, [("1", 0.01)], deal: Deal { promise }),
    supplier("Birch", 81, [("1", 0.01)]),
  ])
  month.add_destination(Traffic { name: "USA", code: "1", sent: [0, 0], forecast: 100 })
  expect finished(Outlook.of(month)).choices.map(it => it.plan) == [[[1, 99]], [[0, 100]]]
}

test "the cheapest plan doesn't pick the worse of two routes at one price" {
  // Birch is better everywhere, and costs no more for the first of twelve destinations.
  codes: List<Prefix> = List.filled_by(12, at => "{100 + at}")
  rising: List<(Prefix, Price)> =
    List.filled_by(12, at => (codes[at], FineUsd.units(1000 + at * at * 10)))
  var month = Month([supplier("Ash", 60, [("1", 0.01)]), supplier("Birch", 90, rising)])
  for code in codes {
    month.add_destination(Traffic { name: "Area", code, sent: [0, 0], forecast: 100_000 })
  }

  expect finished(Outlook.of(month)).choices[0].plan[0] == [0, 100_000]
}

// The page offers each choice as it's found, and a large month's chart fills before every gap has
// been searched. So a choice can't count on a later one to replace it.
test "no plan beats a choice at any stage of the search" (sketch: Sketch) {
  set_time_limit(120s)
  month = sketch.month()
  (outlook, rivals) = (Outlook.of(month), every_outcome(month))
  var frontier = Frontier(outlook)
  loop {
    for choice in frontier.choices {
      expect rivals.all(rival => rival.cents > choice.total.units or rival.points <= choice.points)
      expect rivals.all(rival => rival.points < choice.points or rival.cents >= choice.total.units)
    }

    if not frontier.refine(outlook) { break }
  }
}

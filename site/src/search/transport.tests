import ../rules/fixtures { every_plan }

const any_volume = Bounds { least: 0, most: 1000 }

test "with no bounds, everything goes to its cheapest supplier" {
  demands = [Demand { minutes: 5, costs: [3, 2] }, Demand { minutes: 7, costs: [9, none] }]
  expect cheapest_within(demands, [any_volume, any_volume]) == [[0, 5], [7, 0]]
}

test "a supplier is filled by way of another, when it has no route to what's spare" {
  demands = [
    Demand { minutes: 10, costs: [1, 2, none] },
    Demand { minutes: 6, costs: [none, 1, 2] },
  ]
  bounds = [any_volume, Bounds { least: 6, most: 1000 }, Bounds { least: 4, most: 1000 }]
  expect cheapest_within(demands, bounds) == [[6, 4, 0], [0, 2, 4]]
}

test "bounds that can't be met give no plan" {
  demands = [Demand { minutes: 5, costs: [1, none] }]
  expect cheapest_within(demands, [any_volume, Bounds { least: 1, most: 9 }]) is none
  expect cheapest_within(demands, [Bounds { least: 0, most: 4 }, any_volume]) is none
}

test "one supplier's excess isn't forced on another's shortfall, if two other moves cost less" {
  demands = [
    Demand { minutes: 1, costs: [0, 10, 1, none] },
    Demand { minutes: 1, costs: [none, 1, none, 0] },
  ]
  bounds = [Bounds { least: 0, most: 0 }, Bounds { least: 1, most: 9 }, any_volume, any_volume]
  expect cheapest_within(demands, bounds) == [[0, 0, 1, 0], [0, 1, 0, 0]]
}

type Few = Int where 0 <= it <= 3
type Small = Int where 0 <= it <= 5

fn cost_of(demands: [Demand], plan: [Split]) -> Int {
  var total = 0
  for at, demand in demands {
    for supplier, minutes in plan[at] { total += minutes * (demand.costs[supplier] else 0) }
  }

  total
}

test "it's as cheap as the best of all plans" (
  sizes: [Few; 3],
  prices: [[Small; 4]; 3],
  limits: [(Few, Small); 4],
) {
  demands = List.filled_by(3, at => Demand {
    minutes: sizes[at],
    costs: List.filled_by(4, to => if prices[at][to] == 0 and to != at {
      none
    } else {
      prices[at][to] - 2
    }),
  })

  bounds = limits.map(((least, width)) => Bounds { least, most: least + width })
  plans = every_plan(demands.map(it => (it.minutes, it.costs.map(cost => cost is not none))))
  allowed =
    plans.filter(plan => is_met(bounds, List.filled_by(4, at => plan.sum(split => split[at]))))
  found = cheapest_within(demands, bounds)
  expect found.map(plan => cost_of(demands, plan))
    == allowed.map(plan => cost_of(demands, plan)).min()
  if found is some(plan) { expect allowed.has(plan) }
}

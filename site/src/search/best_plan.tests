import ../rules/drawn { drawn_month }
import ../rules/fixtures { Sketch, every_plan, small_month }
import ../rules/model { Model, every_outcome, exact_per_cent }
import ../rules/month { Month }
import ./terms { units_per_cent }

test "the cheapest plan keeps the promise and earns the discount" {
  // Cedar's discounted price of $0.104 is still above Ash's, so it gets no more than it needs.
  found = best_plan(Outlook.of(small_month()), 0, 100)
  expect found == Found { plan: [[300, 600, 100], [0, 0, 500]], is_exhaustive: true }
}

test "a search that runs out of tries says so" {
  expect not best_plan(Outlook.of(small_month()), 0, 2).is_exhaustive
}

test "an empty month has an empty plan" {
  expect best_plan(Outlook.of(Month()), 0, 100) == Found { plan: [], is_exhaustive: true }
}

type Cents = Int where 0 <= it <= 20

test "no plan is better than the one that's found" (sketch: Sketch, worth: Cents) {
  set_time_limit(120s)
  outlook = Outlook.of(sketch.month())
  plans = every_plan(
    outlook.lanes.map(lane => (lane.traffic.forecast, lane.routes.map(it => it is not none)))
  )
  found = best_plan(outlook, worth * units_per_cent, 1000)
  expect found.is_exhaustive and plans.has(found.plan)
  expect cents_less_quality(outlook, found.plan, worth)
    == plans.map(plan => cents_less_quality(outlook, plan, worth)).min()
}

fn cents_less_quality(outlook: Outlook, plan: [Split], worth: Cents) -> Int {
  trial = outlook.with_plan(plan)
  trial.total().units - worth * trial.quality_points()
}

type Worth = Int where 0 <= it <= 3000

// If every volume and fee is multiplied, so is the best score, since each corner of the problem is.
// That lets a month of a real size be checked against trying every plan of a tiny one.
test "with four to six suppliers, no plan is better before rounding" (seed: u32, worth: Worth) {
  set_time_limit(120s)
  quality_worth = worth * exact_per_cent / 1000
  best = every_outcome(drawn_month(seed, [3, 2, 2]))
    .map(it => it.exact - quality_worth * it.points)
    .min()
  for scale in [1, 100_003] {
    month = drawn_month(seed, [3, 2, 2], scale: scale)
    found = best_plan(Outlook.of(month), quality_worth, 2000)
    outcome = Model.of(month).outcome(found.plan)
    expect found.is_exhaustive
    expect outcome.exact - quality_worth * outcome.points == best.map(score => score * scale)
  }
}

test "with seven to nine suppliers, a plan that's called the cheapest is" (seed: u32) {
  set_time_limit(120s)
  month = drawn_month(seed, [2, 2, 1], extra: 3)
  least = every_outcome(month).map(it => it.exact).min()
  (outlook, model) = (Outlook.of(month), Model.of(month))

  // The smaller limits cut most searches short, and the last is enough to try everything.
  for tries in [5, 20, 2000, 30_000] {
    found = best_plan(outlook, 0, tries)
    expect found.is_exhaustive or tries < 30_000
    if found.is_exhaustive { expect model.outcome(found.plan).exact == least }
  }
}

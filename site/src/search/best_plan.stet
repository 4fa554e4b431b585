// Searches for the best plan for the whole month, by branch and bound.
//
// It first plans as if every supplier gave its best terms, whatever its volume. If that plan leans
// on terms that it doesn't earn, it tries holding that supplier to each of its stretches in turn.
import ../rules/outlook { Outlook }
import ../rules/split { Split }
import ./terms { Stretch, Terms, any_volume, best_terms, stretches, terms_at }
import ./transport { Demand, cheapest_within }

// `is_exhaustive` is false if the search ran out of tries before it had ruled out every other plan.
pub data Found { plan: List<Split>, is_exhaustive: Bool }

// The lower is better. It's a plan's score and then minus its quality, which breaks a tie.
type Rank = (i128, Int)

type Search {
  quality_worth: Int,
  top_routes_only: Bool,
  tries_left: Int,
  best: Found,
  best_rank: Rank = (i128.max_value(), 0),
}

// `quality_worth` is what a point of quality is worth on one minute, in the units of Terms. With 0,
// this finds the cheapest plan, and the best sounding of those. `top_routes_only` keeps each
// destination to its best quality.
pub fn best_plan(
  outlook: Outlook,
  quality_worth: Int,
  tries: Int,
  top_routes_only: Bool = false,
) -> Found {
  best = Found { plan: outlook.plan(), is_exhaustive: true }
  var search = Search { quality_worth, top_routes_only, tries_left: tries, best }
  search.explore(outlook, outlook.accounts.map(it => Stretch {
    bounds: any_volume,
    terms: best_terms(it.deal),
  }))

  search.best
}

fn Search.explore(edit self, outlook: Outlook, assumed: [Stretch]) {
  if @tries_left == 0 {
    @best.is_exhaustive = false
    return
  }

  @tries_left -= 1
  demands = @demands_under(outlook, assumed)
  plan = cheapest_within(demands, assumed.map(it => it.bounds)) else return
  trial = outlook.with_plan(plan)
  hoped = score(trial, assumed, @quality_worth)
  points = trial.quality_points()
  if (hoped, -points) >= @best_rank { return }

  // These are the amounts by which each real bill is more than was assumed.
  surprises = List.filled_by(assumed.size, at => surprise(trial, at, assumed[at].terms))
  real = hoped + surprises.sum()
  if (real, -points) < @best_rank { (@best.plan, @best_rank) = (plan, (real, -points)) }
  if real == hoped { return }

  worst = surprises.find(surprises.max() else 0) else panic("some bill was a surprise")
  for stretch in stretches(outlook.accounts[worst].deal, outlook.sent_with(worst)) {
    narrowed = List.filled_by(assumed.size, at => if at == worst { stretch } else { assumed[at] })
    @explore(outlook, narrowed)
  }
}

fn Search.demands_under(self, outlook: Outlook, assumed: [Stretch]) -> List<Demand> {
  // Quality that's worth nothing still breaks ties. A chain of moves passes each supplier once, so
  // with this weight all the quality that it gains counts for less than one unit of cost.
  (cost_weight, quality_weight) = if @quality_worth == 0 {
    (100 * assumed.size + 1, 1)
  } else {
    (1, @quality_worth)
  }

  outlook.lanes.map(lane => {
    least_quality = if @top_routes_only {
      lane.routes.filter_map(it => it?.quality).max() else 0
    } else {
      0
    }

    costs = List.filled_by(assumed.size, at => {
      route = try lane.routes[at]
      if route.quality < least_quality { return none }
      assumed[at].terms.minute_cost(route.price) * cost_weight - quality_weight * route.quality
    })

    Demand { minutes: lane.traffic.forecast, costs }
  })
}

// A lower score is better.
fn score(trial: Outlook, assumed: [Stretch], quality_worth: Int) -> i128 {
  var sum = -i128(quality_worth) * trial.quality_points()
  for at, load in trial.loads { sum += assumed[at].terms.cost(load) }

  sum
}

fn surprise(trial: Outlook, supplier: Size, assumed: Terms) -> i128 {
  load = trial.loads[supplier]
  terms_at(trial.accounts[supplier].deal, load.minutes).cost(load) - assumed.cost(load)
}

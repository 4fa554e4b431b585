// The transportation problem: assigns each destination's minutes at the least cost, while keeping
// each supplier's volume within its bounds.
//
// Everything starts on its cheapest supplier, and is then shifted along the cheapest chains of
// suppliers until none helps. Shifting only along those keeps the assignment the cheapest one for
// its volumes at every step.
import ../rules/split { Split }
import ../rules/units { Minutes }

// `costs` has what a minute costs with each supplier, which may be negative, or none for no route.
pub data Demand { minutes: Minutes, costs: List<Int?> }

pub data Bounds { least: Int, most: Int }

// How many minutes outside its bounds a volume is.
fn Bounds.miss(self, volume: Int) -> Int { max(@least - volume, 0) + max(volume - @most, 0) }

// How far a volume can go in this direction, which is 1 or -1, before it meets a bound.
fn Bounds.room(self, volume: Int, direction: Int) -> Int? {
  [@least, @most].map(bound => (bound - volume) * direction).filter(distance => distance > 0).min()
}

// Minutes of one destination pass from one supplier to another.
data Hop { demand: Size, from: Size, to: Size }

// Hops that take minutes off one supplier and, perhaps by way of others, put as many on another.
data Chain { from: Size, to: Size, cost: Int, hops: List<Hop> }

// Returns none if the bounds can't all be met.
pub fn cheapest_within(demands: [Demand], bounds: [Bounds]) -> List<Split>? {
  var plan = demands.map(on_cheapest)
  loop {
    volumes = List.filled_by(bounds.size, at => plan.sum(split => split[at]))
    chains = cheapest_chains(demands, plan, bounds.size)
    chain = most_helpful(chains, bounds, volumes)
      else return if is_met(bounds, volumes) { plan } else { none }
    shift(edit plan, chain, bounds, volumes)
  }
}

fn on_cheapest(demand: Demand) -> Split {
  var split: Split = List.filled(demand.costs.size, 0)
  least = demand.costs.filter_map(cost => cost).min() else return split
  split[demand.costs.find(least) else panic("it came from this list")] = demand.minutes
  split
}

fn is_met(bounds: [Bounds], volumes: [Int]) -> Bool {
  for at, volume in volumes {
    if bounds[at].miss(volume) > 0 { return false }
  }

  true
}

// A chain helps if it brings the volumes closer to their bounds, or else keeps them as close and
// lowers the cost.
fn most_helpful(chains: [Chain], bounds: [Bounds], volumes: [Int]) -> Chain? {
  helpful = chains.filter(chain => (change_in_miss(chain, bounds, volumes), chain.cost) < (0, 0))
  helpful.min_by(chain => (change_in_miss(chain, bounds, volumes), chain.cost))
}

fn change_in_miss(chain: Chain, bounds: [Bounds], volumes: [Int]) -> Int {
  (giver, taker) = (bounds[chain.from], bounds[chain.to])
  (given, taken) = (volumes[chain.from], volumes[chain.to])
  giver.miss(given - 1) - giver.miss(given) + taker.miss(taken + 1) - taker.miss(taken)
}

// Moves as many minutes as every hop has, but stops where either end of the chain meets a bound.
fn shift(edit plan: List<Split>, chain: Chain, bounds: [Bounds], volumes: [Int]) {
  var amount = chain.hops.map(hop => Int(plan[hop.demand][hop.from])).min() else 0
  amount = min(amount, bounds[chain.from].room(volumes[chain.from], -1) else amount)
  amount = min(amount, bounds[chain.to].room(volumes[chain.to], 1) else amount)
  for hop in chain.hops {
    plan[hop.demand][hop.from] -= amount
    plan[hop.demand][hop.to] += amount
  }
}

// The cheapest chain between each two suppliers that have one, by Floyd and Warshall's method.
fn cheapest_chains(demands: [Demand], plan: [Split], count: Size) -> List<Chain> {
  var best = single_hops(demands, plan, count)
  for via in 0..count {
    for from in 0..count {
      for to in 0..count {
        if from == to { continue }
        first = best[from][via] else continue
        second = best[via][to] else continue
        cost = first.cost + second.cost
        if is_cheaper(cost, best[from][to]) {
          best[from][to] = Chain { from, to, cost, hops: first.hops + second.hops }
        }
      }
    }
  }

  best.flat_map(row => row.filter_map(chain => chain))
}

fn single_hops(demands: [Demand], plan: [Split], count: Size) -> List<List<Chain?>> {
  var best = List.filled(count, List<Chain?>.filled(count, none))
  for at, demand in demands {
    for from, minutes in plan[at] {
      if minutes == 0 { continue }
      now = demand.costs[from] else panic("minutes are only put on a route")
      for to, offer in demand.costs {
        cost = (offer else continue) - now
        if to != from and is_cheaper(cost, best[from][to]) {
          best[from][to] = Chain { from, to, cost, hops: [Hop { demand: at, from, to }] }
        }
      }
    }
  }

  best
}

fn is_cheaper(cost: Int, rival: Chain?) -> Bool {
  if rival is some(chain) { cost < chain.cost } else { true }
}

// How the month will end if the plan is followed. An Outlook has already looked up its rates, so
// it's quick to ask what a different split would cost.
import ./batches { cost_of }
import ./deal { Bill, Deal, Load }
import ./month { Destination, Month, Traffic }
import ./split { Split, spread }
import ./supplier { Route, cheapest_first, is_cheapest, routes_to }
import ./units { FineUsd, Minutes, Name, Usd }

// A supplier without its rate list, which may be long.
pub data Account { name: Name, hue: u8, deal: Deal }

// A destination, with each supplier's route to it, and what the minutes that it has sent there
// cost.
pub data Lane { traffic: Traffic, routes: List<Route?>, planned: Split, sent_costs: List<FineUsd> }

// Whether this assigns all of the remaining minutes, and only to suppliers with a route.
pub fn Lane.allows(self, planned: [Minutes]) -> Bool {
  claim result == (planned.sum() == @traffic.forecast and is_routed(@routes, planned))

  if planned.size != @routes.size { return false }
  for at, minutes in planned {
    if minutes > 0 and @routes[at] is none { return false }
  }

  planned.sum() == @traffic.forecast
}

pub spec fn is_routed(routes: [Route?], split: [Minutes]) -> Bool {
  split.size == routes.size
    and every at, minutes in split { minutes == 0 or routes[at] is not none }
}

// With no route this is 0, which never prices a minute, since an Outlook plans none there.
pub fn Lane.price(self, supplier: Size) -> FineUsd {
  claim if @routes[supplier] is some(route) { result == route.price }

  if @routes[supplier] is some(route) { route.price } else { 0 }
}

fn Lane.minutes(self, supplier: Size) -> Int {
  claim result == @traffic.sent[supplier] + @planned[supplier]

  @traffic.sent[supplier] + @planned[supplier]
}

fn Lane.cost(self, supplier: Size) -> FineUsd {
  @sent_costs[supplier] + @price(supplier) * @planned[supplier]
}

pub type Outlook {
  pub readonly accounts: List<Account>,
  pub readonly lanes: List<Lane>,
  pub readonly loads: List<Load>,
}
  claim @loads.size == @accounts.size
  claim every lane in @lanes {
    lane.routes.size == @accounts.size
      and lane.traffic.sent.size == @accounts.size
      and lane.planned.size == @accounts.size
      and lane.sent_costs.size == @accounts.size
  }
  // Even a plan that's only being tried assigns every minute, and has a price for each.
  claim every lane in @lanes {
    lane.planned.sum() == lane.traffic.forecast and is_routed(lane.routes, lane.planned)
  }
  // A supplier is billed once for each minute: a sent one at the price that it keeps, and a planned
  // one at its route's.
  claim every at in 0..@loads.size { is_load_of(@loads[at], @lanes, at) }

spec fn is_load_of(load: Load, lanes: [Lane], supplier: Size) -> Bool {
  load.minutes == lanes.sum(lane => lane.minutes(supplier))
    and load.cost.units == lanes.sum(
      lane => lane.sent_costs[supplier].units + lane.price(supplier).units * lane.planned[supplier]
    )
}

pub fn Outlook.of(month: Month) -> Outlook {
  claim result.accounts.map(it => it.deal) == month.suppliers.map(it => it.deal)
  claim every at, it in month.suppliers { result.accounts[at].name == it.name }
  claim result.lanes.size == month.destinations.size
  claim every at, it in month.destinations {
    result.lanes[at].traffic == it.traffic
      and result.lanes[at].planned == it.planned
      and result.lanes[at].sent_costs == it.kept.map(batches => cost_of(batches))
      and result.lanes[at].routes == month.suppliers.map(each => each.route_to(it.traffic.code))
  }

  accounts = month.suppliers.map(it => Account { name: it.name, hue: it.hue, deal: it.deal })
  lanes = month.destinations.map(it => Lane {
    traffic: it.traffic,
    routes: routes_to(month.suppliers, it.traffic.code),
    planned: it.planned,
    sent_costs: it.kept.map(batches => cost_of(batches)),
  })

  loads = List.filled_by(accounts.size, at => add_up(lanes, at))
  Outlook { accounts, lanes, loads }
}

fn add_up(lanes: [Lane], supplier: Size) -> Load {
  claim is_load_of(result, lanes, supplier)

  Load {
    minutes: lanes.sum(lane => lane.minutes(supplier)),
    cost: FineUsd.units(lanes.sum(lane => lane.cost(supplier).units)),
  }
}

// What each supplier would carry if one destination were split in another way.
pub fn Outlook.loads_if(self, at: Size, planned: Split) -> List<Load> {
  require at < @lanes.size and @lanes[at].allows(planned)
  claim result.size == @accounts.size
  claim every supplier in 0..result.size {
    is_load_of(result[supplier], @lanes.with_item_at(at, Lane { ..@lanes[at], planned }), supplier)
  }

  lane = @lanes[at]
  List.filled_by(@loads.size, supplier => {
    gain = planned[supplier] - lane.planned[supplier]
    Load {
      minutes: @loads[supplier].minutes + gain,
      cost: @loads[supplier].cost + lane.price(supplier) * gain,
    }
  })
}

pub fn Outlook.replan(edit self, at: Size, take planned: Split) {
  require at < @lanes.size and @lanes[at].allows(planned)
  claim @accounts == old @accounts
  claim @lanes == old @lanes.with_item_at(at, Lane { ..old @lanes[at], planned })

  @loads = @loads_if(at, planned)
  @lanes[at].planned = planned
}

// The same month with another plan, which has a split for each destination.
pub fn Outlook.with_plan(self, plan: [Split]) -> Outlook {
  require plan.size == @lanes.size
  claim result.accounts == @accounts and result.lanes.size == @lanes.size
  claim every at, lane in @lanes { result.lanes[at] == Lane { ..lane, planned: plan[at] } }

  var changed = self
  for at, planned in plan { changed.replan(at, planned) }

  changed
}

pub fn Outlook.plan(self) -> List<Split> { @lanes.map(lane => lane.planned) }

// The plan that goes by the rate lists alone, and gives each destination to its cheapest route.
pub fn Outlook.plan_by_rates(self) -> List<Split> {
  claim result.size == @lanes.size
  claim every at, lane in @lanes { lane.allows(result[at]) }
  claim every at, lane in @lanes {
    every supplier, minutes in result[at] { minutes == 0 or is_cheapest(lane.routes, supplier) }
  }

  @lanes.map(lane => {
    nothing: Split = List.filled(lane.routes.size, 0)
    spread(lane.traffic.forecast, nothing, cheapest_first(lane.routes))
  })
}

pub fn Outlook.bill(self, supplier: Size) -> Bill {
  @accounts[supplier].deal.bill(@loads[supplier])
}

// All of the suppliers' bills for these loads, added together.
pub fn Outlook.sum_of_bills(self, loads: [Load]) -> Bill {
  require loads.size == @accounts.size
  claim result.total().units == cents_owed(@accounts, loads)

  var sum = Bill { calls: 0, discount: 0, penalty: 0 }
  for at, account in @accounts {
    bill = account.deal.bill(loads[at])
    sum.calls += bill.calls
    sum.discount += bill.discount
    sum.penalty += bill.penalty
  }

  sum
}

spec fn cents_owed(accounts: [Account], loads: [Load]) -> Int {
  range_list(0, accounts.size).sum(at => accounts[at].deal.bill(loads[at]).total().units)
}

pub fn Outlook.total(self) -> Usd {
  claim result.units == cents_owed(@accounts, @loads)

  @sum_of_bills(@loads).total()
}

pub fn Outlook.total_if(self, at: Size, planned: Split) -> Usd {
  require at < @lanes.size and @lanes[at].allows(planned)

  @sum_of_bills(@loads_if(at, planned)).total()
}

// A lane allows just the splits that its month does.
pub proof fn allows_as_the_month_does(month: Month, at: Size, planned: Split) {
  require at < month.destinations.size
  claim if Outlook.of(month) returns outlook {
    if month.allows(month.destinations[at].traffic, planned) returns is_allowed {
      is_allowed == outlook.lanes[at].allows(planned)
    }
  }
}

// A what-if costs the same as the month does once that change has been made.
pub proof fn what_if_comes_true(before: Month, after: Month, at: Size, planned: Split) {
  require at < before.destinations.size and identical(after.suppliers, before.suppliers)
  require after.destinations
    == before.destinations.with_item_at(at, Destination { ..before.destinations[at], planned })
  claim if Outlook.of(before) returns now and Outlook.of(after) returns later {
    if now.total_if(at, planned) returns foreseen and later.total() returns billed {
      foreseen == billed
    }
  }
}

pub fn Outlook.sent_with(self, supplier: Size) -> Int {
  @lanes.sum(lane => lane.traffic.sent[supplier])
}

pub fn Outlook.remaining(self) -> Int { @lanes.sum(lane => lane.traffic.forecast) }

// The average quality of the minutes that are still to come, if there are any.
pub fn Outlook.quality(self) -> F64? {
  if @remaining() == 0 { return none }
  F64(@quality_points()) / F64(@remaining())
}

// The quality of each planned minute, added up.
pub fn Outlook.quality_points(self) -> Int { @lanes.sum(lane => lane.quality_points()) }

fn Lane.quality_points(self) -> Int {
  var points = 0
  for at, minutes in @planned { points += minutes * (@routes[at]?.quality else 0) }

  points
}

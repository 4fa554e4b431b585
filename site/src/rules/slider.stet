// One supplier's slider for one destination: what each position means, where its cliffs are, and
// how the month's total runs along it.
import ./deal { Goal }
import ./outlook { Lane, Outlook }
import ./split { Split, share_at, slide }
import ./supplier { cheapest_first }
import ./units { Minutes, Usd }

// The slider runs from 0 to `span`, which is the destination's forecast. `start` is the split that
// it moves from, and `partners` are the other suppliers in the order that they trade with it.
pub type Slider {
  pub readonly lane: Size,
  pub readonly supplier: Size,
  pub readonly span: Minutes,
  start: Split,
  partners: List<Size>,
}
  claim @supplier < @start.size and @partners.size > 0 and @partners.all_distinct(at => at)
  claim every at in @partners { at < @start.size and at != @supplier }

// There's a slider only if the supplier has a route, and someone to trade with. That's `partner`
// first, if one has been chosen, and then the cheapest.
pub fn Slider.of(outlook: Outlook, lane: Size, supplier: Size, partner: Size? = none) -> Slider? {
  require lane < outlook.lanes.size and supplier < outlook.accounts.size
  spec it = outlook.lanes[lane]
  claim (result is not none)
    == (it.traffic.forecast > 0
      and it.routes[supplier] is not none
      and any other, route in it.routes { other != supplier and route is not none })
  claim if result is some(slider) {
    slider.lane == lane
      and slider.supplier == supplier
      and slider.start == it.planned
      and slider.is_for(outlook)
  }

  Lane { traffic, routes, planned, .. } = outlook.lanes[lane]
  var partners = cheapest_first(routes).filter(at => at != supplier)
  if routes[supplier] is none or partners.is_empty() or traffic.forecast == 0 { return none }
  partners.sort_by(at => partner != at)
  Slider { lane, supplier, span: traffic.forecast, start: planned, partners }
}

// The slider spans its lane's forecast, and trades among just the suppliers that have a route.
spec fn Slider.is_for(self, outlook: Outlook) -> Bool {
  outlook.lanes.get(@lane) is some(lane)
    and @span == lane.traffic.forecast
    and @start.size == lane.routes.size
    and every at, route in lane.routes {
      (route is not none) == (at == @supplier or @partners.has(at))
    }
}

pub fn Slider.split_at(self, minutes: Minutes) -> Split {
  require minutes <= @span
  claim result.size == @start.size and result.sum() == @span and result[@supplier] == minutes
  claim every at, share in result { share == @share(minutes, at) }

  slide(@start, @span, @supplier, minutes, @partners)
}

spec fn Slider.share(self, position: Minutes, supplier: Size) -> Int {
  if supplier == @supplier { return position }
  place = @partners.find(supplier) else return 0
  share_at(@span - position, @start, @partners, place)
}

// No position of a slider is ever turned down.
pub proof fn every_position_is_allowed(outlook: Outlook, slider: Slider, position: Minutes) {
  require slider.is_for(outlook) and position <= slider.span
  claim if slider.split_at(position) returns split { outlook.lanes[slider.lane].allows(split) }
}

// A place where a supplier's threshold is crossed. It's reached at `minutes`, and missed at
// `missed_at`, which is one minute to the left or the right.
pub data Cliff { supplier: Size, goal: Goal, minutes: Minutes, missed_at: Minutes }

// Every supplier's cliffs are here, since the minutes that one gains are lost by another.
pub fn Slider.cliffs(self, outlook: Outlook) -> List<Cliff> {
  require @lane < outlook.lanes.size and @start.size == outlook.accounts.size
  claim every cliff in result { @is_cliff(outlook, cliff) }
  claim every cliff: Cliff {
    if @is_cliff(outlook, cliff) { result.has(cliff) }
  }

  var found = List<Cliff>()
  for supplier, account in outlook.accounts {
    invariant every cliff in found { @is_cliff(outlook, cliff) }
    invariant every cliff: Cliff {
      if cliff.supplier < supplier and @is_cliff(outlook, cliff) { found.has(cliff) }
    }

    elsewhere = outlook.loads[supplier].minutes - outlook.lanes[@lane].planned[supplier]
    thresholds = account.deal.thresholds()
    for at, threshold in thresholds {
      invariant every cliff: Cliff {
        if @is_cliff(outlook, cliff)
            and (cliff.supplier < supplier
              or (cliff.supplier == supplier
                and thresholds[..at].any(it => it.goal == cliff.goal))) {
          found.has(cliff)
        }
      }

      if @edge(supplier, threshold.minutes - elsewhere) is some((minutes, missed_at)) {
        found.push(Cliff { supplier, goal: threshold.goal, minutes, missed_at })
      }
    }
  }

  found.sort_by(cliff => cliff.minutes)
  found
}

spec fn Slider.is_cliff(self, outlook: Outlook, cliff: Cliff) -> Bool {
  require @lane < outlook.lanes.size

  account = outlook.accounts.get(cliff.supplier) else return false
  target = account.deal.target(cliff.goal) else return false
  elsewhere = outlook.loads[cliff.supplier].minutes - outlook.lanes[@lane].planned[cliff.supplier]
  @is_edge(cliff.supplier, target - elsewhere, cliff.minutes, cliff.missed_at)
}

// These positions are neighbors, and only the first gives a supplier the minutes that it needs.
spec fn Slider.is_edge(self, supplier: Size, needed: Int, enough: Minutes, short: Minutes) -> Bool {
  max(enough, short) <= @span
    and (enough - short).abs() == 1
    and @share(short, supplier) < needed <= @share(enough, supplier)
}

// A share only rises or only falls along a slider, so there's at most one edge to find.
fn Slider.edge(self, supplier: Size, needed: Int) -> (Minutes, Minutes)? {
  require supplier < @start.size
  claim if result is some((enough, short)) { @is_edge(supplier, needed, enough, short) }
  claim every enough: Minutes {
    every short: Minutes {
      if @is_edge(supplier, needed, enough, short) { result == some((enough, short)) }
    }
  }

  is_enough_at_zero = @gives(0, supplier, needed)
  if is_enough_at_zero == @gives(@span, supplier, needed) { return none }
  var low: Minutes = 0, high = @span
  while high - low > 1 {
    middle = (low + high) / 2
    if @gives(middle, supplier, needed) == is_enough_at_zero { low = middle } else { high = middle }
  }

  if is_enough_at_zero { (low, high) } else { (high, low) }
}

fn Slider.gives(self, position: Minutes, supplier: Size, needed: Int) -> Bool {
  @split_at(position)[supplier] >= needed
}

pub data Point { minutes: Minutes, total: Usd }

// The month's total at each place where it bends or jumps, from left to right. Between two of them
// it's a straight line, apart from the rounding of bills to cents.
pub fn Slider.curve(self, outlook: Outlook) -> List<Point> {
  var places = Set<Minutes>.of([0, @start[@supplier], @span])
  for cliff in @cliffs(outlook) {
    places.add(cliff.minutes)
    places.add(cliff.missed_at)
  }

  // The line also bends where one partner runs out, and the next starts to give way.
  var emptied_at = @start[@supplier]
  for partner in @partners {
    emptied_at += @start[partner]
    places.add(emptied_at)
  }

  var points = List<Point>()
  for minutes in places {
    points.push(Point { minutes, total: outlook.total_if(@lane, @split_at(minutes)) })
  }

  points.sort_by(point => point.minutes)
  points
}

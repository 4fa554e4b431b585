// One supplier's slider for one destination: what each position means, where its cliffs are, and
// how the month's total runs along it.
import ./deal { Goal }
import ./outlook { Lane, Outlook }
import ./split { Split, slide }
import ./supplier { cheapest_first }
import ./units { Minutes, Usd }

// The slider runs from 0 to `span`, which is the destination's forecast. `start` is the split that
// it moves from, and `partners` are the other suppliers in the order that they trade with it.
pub type Slider {
  pub readonly lane: Size,
  pub readonly supplier: Size,
  pub readonly span: Minutes,
  start: Split,
  partners: List<Size>,
}
  claim @supplier < @start.size and @partners.size > 0 and @partners.all_distinct(at => at)
  claim every at in @partners { at < @start.size and at != @supplier }

// There's a slider only if the supplier has a route, and someone to trade with. That's `partner`
// first, if one has been chosen, and then the cheapest.
pub fn Slider.of(outlook: Outlook, lane: Size, supplier: Size, partner: Size? = none) -> Slider? {
  require lane < outlook.lanes.size and supplier < outlook.accounts.size

  Lane { traffic, routes, planned } = outlook.lanes[lane]
  var partners = cheapest_first(routes).filter(at => at != supplier)
  if routes[supplier] is none or partners.is_empty() or traffic.forecast == 0 { return none }
  partners.sort_by(at => partner != at)
  Slider { lane, supplier, span: traffic.forecast, start: planned, partners }
}

pub fn Slider.split_at(self, minutes: Minutes) -> Split {
  require minutes <= @span

  slide(@start, @span, @supplier, minutes, @partners)
}

// A place where a supplier's threshold is crossed. It's reached at `minutes`, and missed at
// `missed_at`, which is one minute to the left or the right.
pub data Cliff { supplier: Size, goal: Goal, minutes: Minutes, missed_at: Minutes }

// Every supplier's cliffs are here, since the minutes that one gains are lost by another.
pub fn Slider.cliffs(self, outlook: Outlook) -> List<Cliff> {
  var found = List<Cliff>()
  for supplier, account in outlook.accounts {
    elsewhere = outlook.loads[supplier].minutes - outlook.lanes[@lane].planned[supplier]
    for threshold in account.deal.thresholds() {
      if @edge(supplier, threshold.minutes - elsewhere) is some((minutes, missed_at)) {
        found.push(Cliff { supplier, goal: threshold.goal, minutes, missed_at })
      }
    }
  }

  found.sort_by(cliff => cliff.minutes)
  found
}

// Finds two neighboring positions, of which only the first gives a supplier the minutes that it
// needs. A share only rises or only falls along a slider, so there's at most one such place.
fn Slider.edge(self, supplier: Size, needed: Int) -> (Minutes, Minutes)? {
  claim (result is none) == (@gives(0, supplier, needed) == @gives(@span, supplier, needed))
  claim if result is some((enough, short)) {
    (enough - short).abs() == 1
      and @gives(enough, supplier, needed)
      and not @gives(short, supplier, needed)
  }

  is_enough_at_zero = @gives(0, supplier, needed)
  if is_enough_at_zero == @gives(@span, supplier, needed) { return none }
  var low: Minutes = 0, high = @span
  while high - low > 1 {
    middle = (low + high) / 2
    if @gives(middle, supplier, needed) == is_enough_at_zero { low = middle } else { high = middle }
  }

  if is_enough_at_zero { (low, high) } else { (high, low) }
}

fn Slider.gives(self, position: Minutes, supplier: Size, needed: Int) -> Bool {
  @split_at(position)[supplier] >= needed
}

pub data Point { minutes: Minutes, total: Usd }

// The month's total at each place where it bends or jumps, from left to right. Between two of them
// it's a straight line, apart from the rounding of bills to cents.
pub fn Slider.curve(self, outlook: Outlook) -> List<Point> {
  var places = Set<Minutes>.of([0, @start[@supplier], @span])
  for cliff in @cliffs(outlook) {
    places.add(cliff.minutes)
    places.add(cliff.missed_at)
  }

  // The line also bends where one partner runs out, and the next starts to give way.
  var emptied_at = @start[@supplier]
  for partner in @partners {
    emptied_at += @start[partner]
    places.add(emptied_at)
  }

  var points = List<Point>()
  for minutes in places {
    points.push(Point { minutes, total: outlook.total_if(@lane, @split_at(minutes)) })
  }

  points.sort_by(point => point.minutes)
  points
}

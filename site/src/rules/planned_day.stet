// The proof that a day that went as planned leaves every bill as it was.
import ./batches { each_minute, is_resized }
import ./dial_codes { Falls }
import ./month { Destination, Month }
import ./outlook { Lane, Outlook }
import ./report { Report, is_loaded, is_updated }
import ./split { left_to_send }
import ./supplier { Supplier }
import ./units { Minutes, Price }

// The report lowers nothing, and each route's new minutes are within its planned ones.
spec fn went_as_planned(was: Destination, now: Destination) -> Bool {
  was.planned.size == was.traffic.sent.size
    and now.traffic.sent.size == was.traffic.sent.size
    and every at, sent in was.traffic.sent {
      sent <= now.traffic.sent[at] <= sent + was.planned[at]
    }
}

// A destination that the report added would have had new minutes and no planned ones.
pub proof fn keeps_every_bill(before: Month, report: Report, after: Month, supplier: Size) {
  require is_loaded(before, report, :keep_minutes, Falls(), after)
    and supplier < before.suppliers.size
  require after.destinations.size == before.destinations.size
  require every at, it in before.destinations { went_as_planned(it, after.destinations[at]) }
  claim if Outlook.of(before) returns was and Outlook.of(after) returns now {
    if was.bill(supplier) returns earlier and now.bill(supplier) returns later { later == earlier }
  }

  prove every place, it in before.destinations {
    costs_the_same(before.suppliers[supplier], supplier, it, after.destinations[place])
  } by {
    keeps_each_route(before, report, after, place, supplier)
  }

  if Outlook.of(before) returns was and Outlook.of(after) returns now {
    adds_up_the_same(was.lanes, now.lanes, supplier)
    prove was.loads[supplier].cost.units == was.lanes.sum(it => owed(it, supplier))
    prove now.loads[supplier].cost.units == now.lanes.sum(it => owed(it, supplier))
    prove now.loads[supplier] == was.loads[supplier]
  }
}

// This supplier carries as many minutes there in all, and they cost as much.
spec fn costs_the_same(supplier: Supplier, at: Size, was: Destination, now: Destination) -> Bool {
  price = supplier.route_to(was.traffic.code).map(it => it.price.units) else 0
  now.traffic.code == was.traffic.code
    and now.traffic.sent[at] + now.planned[at] == was.traffic.sent[at] + was.planned[at]
    and each_minute(now.kept[at]).sum(it => it.units) + price * now.planned[at]
      == each_minute(was.kept[at]).sum(it => it.units) + price * was.planned[at]
}

// What's left of the plan is exactly the new forecast, so no minute changes its supplier.
proof fn keeps_each_route(before: Month, report: Report, after: Month, place: Size, at: Size) {
  require place < before.destinations.size and place < after.destinations.size
  require identical(after.suppliers, before.suppliers) and at < before.suppliers.size

  spec was = before.destinations[place]
  spec now = after.destinations[place]

  require is_updated(before.suppliers, report, :keep_minutes, Falls(), was, now)
    and went_as_planned(was, now)

  claim costs_the_same(before.suppliers[at], at, was, now)

  left = left_to_send(was.planned, was.traffic.sent, now.traffic.sent)
  sums_agree(left, now.traffic.sent, was.planned, was.traffic.sent)
  prove left.sum() == now.traffic.forecast
  prove now.planned == left
  adds_at_one_price(
    each_minute(was.kept[at]),
    each_minute(now.kept[at]),
    before.suppliers[at].route_to(was.traffic.code)?.price,
  )
}

proof fn sums_agree(a: [Minutes], b: [Minutes], c: [Minutes], d: [Minutes]) {
  require a.size == b.size and b.size == c.size and c.size == d.size
  require every at in 0..a.size { a[at] + b[at] == c[at] + d[at] }
  claim a.sum() + b.sum() == c.sum() + d.sum()

  if a.size > 0 { sums_agree(a[1..], b[1..], c[1..], d[1..]) }
}

// The new minutes cost what they were planned to, since both have today's price.
proof fn adds_at_one_price(before: [Price], after: [Price], present: Price?) {
  require after.size >= before.size and is_resized(before, after, after.size, present)
  claim after.sum(it => it.units)
    == before.sum(it => it.units)
      + (present.map(it => it.units) else 0) * (after.size - before.size)

  if after.size > before.size { adds_at_one_price(before, after[..after.size - 1], present) }
}

proof fn adds_up_the_same(was: [Lane], now: [Lane], at: Size) {
  require was.size == now.size
  require every place, it in was {
    carried(now[place], at) == carried(it, at) and owed(now[place], at) == owed(it, at)
  }

  claim now.sum(it => carried(it, at)) == was.sum(it => carried(it, at))
  claim now.sum(it => owed(it, at)) == was.sum(it => owed(it, at))

  if was.size > 0 { adds_up_the_same(was[1..], now[1..], at) }
}

spec fn carried(lane: Lane, at: Size) -> Int {
  (lane.traffic.sent.get(at) else 0) + (lane.planned.get(at) else 0)
}

spec fn owed(lane: Lane, at: Size) -> Int {
  if at >= lane.sent_costs.size or at >= lane.routes.size or at >= lane.planned.size { return 0 }
  lane.sent_costs[at].units + lane.price(at).units * lane.planned[at]
}

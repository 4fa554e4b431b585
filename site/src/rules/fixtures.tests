// Months for the tests: a small one that is easy to work out by hand, and generated ones.
import ./deal { Deal, Discount, Promise, Tenths }
import ./month { Month, Traffic }
import ./rates { Rate, RateList }
import ./split { Split, spread }
import ./supplier { Supplier, cheapest_first, routes_to }
import ./units { FineUsd, Minutes, Name, Prefix, Price, Quality, Usd }

pub fn supplier(
  name: Name,
  quality: Quality,
  prices: [(Prefix, Price)],
  deal: Deal = Deal {},
) -> Supplier {
  Supplier {
    name,
    quality,
    deal,
    rates: Map.of(prices, ((prefix, price)) => (prefix, Rate { price })),
  }
}

// Ash is the cheapest. Birch was promised 1,000 minutes, and Cedar gives 20% off at 1,500.
pub fn small_month() -> Month {
  promise = Promise { minutes: 1000, fee: 30, per_minute: 0.05 }
  discount = Discount { minutes: 1500, percent: 20 }
  var month = Month([
    supplier("Ash", 60, [("44", 0.01), ("447", 0.10)]),
    supplier("Birch", 80, [("44", 0.12), ("33", 0.25)], deal: Deal { promise }),
    supplier("Cedar", 90, [("4", 0.13), ("33", 0.20)], deal: Deal { discount }),
  ])
  month.add_destination(Traffic {
    name: "UK mobile",
    code: "447",
    sent: [200, 400, 0],
    forecast: 1000,
  })

  month.add_destination(Traffic { name: "France", code: "33", sent: [0, 0, 900], forecast: 500 })
  month
}

// There are no deals, and the total is $200.
pub fn uk_month() -> Month {
  var month = Month([
    supplier("Alpha", 80, [("44", 0.01), ("447", 0.10)]),
    supplier("Beta", 80, [("44", 0.15)]),
  ])
  month.add_destination(Traffic { name: "UK mobile", code: "447", sent: [1000, 0], forecast: 1000 })
  month
}

// Beta was promised 600 minutes, and the plan just keeps that. The total is $250.
pub fn promised_month() -> Month {
  promise = Promise { minutes: 600, fee: 50, per_minute: 0 }
  var month = Month([
    supplier("Alpha", 80, [("44", 0.01), ("447", 0.10)]),
    supplier("Beta", 80, [("33", 0.02), ("44", 0.15)], deal: Deal { promise }),
  ])
  month.add_destination(Traffic {
    name: "UK mobile",
    code: "447",
    sent: [1000, 200],
    forecast: 1000,
  })

  month.assign(0, [600, 400])
  month
}

type Few = Int where 0 <= it <= 6
type Several = Int where 0 <= it <= 20

// The makings of a generated month. It has three suppliers and up to three destinations, and so few
// minutes that a test can try every way of assigning them.
pub data Sketch { deals: [DealSketch; 3], destinations: [DestinationSketch; 3] }

pub data DealSketch {
  promised: Several?,
  fee: Several,
  per_minute: Few,
  discount_at: Several?,
  tenths: Few,
}

pub data DestinationSketch { forecast: Few, cells: [CellSketch; 3] }

// A cell whose price is 0 has no rate. The others cost whole dollars, so nothing is rounded.
pub data CellSketch { price: Few, quality: Few, sent: Few, wanted: Few }

pub fn Sketch.month(self) -> Month {
  var month = Month(List.filled_by(3, at => @supplier(at)))
  for place, destination in @destinations {
    order = cheapest_first(routes_to(month.suppliers, "{place + 1}"))
    if order.is_empty() { continue }
    sent: Split = destination.cells.map(cell => if cell.price == 0 { 0 } else { cell.sent })
    wanted: Split = destination.cells.map(cell => cell.wanted)
    forecast = destination.forecast
    month.add_destination(Traffic { name: "Land {place}", code: "{place + 1}", sent, forecast })
    month.assign(month.destinations.size - 1, spread(forecast, wanted, order))
  }

  month
}

fn Sketch.supplier(self, at: Size) -> Supplier {
  var rates = RateList()
  for place, destination in @destinations {
    cell = destination.cells[at]
    if cell.price > 0 {
      rates["{place + 1}"] = Rate { price: FineUsd(cell.price), quality: cell.quality * 15 }
    }
  }

  terms = @deals[at]
  promise = terms.promised.map(minutes => Promise {
    minutes,
    fee: Usd(terms.fee),
    per_minute: FineUsd(terms.per_minute),
  })

  discount =
    terms.discount_at.map(minutes => Discount { minutes, percent: Tenths(terms.tenths * 10) })
  Supplier { name: "Supplier {at}", quality: 50, deal: Deal { promise, discount }, rates }
}

// Every way to assign some destinations' minutes. Each is given as its forecast, and whether each
// supplier has a route to it.
pub fn every_plan(destinations: [(Minutes, List<Bool>)]) -> List<List<Split>> {
  var plans: List<List<Split>> = [[]]
  for (forecast, has_route) in destinations {
    splits = every_split(forecast, has_route)
    plans = plans.flat_map(plan => splits.map(split => plan + [split]))
  }

  plans
}

fn every_split(total: Minutes, has_route: [Bool]) -> List<Split> {
  if has_route.is_empty() {
    return if total == 0 { [[]] } else { [] }
  }

  var splits = List<Split>()
  for first in 0..=if has_route[0] { total } else { 0 } {
    head: Split = [first]
    for rest in every_split(total - first, has_route[1..]) { splits.push(head + rest) }
  }

  splits
}

// The month's total, worked out plainly from README.md's rules. It shares no code with the page, so
// that a slip there doesn't change its answers too.
import ./batches { Batches }
import ./deal { Deal }
import ./fixtures { every_plan }
import ./month { Month }
import ./split { Split }
import ./supplier { Supplier }

// Exact amounts are in hundred-millionths of a dollar.
pub const exact_per_cent = 1_000_000

// A price is in hundred-thousandths of a dollar.
pub data Offer { price: Int, quality: Int }

// `offers` and `sent` have a row for each destination, and a column for each supplier. The prices
// that sent minutes keep are taken as given here, and sent.tests checks those.
pub data Model { deals: List<Deal>, offers: List<List<Offer?>>, sent: List<List<Batches>> }

// `exact` has no rounding, and `points` is the quality of each planned minute, added up.
pub data Outcome { cents: Int = 0, exact: Int = 0, points: Int = 0 }

pub fn Model.of(month: Month) -> Model {
  Model {
    deals: month.suppliers.map(it => it.deal),
    offers: month.destinations.map(it => month.suppliers.map(each => offer(each, it.traffic.code))),
    sent: month.destinations.map(it => it.kept),
  }
}

fn offer(supplier: Supplier, code: Str) -> Offer? {
  var found: Offer? = none, length = 0
  for prefix, rate in supplier.rates {
    if code.starts_with(prefix) and prefix.size > length {
      found = Offer { price: rate.price.units, quality: rate.quality else supplier.quality }
      length = prefix.size
    }
  }

  found
}

pub fn Model.outcome(self, plan: [Split]) -> Outcome {
  var outcome = Outcome {}
  for supplier, deal in @deals {
    var volume = 0, cost = 0
    for at, split in plan {
      for batch in @sent[at][supplier] {
        volume += batch.minutes
        cost += batch.minutes * batch.price.units
      }

      minutes = split[supplier]
      if minutes == 0 { continue }
      route = @offers[at][supplier] else panic("these minutes have no rate")
      volume += minutes
      cost += minutes * route.price
      outcome.points += split[supplier] * route.quality
    }

    off = if deal.discount is some(it) and volume >= it.minutes { it.percent.units } else { 0 }
    penalty = if deal.promise is some(it) and volume < it.minutes {
      it.fee.units * 1000 + (it.minutes - volume) * it.per_minute.units
    } else {
      0
    }

    calls = in_thousands(cost)
    outcome.cents += calls - in_thousands(calls * off) + in_thousands(penalty)
    outcome.exact += cost * (1000 - off) + penalty * 1000
  }

  outcome
}

fn in_thousands(amount: Int) -> Int {
  amount / 1000 + if amount % 1000 >= 500 { 1 } else { 0 }
}

pub fn every_outcome(month: Month) -> List<Outcome> {
  model = Model.of(month)
  shapes = List.filled_by(
    month.destinations.size,
    at => (month.destinations[at].traffic.forecast, model.offers[at].map(it => it is not none)),
  )
  every_plan(shapes).map(plan => model.outcome(plan))
}

// Generated months that are like real ones: four to six suppliers, prefixes inside each other, and
// prices and discounts that have to be rounded.
import random
import ./deal { Deal, Discount, Promise, Tenths }
import ./month { Month, Traffic }
import ./rates { Rate, RateList }
import ./split { Split, spread }
import ./supplier { Supplier, cheapest_first, routes_to }
import ./units { FineUsd, Minutes, Prefix, Usd }

const codes: List<Prefix> = ["447", "4479", "33"]
const listable: List<Prefix> = ["4", "44", "447", "4479", "3", "33"]

// There's a destination for each forecast. `scale` multiplies every volume and fee, and `extra`
// adds suppliers.
pub fn drawn_month(seed: u32, forecasts: [Minutes], scale: Int = 1, extra: Int = 0) -> Month {
  var dice = random.new(seed)
  usual_price = [800, 20_000, 900_000][dice.below(3)]
  var month = Month()
  for at in 0..4 + extra + dice.below(3) {
    // The first supplier has a rate for everything, so that no forecast is refused.
    var rates = RateList()
    for prefix in listable {
      if at > 0 and dice.below(2) == 0 { continue }
      price = FineUsd.units(usual_price + dice.below(usual_price))
      rates[prefix] = Rate {
        price,
        quality: if dice.below(2) == 0 { dice.below(101) } else { none },
      }
    }

    month.add_supplier(Supplier {
      name: "Supplier {at}",
      quality: dice.below(101),
      deal: Deal {},
      rates,
    })
  }

  for at, forecast in forecasts {
    routes = routes_to(month.suppliers, codes[at])
    sent: Split =
      routes.map(route => if route is none { 0 } else { dice.below(forecast + 2) * scale })
    wanted: Split = routes.map(_ => dice.below(forecast / 2 + 1) * scale)
    month.add_destination(Traffic {
      name: "Land {at}",
      code: codes[at],
      sent,
      forecast: forecast * scale,
    })

    month.assign(at, spread(forecast * scale, wanted, cheapest_first(routes)))
  }

  // Most thresholds can be reached, but not all of them at once.
  reach = forecasts.sum() * 2 / 3 + 2
  for at, supplier in copy month.suppliers {
    sent = month.destinations.sum(it => it.traffic.sent[at])
    promise = Promise {
      minutes: sent + dice.below(reach) * scale,
      fee: Usd.units(dice.below(usual_price * reach / 2000 + 2) * scale),
      per_minute: FineUsd.units(dice.below(usual_price)),
    }

    discount = Discount {
      minutes: sent + dice.below(reach) * scale,
      percent: Tenths.units(dice.below(400)),
    }

    deal = Deal {
      promise: if dice.below(5) > 0 { promise } else { none },
      discount: if dice.below(5) > 0 { discount } else { none },
    }

    month.update_supplier(at, Supplier { ..supplier, deal })
  }

  // Some prices have changed since the minutes were sent.
  for at, supplier in copy month.suppliers {
    var rates = supplier.rates
    for _, edit rate in rates {
      if dice.below(2) == 0 {
        rate.price = FineUsd.units(usual_price + dice.below(usual_price))
      }
    }

    month.update_supplier(at, Supplier { ..supplier, rates })
  }

  month
}

// A small month for the tests, whose figures are easy to work out by hand.
import ./deal { Deal, Discount, Promise }
import ./month { Month, Traffic }
import ./rates { Rate }
import ./supplier { Supplier }
import ./units { Name, Prefix, Price, Quality }

pub fn supplier(
  name: Name,
  quality: Quality,
  prices: [(Prefix, Price)],
  deal: Deal = Deal {},
) -> Supplier {
  Supplier {
    name,
    quality,
    deal,
    rates: Map.of(prices, ((prefix, price)) => (prefix, Rate { price })),
  }
}

// Ash is the cheapest. Birch was promised 1,000 minutes, and Cedar gives 20% off at 1,500.
pub fn small_month() -> Month {
  promise = Promise { minutes: 1000, fee: 30, per_minute: 0.05 }
  discount = Discount { minutes: 1500, percent: 20 }
  var month = Month([
    supplier("Ash", 60, [("44", 0.01), ("447", 0.10)]),
    supplier("Birch", 80, [("44", 0.12), ("33", 0.25)], deal: Deal { promise }),
    supplier("Cedar", 90, [("4", 0.13), ("33", 0.20)], deal: Deal { discount }),
  ])
  month.add_destination(Traffic {
    name: "UK mobile",
    code: "447",
    sent: [200, 400, 0],
    forecast: 1000,
  })

  month.add_destination(Traffic { name: "France", code: "33", sent: [0, 0, 900], forecast: 500 })
  month
}

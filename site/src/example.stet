// The month that a first visit shows. Its carrier is behind on a promise to Northlight and close to
// a discount from Kestrel. The suppliers and their prices are made up.
import ./rules/deal { Deal, Discount, Promise }
import ./rules/month { Month, Traffic }
import ./rules/rates { Rate, RateList }
import ./rules/split { Split }
import ./rules/supplier { Supplier }
import ./rules/units { Minutes, Name, Prefix, Price, Quality }

pub fn example_month() -> Month {
  var month = Month([tidewire(), northlight(), kestrel(), aurum()])
  for each in traffic() {
    month.add_destination(each) catch _ { panic("the example breaks a rule") }
  }

  month
}

// Each row has the minutes sent with each supplier, and then the forecast.
fn traffic() -> List<Traffic> {
  rows: List<(Name, Prefix, Split, Minutes)> = [
    ("India mobile", "9198", [470_000, 140_000, 60_000, 0], 680_000),
    ("UK mobile", "4474", [90_000, 70_000, 370_000, 0], 540_000),
    ("Mexico", "52", [410_000, 45_000, 0, 0], 460_000),
    ("Nigeria mobile", "23480", [290_000, 20_000, 95_000, 0], 420_000),
    ("São Paulo mobile", "55119", [25_000, 230_000, 0, 0], 260_000),
    ("Philippines mobile", "639", [0, 15_000, 160_000, 10_000], 190_000),
    ("Germany mobile", "4915", [0, 0, 15_000, 150_000], 180_000),
    ("Kenya mobile", "2547", [85_000, 0, 0, 0], 90_000),
  ]

  rows.map(((name, code, sent, forecast)) => Traffic { name, code, sent, forecast })
}

fn tidewire() -> Supplier {
  var rates = listed([
    ("234", 0.0940), ("2348", 0.0790), ("254", 0.1720), ("2547", 0.1510), ("44", 0.0031),
    ("447", 0.0118), ("52", 0.0041), ("55", 0.0068), ("55119", 0.0152), ("91", 0.0094),
  ])
  rate_quality(edit rates, [("2348", 51), ("52", 74)])
  Supplier { name: "Tidewire", hue: 0, quality: 63, deal: Deal {}, rates }
}

fn northlight() -> Supplier {
  var rates = listed([
    ("234", 0.0865), ("44", 0.0038), ("447", 0.0139), ("49", 0.0052), ("491", 0.0265),
    ("52", 0.0068), ("55", 0.0074), ("55119", 0.0146), ("63", 0.0890), ("639", 0.1080),
    ("91", 0.0102), ("919", 0.0124),
  ])
  rate_quality(edit rates, [("234", 76), ("919", 88)])
  promise = Promise { minutes: 1_200_000, fee: 2_000, per_minute: 0.004 }
  Supplier { name: "Northlight", hue: 1, quality: 84, deal: Deal { promise }, rates }
}

fn kestrel() -> Supplier {
  var rates = listed([
    ("234", 0.0910), ("23480", 0.0848), ("254", 0.1620), ("25473", 0.1980), ("44", 0.0035),
    ("447", 0.0146), ("4474", 0.0112), ("49", 0.0249), ("55", 0.0171), ("63", 0.1045),
    ("91", 0.0111),
  ])
  rate_quality(edit rates, [("23480", 70), ("4474", 82)])
  discount = Discount { minutes: 1_500_000, percent: 4 }
  Supplier { name: "Kestrel", hue: 2, quality: 78, deal: Deal { discount }, rates }
}

fn aurum() -> Supplier {
  var rates = listed([
    ("234", 0.0990), ("254", 0.1690), ("44", 0.0049), ("447", 0.0165), ("49", 0.0044),
    ("4915", 0.0232), ("4917", 0.0251), ("52", 0.0085), ("63", 0.1120),
  ])
  rate_quality(edit rates, [("234", 89)])
  promise = Promise { minutes: 300_000, fee: 750, per_minute: 0 }
  Supplier { name: "Aurum", hue: 3, quality: 95, deal: Deal { promise }, rates }
}

fn listed(prices: [(Prefix, Price)]) -> RateList {
  Map.of(prices, ((prefix, price)) => (prefix, Rate { price }))
}

fn rate_quality(edit rates: RateList, scores: [(Prefix, Quality)]) {
  for (prefix, quality) in scores {
    if edit rates.get(prefix) is some(rate) { rate.quality = quality }
  }
}

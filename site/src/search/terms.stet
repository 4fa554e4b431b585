// Between two of a supplier's thresholds, its bill is a straight line. The search works with those
// lines, in hundred-millionths of a dollar, so that a discounted price is still a whole number.
import ../rules/deal { Deal, Load, Promise }
import ../rules/units { FineUsd }
import ./transport { Bounds }

pub const units_per_cent = 1_000_000

// `thousandths` is how much of a listed price is paid, and `broken` is a promise that isn't kept.
pub data Terms { thousandths: Int, broken: Promise? }

pub fn terms_at(deal: Deal, minutes: Int) -> Terms {
  off = if deal.discount is some(it) and minutes >= it.minutes { it.percent.units } else { 0 }
  broken = if deal.promise is some(it) and minutes < it.minutes { deal.promise } else { none }
  Terms { thousandths: 1000 - off, broken }
}

// Every threshold is reached. No bill is lower than these terms make it.
pub fn best_terms(deal: Deal) -> Terms { terms_at(deal, Int.max_value()) }

// What one more minute adds to the bill. It's negative if it takes more than that off a penalty.
pub fn Terms.minute_cost(self, price: FineUsd) -> Int {
  price.units * @thousandths - (@broken?.per_minute else 0).units * 1000
}

// The bill, without any rounding.
pub fn Terms.cost(self, load: Load) -> i128 {
  calls = i128(load.cost.units) * @thousandths
  promise = @broken else return calls
  missing = i128(promise.minutes - load.minutes)
  calls + i128(promise.fee.units) * units_per_cent + missing * promise.per_minute.units * 1000
}

// The search compares bills without rounding, and each is within a cent and a half of the real one.
pub proof fn cost_is_near_the_bill(deal: Deal, load: Load) {
  claim if deal.bill(load) returns bill and terms_at(deal, load.minutes).cost(load) returns cost {
    (bill.total().units * units_per_cent - cost).abs() * 2 <= 3 * units_per_cent
  }
}

// A range of planned minutes over which a supplier's terms stay the same.
pub data Stretch { bounds: Bounds, terms: Terms }

pub const any_volume = Bounds { least: 0, most: 1 << 50 }

// The stretches that are still open to a supplier that has carried `sent`, from the highest down.
pub fn stretches(deal: Deal, sent: Int) -> List<Stretch> {
  claim result.size <= 3

  // No volume is left out of the search.
  claim every planned in 0..=any_volume.most {
    result.any(it => it.bounds.least <= planned <= it.bounds.most)
  }

  starts = deal.thresholds().map(it => it.minutes - sent).filter(start => start > 0) + [0]
  var found = List<Stretch>(), most = any_volume.most
  ordered = starts.sorted()
  for least in reverse ordered {
    invariant every planned in most + 1..=any_volume.most {
      found.any(it => it.bounds.least <= planned <= it.bounds.most)
    }

    if least > most { continue }
    found.push(Stretch { bounds: Bounds { least, most }, terms: terms_at(deal, sent + least) })
    most = least - 1
  }

  found
}

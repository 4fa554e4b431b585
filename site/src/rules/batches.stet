// The minutes that one supplier has carried to one destination, and the prices that they keep.
import json { Json }
import ./tally { Tally }
import ./units { FineUsd, Minutes, Prefix, Price }

// Some minutes, before any rounding, and the dial code that a report had for them.
pub data Part { dial_code: Prefix, minutes: Tally }

// A month may have tens of thousands, so each is saved as a bare pair.
pub Part is StandIn {
  fn stand_in(self) -> (Prefix, Tally) { (@dial_code, @minutes) }

  fn from_stand_in(take pair: (Prefix, Tally)) -> Part? {
    Part { dial_code: pair.0, minutes: pair.1 }
  }
}

// Minutes that were entered at one price. `parts` is none unless a report has counted longer
// prefixes in their figure.
pub data Batch { minutes: Minutes, price: Price, parts: List<Part>? = none } where minutes > 0
pub Batch is Json { parts as "dialed" }

// The earliest to be entered comes first.
pub type Batches = List<Batch>

// The price of every single minute, in the order that they were entered.
pub spec fn each_minute(batches: [Batch]) -> [Price] {
  batches.flat_map(it => List.filled(it.minutes, it.price))
}

// They differ in their dial codes at most.
pub spec fn has_same_prices(before: [Batch], after: [Batch]) -> Bool {
  each_minute(after) == each_minute(before)
}

pub fn minutes_of(batches: [Batch]) -> Int {
  claim result == each_minute(batches).size

  batches.sum(it => it.minutes)
}

pub fn cost_of(batches: [Batch]) -> FineUsd {
  claim result.units == each_minute(batches).sum(price => price.units)

  FineUsd.units(batches.sum(it => it.price.units * it.minutes))
}

// How many minutes are at each price, even if that price has come back since another.
pub fn minutes_by_price(batches: [Batch]) -> Map<Price, Int> {
  claim every price: Price {
    (result.get(price) else 0) == each_minute(batches).count(it => it == price)
  }

  var found = Map<Price, Int>()
  for batch in batches { found.get_or_insert(batch.price, 0) += batch.minutes }

  found
}

// Brings the batches to a new figure. A lower one takes off the latest minutes, and a higher one
// adds minutes at the present price, so it's none if there's no such price.
pub fn resized(take batches: Batches, minutes: Minutes, present: Price?) -> Batches? {
  spec before = each_minute(old batches)
  claim (result is none) == (minutes > before.size and present is none)
  claim if result is some(after) { is_resized(before, each_minute(after), minutes, present) }
  claim if minutes == before.size { result == old batches }

  more = minutes - minutes_of(batches)
  if more <= 0 { return earliest(batches, minutes) }
  price = try present
  if batches.last() is some(latest) and latest.price == price {
    batches[batches.size - 1].minutes += more
  } else {
    batches.push(Batch { minutes: more, price })
  }

  batches
}

pub spec fn is_resized(before: [Price], after: [Price], minutes: Int, present: Price?) -> Bool {
  after.size == minutes and every at, price in after {
    if at < before.size { price == before[at] } else { present == price }
  }
}

fn earliest(batches: [Batch], minutes: Minutes) -> Batches {
  claim each_minute(result) == each_minute(batches)[..min(minutes, each_minute(batches).size)]
  claim if minutes >= each_minute(batches).size { result == batches }

  var found = Batches(), left = minutes
  for at, batch in batches {
    invariant left == max(minutes - each_minute(batches[..at]).size, 0)
    invariant each_minute(found) == each_minute(batches[..at])[..minutes - left]
    invariant if minutes >= each_minute(batches).size { found == batches[..at] }

    taken = min(batch.minutes, left)
    if taken > 0 { found.push(Batch { ..batch, minutes: taken }) }
    left -= taken
  }

  found
}

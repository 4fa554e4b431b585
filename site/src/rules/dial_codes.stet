// Which of the switch's dial codes a destination's sent minutes came from. `home` is always that
// destination's prefix, which stands for the minutes that have no dial code.
import json { Json }
import ./batches { Batch, Batches, Part, each_minute, has_same_prices }
import ./tally { Tally, take_common }
import ./units { Minutes, Prefix, Price }

pub type DialCodes = Map<Prefix, Tally>

pub data Origin { home: Prefix, supplier: Size, code: Prefix }
pub Origin is Json

// A figure that rounds to nothing has no batch to keep its dial codes, and perhaps no destination.
pub type Fractions = Map<Origin, Tally>

// All that a report says of dial codes. `parts` has each figure's, the earliest first, by its
// destination's prefix and its supplier.
pub data Dialed {
  parts: Map<(Prefix, Size), List<Part>> = Map(),
  fractions: Fractions = Fractions(),
}

// Whole minutes that a report no longer has for a dial code, and the position of their batch.
pub data Fall { batch: Size, code: Prefix, minutes: Minutes }

// Only the figures that have some are here, by their destination's prefix and their supplier.
pub type Falls = Map<(Prefix, Size), List<Fall>>

// The destination's form may have raised or lowered a batch since a report gave its dial codes.
fn parts_of(batch: Batch, home: Prefix) -> List<Part> {
  var parts: List<Part> = batch.dialed else [], sum = Tally()
  for part in parts { sum.add(part.minutes) }

  typed = batch.minutes - sum.rounded()
  if typed > 0 { parts.push(Part { code: home, minutes: Tally(typed) }) }
  if typed < 0 {
    var room = Tally(batch.minutes)
    for edit part in parts { part.minutes = take_common(edit room, edit part.minutes) }
  }

  parts
}

fn as_parts(codes: DialCodes) -> List<Part> { codes.map((code, minutes) => Part { code, minutes }) }

pub fn parts_in(batches: [Batch], home: Prefix) -> List<Part> {
  batches.flat_map(it => parts_of(it, home))
}

// Gives each batch its share of the parts, in order. The last also takes what was rounded off.
pub fn with_dial_codes(batches: [Batch], home: Prefix, take parts: List<Part>) -> Batches {
  claim has_same_prices(batches, result)

  parts.retain(it => not it.minutes.is_zero())
  has_longer = parts.any(it => it.code != home)
  var noted = Batches(), next = 0
  for at, batch in batches {
    invariant has_same_prices(batches[..at], noted)

    var room = Tally(batch.minutes), dialed = DialCodes()
    if at == batches.size - 1 { room.add(Tally(1)) }
    while next < parts.size and not room.is_zero() {
      edit part = parts[next]
      dialed.get_or_insert(part.code, Tally()).add(take_common(edit room, edit part.minutes))
      if part.minutes.is_zero() { next += 1 }
    }

    noted.push(Batch { ..batch, dialed: if has_longer { as_parts(dialed) } else { none } })
  }

  noted
}

// `parts` has all that a report gives for a figure, and `falls` what it no longer does.
pub data Recount { parts: List<Part>, falls: List<Fall> }

// Finds a figure's sent minutes among those that a report has for it. The rest are new, and come
// last.
pub fn recount(batches: [Batch], home: Prefix, take reported: DialCodes) -> Recount {
  claim batches.any(it => it.dialed is not none) or result.falls.is_empty()

  // Each dial code has the first call on its own line.
  var sought = List<Sought>()
  for batch, it in batches {
    for part in parts_of(it, home) {
      var missing = part
      found = take_common(edit missing.minutes, edit reported.get_or_insert(part.code, Tally()))
      sought.push(Sought { batch, found: Part { ..part, minutes: found }, missing })
    }
  }

  reported.retain((_, minutes) => not minutes.is_zero())
  var parts = List<Part>(), falls = List<Fall>()
  for edit it in sought {
    parts.push(it.found)
    find_under_other_codes(edit it.missing, home, edit reported, edit parts)

    // A batch that has no dial codes is among the latest, which a lower figure takes off anyway.
    minutes = it.missing.minutes.rounded_down()
    if minutes > 0 and batches[it.batch].dialed is not none {
      falls.push(Fall { batch: it.batch, code: it.missing.code, minutes })
    }
  }

  Recount { parts: parts + as_parts(reported), falls }
}

// One of a batch's parts, while it's being looked for in a report.
data Sought { batch: Size, found: Part, missing: Part }

// The same calls may be reported by a shorter or a longer code than before. A line for the
// destination's own prefix names no dial code, so the minutes keep the one that they have.
fn find_under_other_codes(
  edit missing: Part,
  home: Prefix,
  edit reported: DialCodes,
  edit found: List<Part>,
) {
  for code, edit minutes in reported {
    if missing.minutes.is_zero() { return }
    if code.starts_with(missing.code) or missing.code.starts_with(code) {
      found.push(Part {
        code: if code == home { missing.code } else { code },
        minutes: take_common(edit missing.minutes, edit minutes),
      })
    }
  }
}

// Each supplier's sent minutes to a destination, without those that have fallen away.
pub fn staying(kept: [Batches], home: Prefix, falls: Falls) -> List<Batches> {
  claim result.size == kept.size
  claim every at, batches in kept {
    if falls.get((home, at)) is some(own) {
      result[at] == without(batches, own)
    } else {
      result[at] == batches
    }
  }

  claim if falls.is_empty() { result == kept }

  List.filled_by(kept.size, at => if falls.get((home, at)) is some(own) {
    without(kept[at], own)
  } else {
    kept[at]
  })
}

fn without(batches: [Batch], falls: [Fall]) -> Batches {
  // No minute is added, or given another price.
  claim every price: Price {
    each_minute(result).count(it => it == price) <= each_minute(batches).count(it => it == price)
  }

  // A batch that has no falls stays whole.
  claim every at, batch in batches { falls.any(it => it.batch == at) or result.has(batch) }

  var left = Batches()
  for at, batch in batches {
    minutes = batch.minutes - falls.filter(it => it.batch == at).sum(it => it.minutes)
    if minutes > 0 { left.push(Batch { ..batch, minutes }) }
  }

  left
}

// How many whole minutes a figure loses.
pub fn fallen_from(home: Prefix, supplier: Size, falls: Falls) -> Int {
  if falls.get((home, supplier)) is some(own) { own.sum(it => it.minutes) } else { 0 }
}

// The suppliers after one that's removed each move up a place.
pub fn without_supplier(fractions: Fractions, leaving: Size) -> Fractions {
  var left = Fractions()
  for origin, minutes in fractions {
    if origin.supplier < leaving { left[origin] = minutes }
    if origin.supplier > leaving {
      left[Origin { ..origin, supplier: origin.supplier - 1 }] = minutes
    }
  }

  left
}

// Which of the switch's dial codes a destination's sent minutes came from.
//
// A `code` is always a destination's prefix, and a `dial_code` is a prefix as a report wrote it.
// Minutes that have no dial code have their destination's `code` in its place.
import json { Json }
import ./batches { Batch, Batches, Part, each_minute, has_same_prices }
import ./tally { Tally, take_common }
import ./units { Minutes, Prefix, Price }

pub type ByDialCode = Map<Prefix, Tally>

// Names a figure, which is the minutes that one supplier has sent to one destination.
pub data FigureKey { code: Prefix, supplier: Size }

// Names one dial code's share of a figure.
pub data Origin { destination_code: Prefix, supplier: Size, dial_code: Prefix }

// Saved months and backups have these older names.
pub Origin is Json {
  destination_code as "home"
  dial_code as "code"
}

// A figure that rounds to nothing has no batch to keep its dial codes, and perhaps no destination.
pub type Fractions = Map<Origin, Tally>

// All that a report says of dial codes. Each figure's parts have the earliest first.
pub data Breakdown { parts: Map<FigureKey, List<Part>> = Map(), fractions: Fractions = Fractions() }

// Whole minutes that a report no longer has for a dial code, and the position of their batch.
pub data Fall { batch: Size, dial_code: Prefix, minutes: Minutes }

// Only the figures that have some are here.
pub type Falls = Map<FigureKey, List<Fall>>

// The destination's form may have raised or lowered a batch since a report gave its dial codes.
fn parts_of(batch: Batch, code: Prefix) -> List<Part> {
  var parts: List<Part> = batch.parts else [], sum = Tally()
  for part in parts { sum.add(part.minutes) }

  typed = batch.minutes - sum.rounded()
  if typed > 0 { parts.push(Part { dial_code: code, minutes: Tally(typed) }) }
  if typed < 0 {
    var room = Tally(batch.minutes)
    for edit part in parts { part.minutes = take_common(edit room, edit part.minutes) }
  }

  parts
}

fn as_parts(tallies: ByDialCode) -> List<Part> {
  tallies.map((dial_code, minutes) => Part { dial_code, minutes })
}

pub fn parts_in(batches: [Batch], code: Prefix) -> List<Part> {
  batches.flat_map(it => parts_of(it, code))
}

// Gives each batch its share of the parts, in order. The last also takes what was rounded off.
pub fn with_dial_codes(batches: [Batch], code: Prefix, take parts: List<Part>) -> Batches {
  claim has_same_prices(batches, result)

  parts.retain(it => not it.minutes.is_zero())
  has_longer = parts.any(it => it.dial_code != code)
  var noted = Batches(), next = 0
  for at, batch in batches {
    invariant has_same_prices(batches[..at], noted)

    var room = Tally(batch.minutes), share = ByDialCode()
    if at == batches.size - 1 { room.add(Tally(1)) }
    while next < parts.size and not room.is_zero() {
      edit part = parts[next]
      share.get_or_insert(part.dial_code, Tally()).add(take_common(edit room, edit part.minutes))
      if part.minutes.is_zero() { next += 1 }
    }

    noted.push(Batch { ..batch, parts: if has_longer { as_parts(share) } else { none } })
  }

  noted
}

// `parts` has all that a report gives for a figure, and `falls` what it no longer does.
pub data Recount { parts: List<Part>, falls: List<Fall> }

// Finds a figure's sent minutes among those that a report has for it. The rest are new, and come
// last.
pub fn recount(batches: [Batch], code: Prefix, take reported: ByDialCode) -> Recount {
  claim batches.any(it => it.parts is not none) or result.falls.is_empty()

  // Each dial code has the first call on its own line.
  var sought = List<Sought>()
  for batch, it in batches {
    for part in parts_of(it, code) {
      var missing = part
      found =
        take_common(edit missing.minutes, edit reported.get_or_insert(part.dial_code, Tally()))
      sought.push(Sought { batch, found: Part { ..part, minutes: found }, missing })
    }
  }

  reported.retain((_, minutes) => not minutes.is_zero())
  var parts = List<Part>(), falls = List<Fall>()
  for edit it in sought {
    parts.push(it.found)
    find_under_other_dial_codes(edit it.missing, code, edit reported, edit parts)

    // A batch that has no dial codes is among the latest, which a lower figure takes off anyway.
    minutes = it.missing.minutes.rounded_down()
    if minutes > 0 and batches[it.batch].parts is not none {
      falls.push(Fall { batch: it.batch, dial_code: it.missing.dial_code, minutes })
    }
  }

  Recount { parts: parts + as_parts(reported), falls }
}

// One of a batch's parts, while it's being looked for in a report.
data Sought { batch: Size, found: Part, missing: Part }

// The same calls may be reported by a shorter or a longer dial code than before. A line for the
// destination's own prefix names no dial code, so the minutes keep the one that they have.
fn find_under_other_dial_codes(
  edit missing: Part,
  code: Prefix,
  edit reported: ByDialCode,
  edit found: List<Part>,
) {
  for dial_code, edit minutes in reported {
    if missing.minutes.is_zero() { return }
    if dial_code.starts_with(missing.dial_code) or missing.dial_code.starts_with(dial_code) {
      found.push(Part {
        dial_code: if dial_code == code { missing.dial_code } else { dial_code },
        minutes: take_common(edit missing.minutes, edit minutes),
      })
    }
  }
}

// Each supplier's sent minutes to a destination, without those that have fallen away.
pub fn staying(kept: [Batches], code: Prefix, falls: Falls) -> List<Batches> {
  claim result.size == kept.size
  claim every at, batches in kept {
    if falls.get(FigureKey { code, supplier: at }) is some(own) {
      result[at] == without(batches, own)
    } else {
      result[at] == batches
    }
  }

  claim if falls.is_empty() { result == kept }

  List.filled_by(kept.size, at => if falls.get(FigureKey { code, supplier: at }) is some(own) {
    without(kept[at], own)
  } else {
    kept[at]
  })
}

fn without(batches: [Batch], falls: [Fall]) -> Batches {
  // No minute is added, or given another price.
  claim every price: Price {
    each_minute(result).count(it => it == price) <= each_minute(batches).count(it => it == price)
  }

  // A batch that has no falls stays whole.
  claim every at, batch in batches { falls.any(it => it.batch == at) or result.has(batch) }

  var left = Batches()
  for at, batch in batches {
    minutes = batch.minutes - falls.filter(it => it.batch == at).sum(it => it.minutes)
    if minutes > 0 { left.push(Batch { ..batch, minutes }) }
  }

  left
}

// How many whole minutes a figure loses.
pub fn fallen_from(code: Prefix, supplier: Size, falls: Falls) -> Int {
  if falls.get(FigureKey { code, supplier }) is some(own) { own.sum(it => it.minutes) } else { 0 }
}

// The suppliers after one that's removed each move up a place.
pub fn without_supplier(fractions: Fractions, leaving: Size) -> Fractions {
  var left = Fractions()
  for origin, minutes in fractions {
    if origin.supplier < leaving { left[origin] = minutes }
    if origin.supplier > leaving {
      left[Origin { ..origin, supplier: origin.supplier - 1 }] = minutes
    }
  }

  left
}

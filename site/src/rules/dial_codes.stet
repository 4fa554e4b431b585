// Which of the switch's dial codes a destination's sent minutes came from. `home` is always that
// destination's prefix, which stands for the minutes that have no dial code.
import ./batches { Batch, Batches, DialCodes, has_same_prices }
import ./tally { Tally, take_common }
import ./units { Prefix }

pub data Part { code: Prefix, minutes: Tally }

// The parts of each figure, the earliest first, by its destination's prefix and its supplier.
pub type Dialed = Map<(Prefix, Size), List<Part>>

// The destination's form may have raised or lowered a batch since a report gave its dial codes.
fn parts_of(batch: Batch, home: Prefix) -> List<Part> {
  var parts = List<Part>(), sum = Tally()
  for code, minutes in batch.dialed else DialCodes() {
    parts.push(Part { code, minutes })
    sum.add(minutes)
  }

  typed = batch.minutes - sum.rounded()
  if typed > 0 { parts.push(Part { code: home, minutes: Tally(typed) }) }
  if typed < 0 {
    var room = Tally(batch.minutes)
    for edit part in parts { part.minutes = take_common(edit room, edit part.minutes) }
  }

  parts
}

pub fn parts_in(batches: [Batch], home: Prefix) -> List<Part> {
  batches.flat_map(it => parts_of(it, home))
}

// Gives each batch its share of the parts, in order. The last also takes what was rounded off.
pub fn with_dial_codes(take batches: Batches, home: Prefix, take parts: List<Part>) -> Batches {
  claim has_same_prices(old batches, result)

  parts.retain(it => not it.minutes.is_zero())
  has_longer = parts.any(it => it.code != home)
  var next = 0
  for at in 0..batches.size {
    var room = Tally(batches[at].minutes), dialed = DialCodes()
    if at == batches.size - 1 { room.add(Tally(1)) }
    while next < parts.size and not room.is_zero() {
      edit part = parts[next]
      dialed.get_or_insert(part.code, Tally()).add(take_common(edit room, edit part.minutes))
      if part.minutes.is_zero() { next += 1 }
    }

    batches[at].dialed = if has_longer { dialed } else { none }
  }

  batches
}

// Finds a figure's sent minutes among those that a report has for it. The rest are new, and come
// last.
pub fn recount(batches: [Batch], home: Prefix, take reported: DialCodes) -> List<Part> {
  var missing = parts_in(batches, home), found = List<Tally>()
  for edit part in missing {
    found.push(take_common(edit part.minutes, edit reported.get_or_insert(part.code, Tally())))
  }

  reported.retain((_, minutes) => not minutes.is_zero())
  var parts = List<Part>()
  for at, edit part in missing {
    parts.push(Part { ..part, minutes: found[at] })
    find_under_other_codes(edit part, home, edit reported, edit parts)
  }

  parts + reported.map((code, minutes) => Part { code, minutes })
}

// The same calls may be reported by a shorter or a longer code than before. A line for the
// destination's own prefix names no dial code, so the minutes keep the one that they have.
fn find_under_other_codes(
  edit missing: Part,
  home: Prefix,
  edit reported: DialCodes,
  edit found: List<Part>,
) {
  for code, edit minutes in reported {
    if missing.minutes.is_zero() { return }
    if code.starts_with(missing.code) or missing.code.starts_with(code) {
      found.push(Part {
        code: if code == home { missing.code } else { code },
        minutes: take_common(edit missing.minutes, edit minutes),
      })
    }
  }
}

// Tells the minutes that an earlier report gave from those that have been sent since.
import ../rules/batches { Batch }
import ../rules/dial_codes { DialCodes, Dialed, Falls, Origin, Recount, parts_in, recount }
import ../rules/month { Month }
import ../rules/tally { Tally, take_common }
import ../rules/units { Prefix }
import ./report_lines { Line }

// `given` has the minutes that the month knows by their dial codes, as lines for the prefixes that
// they're counted under. `rest` has every line of the report, without those minutes.
pub data Parted { given: List<Line>, rest: List<Line> }

// Some of a dial code's minutes, and the destination that has them.
data Place { home: Prefix, minutes: Tally }

pub fn part_from_old(lines: [Line], month: Month) -> Parted {
  claim result.rest.size == lines.size
  claim every at, line in lines {
    result.rest[at] == Line { ..line, minutes: result.rest[at].minutes }
  }

  claim every it in result.given {
    lines.any(line => line.supplier == it.supplier and line.dialed == it.dialed)
  }

  claim if not month.has_dial_codes() { result.given.is_empty() and result.rest == lines }

  var places = places_in(month), given = List<Line>(), rest = List<Line>()
  for line in lines {
    var left = line.minutes
    if edit places.get((line.dialed, line.supplier)) is some(known) {
      for edit place in known {
        minutes = take_common(edit place.minutes, edit left)
        if minutes.is_zero() { continue }
        given.push(Line { ..line, code: place.home, minutes, destination: "" })
      }
    }

    rest.push(Line { ..line, minutes: left })
  }

  Parted { given, rest }
}

// Where each supplier's minutes to each dial code are. A code's new minutes never go to a shorter
// destination than its old ones, so the shortest, which comes first, has the earliest.
fn places_in(month: Month) -> Map<(Prefix, Size), List<Place>> {
  claim month.has_dial_codes() or result.is_empty()

  var places = Map<(Prefix, Size), List<Place>>()
  if not month.has_dial_codes() { return places }
  for it in month.destinations {
    home = it.traffic.code
    for supplier, batches in it.kept {
      for part in parts_in(batches, home) {
        if part.code == home { continue }
        places.get_or_insert((part.code, supplier), []).push(Place { home, minutes: part.minutes })
      }
    }
  }

  for origin, minutes in month.fractions {
    places.get_or_insert((origin.code, origin.supplier), [])
      .push(Place { home: origin.home, minutes })
  }

  for _, edit known in places { known.sort_by(it => it.home.size) }

  places
}

// The dial codes that the month is to remember once these lines have been counted, and the minutes
// that it has and they don't.
pub fn recount_all(lines: [Line], month: Month) -> (Dialed, Falls) {
  claim month.has_dial_codes() or result.1.is_empty()

  var reported = Map<(Prefix, Size), DialCodes>()
  for line in lines {
    edit figure = reported.get_or_insert((line.code, line.supplier), DialCodes())
    figure.get_or_insert(line.dialed, Tally()).add(line.minutes)
  }

  var positions = Map<Prefix, Size>()
  for at, it in month.destinations { positions[it.traffic.code] = at }

  var dialed = Dialed {}, all_falls = Falls()
  for figure, codes in take reported {
    (home, supplier) = figure
    var sum = Tally()
    for _, minutes in codes { sum.add(minutes) }
    if sum.rounded() == 0 {
      for code, minutes in codes {
        if not minutes.is_zero() { dialed.fractions[Origin { home, supplier, code }] = minutes }
      }

      continue
    }

    batches: [Batch] = if positions.get(home) is some(at) {
      month.destinations[at].kept[supplier]
    } else {
      []
    }

    Recount { parts, falls } = recount(batches, home, codes)
    dialed.parts[figure] = parts
    if not falls.is_empty() { all_falls[figure] = falls }
  }

  (dialed, all_falls)
}

// Tells the minutes that an earlier report gave from those that have been sent since.
import ../rules/batches { Batch }
import ../rules/dial_codes {
  Breakdown, ByDialCode, Falls, FigureKey, Origin, Recount, parts_in, recount,
}
import ../rules/month { Month }
import ../rules/tally { Tally, take_common }
import ../rules/units { Prefix }
import ./report_lines { Line }

// `old_minutes` has those that the month knows by their dial codes, as lines for the destinations
// that have them. `others` has every line of the report, without those minutes.
pub data Parted { old_minutes: List<Line>, others: List<Line> }

// One supplier's calls to one dial code, in whichever destinations they're counted.
data Calls { dial_code: Prefix, supplier: Size }

// Some of those calls' minutes, and the destination that has them.
data Place { code: Prefix, minutes: Tally }

pub fn set_old_apart(lines: [Line], month: Month) -> Parted {
  claim result.others.size == lines.size
  claim every at, line in lines {
    result.others[at] == Line { ..line, minutes: result.others[at].minutes }
  }

  claim every it in result.old_minutes {
    lines.any(line => line.supplier == it.supplier and line.dial_code == it.dial_code)
  }

  claim if not month.has_dial_codes() { result.old_minutes.is_empty() and result.others == lines }

  var places = places_in(month), old_minutes = List<Line>(), others = List<Line>()
  for line in lines {
    var left = line.minutes
    calls = Calls { dial_code: line.dial_code, supplier: line.supplier }
    if edit places.get(calls) is some(known) {
      for edit place in known {
        minutes = take_common(edit place.minutes, edit left)
        if minutes.is_zero() { continue }
        old_minutes.push(Line { ..line, code: place.code, minutes, destination: "" })
      }
    }

    others.push(Line { ..line, minutes: left })
  }

  Parted { old_minutes, others }
}

// Where each supplier's minutes to each dial code are. A dial code's new minutes never go to a
// shorter destination than its old ones, so the shortest, which comes first, has the earliest.
fn places_in(month: Month) -> Map<Calls, List<Place>> {
  claim month.has_dial_codes() or result.is_empty()

  var places = Map<Calls, List<Place>>()
  if not month.has_dial_codes() { return places }
  for it in month.destinations {
    code = it.traffic.code
    for supplier, batches in it.kept {
      for part in parts_in(batches, code) {
        if part.dial_code == code { continue }
        places.get_or_insert(Calls { dial_code: part.dial_code, supplier }, [])
          .push(Place { code, minutes: part.minutes })
      }
    }
  }

  for origin, minutes in month.fractions {
    places.get_or_insert(Calls { dial_code: origin.dial_code, supplier: origin.supplier }, [])
      .push(Place { code: origin.destination_code, minutes })
  }

  for _, edit known in places { known.sort_by(it => it.code.size) }

  places
}

// The dial codes that the month is to remember once these lines have been counted, and the minutes
// that it has and they don't.
pub fn recount_all(lines: [Line], month: Month) -> (Breakdown, Falls) {
  claim month.has_dial_codes() or result.1.is_empty()

  var positions = Map<Prefix, Size>()
  for at, it in month.destinations { positions[it.traffic.code] = at }

  var breakdown = Breakdown {}, all_falls = Falls()
  for figure, by_dial_code in take by_figure(lines) {
    FigureKey { code, supplier } = figure
    var sum = Tally()
    for _, minutes in by_dial_code { sum.add(minutes) }
    if sum.rounded() == 0 {
      for dial_code, minutes in by_dial_code {
        if not minutes.is_zero() {
          breakdown.fractions[Origin { destination_code: code, supplier, dial_code }] = minutes
        }
      }

      continue
    }

    batches: [Batch] = if positions.get(code) is some(at) {
      month.destinations[at].kept[supplier]
    } else {
      []
    }

    Recount { parts, falls } = recount(batches, code, by_dial_code)
    breakdown.parts[figure] = parts
    if not falls.is_empty() { all_falls[figure] = falls }
  }

  (breakdown, all_falls)
}

fn by_figure(lines: [Line]) -> Map<FigureKey, ByDialCode> {
  var reported = Map<FigureKey, ByDialCode>()
  for line in lines {
    edit figure =
      reported.get_or_insert(FigureKey { code: line.code, supplier: line.supplier }, ByDialCode())
    figure.get_or_insert(line.dial_code, Tally()).add(line.minutes)
  }

  reported
}

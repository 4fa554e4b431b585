// What a report would change. It keeps a month's suppliers, and adds any destinations at the end.
import ../rules/deal { Goal }
import ../rules/dial_codes { Falls, FigureKey, fallen_from, parts_in }
import ../rules/month { Month, Traffic }
import ../rules/outlook { Outlook }
import ../rules/tally { Tally }
import ../rules/units { Minutes, Name, Prefix, Usd }

// A figure that would be lower, or with a `dial_code`, just that part of one.
pub data Lowered {
  destination: Name,
  code: Prefix,
  dial_code: Prefix? = none,
  supplier: Name,
  from: Minutes,
  to: Minutes,
}

// A destination that took in `count` different longer prefixes.
pub data Longer { destination: Name, code: Prefix, count: Size }

// A promise or a discount that the month would now reach, or would now miss.
pub data Crossing { supplier: Name, goal: Goal, is_won: Bool }

// `new_minutes` has an entry for each supplier. `to_come` and `total` are before and after.
pub data Preview {
  new_minutes: List<(Name, Int)>,
  longer: List<Longer>,
  added: List<Traffic>,
  lowered: List<Lowered>,
  needs_lowering_box: Bool,
  crossings: List<Crossing>,
  to_come: (Int, Int),
  total: (Usd, Usd),
}

pub fn Preview.of(before: Month, after: Month, longer: Map<Prefix, Size>, falls: Falls) -> Preview {
  (was, now) = (Outlook.of(before), Outlook.of(after))
  Preview {
    new_minutes: List.filled_by(
      before.suppliers.size,
      at => (before.suppliers[at].name, new_minutes_with(at, before, after, falls)),
    ),
    longer: after.destinations.filter_map(it => {
      Traffic { name, code, .. } = it.traffic
      Longer { destination: name, code, count: try longer.get(code) }
    }),
    added: after.destinations[before.destinations.size..].map(it => it.traffic),
    lowered: lowered_figures(before, after) + lowered_dial_codes(before, after, falls),
    needs_lowering_box: needs_lowering_box(before, after, falls),
    crossings: crossings(was, now),
    to_come: (was.remaining(), now.remaining()),
    total: (was.total(), now.total()),
  }
}

// A figure or a dial code that falls is listed by itself, and isn't set against those that rise.
fn new_minutes_with(supplier: Size, before: Month, after: Month, falls: Falls) -> Int {
  var sum = 0
  for at, it in after.destinations {
    earlier = if before.destinations.get(at) is some(was) { was.traffic.sent[supplier] } else { 0 }
    sum += max(
      it.traffic.sent[supplier] - earlier + fallen_from(it.traffic.code, supplier, falls),
      0,
    )
  }

  sum
}

// The form's Load button and its save both go by this.
pub fn needs_lowering_box(before: Month, after: Month, falls: Falls) -> Bool {
  not falls.is_empty() or not lowered_figures(before, after).is_empty()
}

fn lowered_figures(before: Month, after: Month) -> List<Lowered> {
  require after.suppliers.size == before.suppliers.size
  require after.destinations.size >= before.destinations.size
  claim result.is_empty() == every at, it in before.destinations {
    every carrier, from in it.traffic.sent { after.destinations[at].traffic.sent[carrier] >= from }
  }

  var found = List<Lowered>()
  for at, it in before.destinations {
    Traffic { name, code, sent, .. } = it.traffic
    for carrier, from in sent {
      to = after.destinations[at].traffic.sent[carrier]
      if to < from {
        found.push(Lowered {
          destination: name,
          code,
          supplier: before.suppliers[carrier].name,
          from,
          to,
        })
      }
    }
  }

  found
}

// A dial code is listed too if its figure has new minutes, which would hide how far it falls.
fn lowered_dial_codes(before: Month, after: Month, falls: Falls) -> List<Lowered> {
  var found = List<Lowered>()
  for at, it in before.destinations {
    Traffic { name, code, sent, .. } = it.traffic
    for carrier, supplier in before.suppliers {
      own = falls.get(FigureKey { code, supplier: carrier }) else continue
      left = sent[carrier] - fallen_from(code, carrier, falls)
      if after.destinations[at].traffic.sent[carrier] <= left { continue }
      var had = Map<Prefix, Tally>(), lost = Map<Prefix, Int>()
      for part in parts_in(it.kept[carrier], code) {
        had.get_or_insert(part.dial_code, Tally()).add(part.minutes)
      }

      for fall in own { lost.get_or_insert(fall.dial_code, 0) += fall.minutes }
      for dial_code, minutes in lost {
        from = had[dial_code].rounded()
        found.push(Lowered {
          destination: name,
          code,
          dial_code,
          supplier: supplier.name,
          from,
          to: from - minutes,
        })
      }
    }
  }

  found
}

fn crossings(was: Outlook, now: Outlook) -> List<Crossing> {
  var found = List<Crossing>()
  for at, account in was.accounts {
    for threshold in account.deal.thresholds() {
      is_won = now.loads[at].minutes >= threshold.minutes
      if is_won != (was.loads[at].minutes >= threshold.minutes) {
        found.push(Crossing { supplier: account.name, goal: threshold.goal, is_won })
      }
    }
  }

  found
}

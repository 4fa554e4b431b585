// The upright scale of a slider's graph. It spans the slider's own totals, however large the bill.
import ../rules/slider { Cliff, Point }
import ../rules/units { Usd }
import ./scale { percent_along }

// A saving or a cliff is stretched to this share of the totals' range, so that it shows even beside
// a far larger one.
const least_share = 0.15

// Less than this many dollars may only be the rounding of bills, and isn't made to look like more.
const least_dollars = 1.0

// The totals from `low` to `high` get `extra` room, which is counted in dollars too.
data Stretch { low: F64, high: F64, extra: F64 }

pub type Heights { low: F64, high: F64, stretches: List<Stretch> }

pub fn Heights.new(curve: [Point], cliffs: [Cliff], now: Usd) -> Heights {
  totals = curve.map(it => it.total)
  (low, highest) = (F64(totals.min() else now), F64(totals.max() else now))
  high = max(highest, low + min(low / 100.0, least_dollars))
  var steps: List<(F64, F64)> = [(low, F64(now))]
  for cliff in cliffs {
    steps.push((total_at(curve, cliff.minutes), total_at(curve, cliff.missed_at)))
  }

  var stretches = List<Stretch>()
  for (from, to) in steps {
    size = (to - from).abs()
    extra = (high - low) * least_share - size
    if size >= least_dollars and extra > 0.0 {
      stretches.push(Stretch { low: min(from, to), high: max(from, to), extra })
    }
  }

  Heights { low, high, stretches }
}

fn total_at(curve: [Point], minutes: Int) -> F64 {
  F64(curve.first_where(it => it.minutes == minutes)?.total else panic("a curve has its cliffs"))
}

// Measures down from the top of the graph, as a percentage.
pub fn Heights.of(self, total: Usd) -> F64 {
  percent_along(@stretched(F64(total)), @stretched(@high), @stretched(@low))
}

fn Heights.stretched(self, total: F64) -> F64 {
  var height = total
  for it in @stretches {
    height += it.extra * ((total - it.low) / (it.high - it.low)).clamp(0.0, 1.0)
  }

  height
}

// Each corner of the line, as its minutes and its height. On a stretched scale, there's also one
// wherever the line passes the present total, so that it turns from green to red at the right
// place.
pub fn Heights.line(self, curve: [Point], now: Usd) -> List<(F64, F64)> {
  var corners = List<(F64, F64)>()
  for at, point in curve {
    if at > 0 and not @stretches.is_empty() {
      last = curve[at - 1]
      if last.total < now < point.total or point.total < now < last.total {
        share = F64(now - last.total) / F64(point.total - last.total)
        corners.push((F64(last.minutes) + share * F64(point.minutes - last.minutes), @of(now)))
      }
    }

    corners.push((F64(point.minutes), @of(point.total)))
  }

  corners
}

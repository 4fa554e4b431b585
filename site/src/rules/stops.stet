// Where a slider should come to rest. One pixel of it can be a thousand minutes, and missing a
// cliff by one of those can cost a whole fee.
import ./slider { Cliff, Point }
import ./units { Minutes }

// A pointer that's within a hundredth of the slider of a cliff lands on the cliff's good side. The
// slider's two ends can always be reached.
pub fn snapped(minutes: Minutes, span: Minutes, cliffs: [Cliff]) -> Minutes {
  claim result == minutes or cliffs.any(cliff => cliff.minutes == result)
  claim (result - minutes).abs() * 100 <= span
  claim if minutes == 0 or minutes == span {
    result == minutes
  } else {
    every near in cliffs {
      gap = (near.minutes - minutes).abs()
      if gap * 100 <= span {
        cliffs.any(cliff => cliff.minutes == result) and (result - minutes).abs() <= gap
      }
    }
  }

  if minutes == 0 or minutes == span { return minutes }
  nearest = cliffs.min_by(cliff => (cliff.minutes - minutes).abs()) else return minutes
  if (nearest.minutes - minutes).abs() * 100 <= span { nearest.minutes } else { minutes }
}

// Goes `distance` along the slider, but stops at any cliff on the way.
pub fn stepped(minutes: Minutes, distance: Int, span: Minutes, cliffs: [Cliff]) -> Minutes {
  require minutes <= span
  spec aim = (minutes + distance).clamp(0, span)
  claim result <= span
  claim result == aim
    or (min(minutes, aim) < result < max(minutes, aim)
      and cliffs.any(cliff => cliff.minutes == result))
  claim every cliff in cliffs {
    not (min(minutes, result) < cliff.minutes < max(minutes, result))
  }

  var stop: Minutes = (minutes + distance).clamp(0, span)
  for cliff in cliffs {
    if min(minutes, stop) < cliff.minutes < max(minutes, stop) { stop = cliff.minutes }
  }

  stop
}

// The lowest point of a curve. Of several that are as low, it's the shortest move from `minutes`.
pub fn lowest(curve: [Point], minutes: Minutes) -> Point? {
  claim (result is none) == curve.is_empty()
  claim if result is some(best) {
    curve.has(best) and curve.all(point => best.total <= point.total)
  }

  curve.min_by(point => (point.total.units, (point.minutes - minutes).abs()))
}

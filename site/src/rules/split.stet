// Dividing a destination's remaining minutes among the suppliers.
import ./units { Minutes }

// The minutes for each supplier, by its position.
pub type Split = List<Minutes>

// Divides `total` among the suppliers in `order`, as near to `wanted` as it allows. The first of
// them takes whatever is left over. If there's too little to go round, it's also the first to give
// way, and then the second, and so on.
pub fn spread(total: Minutes, wanted: [Minutes], order: [Size]) -> Split {
  require order.size > 0 or total == 0
  require every at in order { at < wanted.size }
  proved require order.all_distinct(at => at)
  claim result.size == wanted.size and result.sum() == total
  claim every at in 0..result.size { order.has(at) or result[at] == 0 }
  claim every place, at in order { result[at] == share_at(total, wanted, order, place) }

  // Only the first can get more than it wanted, and nobody gets less while there's enough.
  claim every at in 0..result.size { result[at] <= wanted[at] or at == order[0] }
  claim if wanted.sum() <= total {
    every at in order { result[at] >= wanted[at] }
  }

  var split: Split = List.filled(wanted.size, 0)
  var left: Minutes = total
  for place in reverse 0..order.size {
    invariant place == 0 or left == max(total - order[place..].sum(at => wanted[at]), 0)
    invariant every done in place..order.size {
      split[order[done]] == share_at(total, wanted, order, done)
    }

    invariant left == total - split.sum() and (place > 0 or left == 0)
    invariant every at in 0..split.size { split[at] == 0 or order[place..].has(at) }

    at = order[place]
    share = if place == 0 { left } else { min(wanted[at], left) }
    split[at] += share
    left -= share
  }

  split
}

// Each place in the order is served from what the later ones leave.
pub spec fn share_at(total: Int, wanted: [Minutes], order: [Size], place: Size) -> Int {
  require place < order.size and every at in order { at < wanted.size }

  spare = max(total - order[place + 1..].sum(at => wanted[at]), 0)
  if place == 0 { spare } else { min(spare, wanted[order[place]]) }
}

// What's left of a plan once the sent figures have gone from `was` to `now`. Each supplier's new
// minutes come off its own share, stopping at zero.
pub fn left_to_send(planned: [Minutes], was: [Minutes], now: [Minutes]) -> Split {
  require was.size == planned.size and now.size == planned.size
  claim result.size == planned.size
  claim every at, left in result {
    if now[at] <= was[at] {
      left == planned[at]
    } else {
      left == max(planned[at] + was[at] - now[at], 0)
    }
  }

  List.filled_by(planned.size, at => max(planned[at] - max(now[at] - was[at], 0), 0))
}

// What a slider does. It sets one supplier's minutes, and `partners` make up the difference in the
// way that `spread` describes.
pub fn slide(
  split: [Minutes],
  total: Minutes,
  supplier: Size,
  minutes: Minutes,
  partners: [Size],
) -> Split {
  require supplier < split.size and minutes <= total
  require partners.size > 0
  require every at in partners { at < split.size and at != supplier }
  proved require partners.all_distinct(at => at)
  claim result.size == split.size and result.sum() == total
  claim result[supplier] == minutes
  claim every at in 0..result.size { at == supplier or partners.has(at) or result[at] == 0 }
  claim every place, at in partners {
    result[at] == share_at(total - minutes, split, partners, place)
  }

  var moved = spread(total - minutes, split, partners)
  moved[supplier] = minutes
  moved
}

// If no share is larger, then nor is the sum, and the sums are equal only if every share is.
pub proof fn sums_in_order(lower: [Minutes], higher: [Minutes]) {
  require lower.size == higher.size
  require every at in 0..lower.size { lower[at] <= higher[at] }
  claim lower.sum() <= higher.sum()
  claim if lower.sum() == higher.sum() { lower == higher }

  if lower.size > 0 {
    sums_in_order(lower[..lower.size - 1], higher[..lower.size - 1])
  }
}

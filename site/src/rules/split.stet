// Dividing a destination's remaining minutes among the suppliers.
import ./units { Minutes }

// The minutes for each supplier, by its position.
pub type Split = List<Minutes>

// Divides `total` among the suppliers in `order`, as near to `wanted` as it allows. The first of
// them takes whatever is left over. If there's too little to go round, it's also the first to give
// way, and then the second, and so on.
pub fn spread(total: Minutes, wanted: [Minutes], order: [Size]) -> Split {
  require order.size > 0 or total == 0
  require every at in order { at < wanted.size }
  claim result.size == wanted.size and result.sum() == total
  claim every at in 0..result.size { order.has(at) or result[at] == 0 }

  var split: Split = List.filled(wanted.size, 0)
  var left: Minutes = total
  for place in reverse 0..order.size {
    at = order[place]
    share = if place == 0 { left } else { min(wanted[at], left) }
    split[at] += share
    left -= share
  }

  split
}

// What a slider does. It sets one supplier's minutes, and `partners` make up the difference in the
// way that `spread` describes.
pub fn slide(
  split: [Minutes],
  total: Minutes,
  supplier: Size,
  minutes: Minutes,
  partners: [Size],
) -> Split {
  require supplier < split.size and minutes <= total
  require partners.size > 0
  require every at in partners { at < split.size and at != supplier }
  claim result.size == split.size and result.sum() == total
  claim result[supplier] == minutes
  claim every at in 0..result.size { at == supplier or partners.has(at) or result[at] == 0 }

  var moved = spread(total - minutes, split, partners)
  moved[supplier] = minutes
  moved
}

// Finds where moving minutes to a dearer route lowers the month's total.
import ./outlook { Outlook }
import ./split { Split }
import ./units { Minutes, Usd }

// Some of one destination's minutes go from one supplier to another.
pub data Move { lane: Size, from: Size, to: Size, minutes: Minutes }

pub data Advice { move: Move, planned: Split, saving: Usd }

// The best such move toward each supplier that has one, with the largest saving first.
pub fn dearer_routes(outlook: Outlook) -> List<Advice> {
  claim every advice in result { is_sound(outlook, advice) }

  var found = List<Advice>()
  for to in 0..outlook.accounts.size {
    if best_toward(outlook, to) is some(advice) { found.push(advice) }
  }

  found.sort_by(advice => -advice.saving.units)
  found
}

// The route really is dearer, and the total really falls by the saving.
spec fn is_sound(outlook: Outlook, advice: Advice) -> Bool {
  Move { lane, from, to, .. } = advice.move
  lane < outlook.lanes.size
    and advice.planned.size == outlook.accounts.size
    and outlook.lanes[lane].price(to) > outlook.lanes[lane].price(from)
    and advice.saving > 0
    and outlook.total_if(lane, advice.planned) == outlook.total() - advice.saving
}

fn best_toward(outlook: Outlook, to: Size) -> Advice? {
  claim if result is some(advice) { is_sound(outlook, advice) }

  now = outlook.sum_of_bills(outlook.loads)
  var best: Advice? = none
  for move in moves_toward(outlook, to) {
    lane = outlook.lanes[move.lane]
    if lane.price(move.to) <= lane.price(move.from) { continue }
    var planned = copy lane.planned
    planned[move.from] -= move.minutes
    planned[move.to] += move.minutes
    after = outlook.sum_of_bills(outlook.loads_if(move.lane, planned))

    // With the same penalties and discounts, any saving is just a cent that's rounded differently.
    if after.penalty == now.penalty and after.discount == now.discount { continue }
    saving = now.total() - after.total()
    if saving > (best?.saving else 0) { best = Advice { move, planned, saving } }
  }

  best
}

fn moves_toward(outlook: Outlook, to: Size) -> List<Move> {
  var moves = List<Move>()
  for at, lane in outlook.lanes {
    if lane.routes[to] is none { continue }
    for from, available in lane.planned {
      for minutes in amounts_to_try(outlook, from, to, available) {
        moves.push(Move { lane: at, from, to, minutes })
      }
    }
  }

  moves
}

// The total runs straight between thresholds, so the best amount either just reaches one, just
// keeps one, or is everything. The smallest is first, so that it wins a tie.
fn amounts_to_try(outlook: Outlook, from: Size, to: Size, available: Minutes) -> List<Minutes> {
  gaps = outlook.accounts[to].deal.thresholds().map(it => it.minutes - outlook.loads[to].minutes)
  spares =
    outlook.accounts[from].deal.thresholds().map(it => outlook.loads[from].minutes - it.minutes)
  amounts = (gaps + spares + [Int(available)]).filter(amount => 0 < amount <= available)
  amounts.sorted().filter_map(amount => Minutes.of(amount))
}

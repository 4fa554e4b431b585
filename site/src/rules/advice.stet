// Finds where moving minutes to a dearer route lowers the month's total.
import ./deal { Bill, Deal }
import ./outlook { Outlook }
import ./split { Split }
import ./units { Minutes, Usd }

// Some of one destination's minutes go from one supplier to another.
pub data Move { lane: Size, from: Size, to: Size, minutes: Minutes }

pub data Advice { move: Move, planned: Split, saving: Usd }

// The best such move toward each supplier that has one, with the largest saving first.
pub fn dearer_routes(outlook: Outlook) -> List<Advice> {
  claim every advice in result { is_sound(outlook, advice) }
  claim every at in 1..result.size { result[at - 1].saving >= result[at].saving }

  // Any landmark that saves something is matched or beaten by the advice for its supplier.
  claim every move: Move {
    if is_landmark(outlook, move) { is_matched(outlook, move, result) }
  }

  var found = List<Advice>()
  for to in 0..outlook.accounts.size {
    invariant every move: Move {
      if move.to < to and is_landmark(outlook, move) { is_matched(outlook, move, found) }
    }

    if best_toward(outlook, to) is some(advice) { found.push(advice) }
  }

  found.sort_by(advice => -advice.saving.units)
  found
}

// The split is the present one with just this move made, and it's allowed. The route really is
// dearer, and the total really falls by the saving.
spec fn is_sound(outlook: Outlook, advice: Advice) -> Bool {
  Advice { move, planned, saving } = advice
  outlook.lanes.get(move.lane) is some(lane)
    and lane.routes.get(move.from) is some(some(cheaper))
    and lane.routes.get(move.to) is some(some(dearer))
    and dearer.price > cheaper.price
    and move.minutes > 0
    and is_moved(lane.planned, move, planned)
    and lane.allows(planned)
    and saving > 0
    and outlook.total_if(move.lane, planned) == outlook.sum_of_bills(outlook.loads).total() - saving
}

spec fn is_moved(before: [Minutes], move: Move, after: [Minutes]) -> Bool {
  after.size == before.size and every at, minutes in after {
    minutes - before[at]
      == if at == move.to { Int(move.minutes) } else if at == move.from { -move.minutes } else { 0 }
  }
}

// The move takes minutes that are there to a supplier with a route. It just reaches one of that
// supplier's thresholds, just keeps one of the giver's, or takes everything.
spec fn is_landmark(outlook: Outlook, move: Move) -> Bool {
  Move { from, to, minutes, .. } = move
  can_be_made(outlook, move)
    and (minutes == outlook.lanes[move.lane].planned[from]
      or has_threshold_at(outlook.accounts[to].deal, outlook.loads[to].minutes + minutes)
      or has_threshold_at(outlook.accounts[from].deal, outlook.loads[from].minutes - minutes))
}

spec fn has_threshold_at(deal: Deal, minutes: Int) -> Bool {
  deal.target(:promise) == minutes or deal.target(:discount) == minutes
}

spec fn can_be_made(outlook: Outlook, move: Move) -> Bool {
  outlook.lanes.get(move.lane) is some(lane)
    and lane.routes.get(move.to) is some(some(_))
    and lane.planned.get(move.from) is some(available)
    and 0 < move.minutes <= available
}

spec fn is_matched(outlook: Outlook, move: Move, found: [Advice]) -> Bool {
  require can_be_made(outlook, move)

  saving = saving_of(outlook, move)
  saving <= 0 or any advice in found { advice.move.to == move.to and advice.saving >= saving }
}

spec fn saving_of(outlook: Outlook, move: Move) -> Usd {
  opaque

  require can_be_made(outlook, move)

  advice_for(outlook, move, outlook.sum_of_bills(outlook.loads))?.saving else 0
}

fn best_toward(outlook: Outlook, to: Size) -> Advice? {
  require to < outlook.accounts.size
  claim if result is some(advice) { advice.move.to == to and is_sound(outlook, advice) }
  claim every move: Move {
    if move.to == to and is_landmark(outlook, move) {
      saving_of(outlook, move) <= (result?.saving else 0)
    }
  }

  now = outlook.sum_of_bills(outlook.loads)
  var best: Advice? = none
  moves = moves_toward(outlook, to)
  for move in moves {
    proof unfold saving_of(outlook, move)
    advice = advice_for(outlook, move, now) else continue
    if advice.saving > (best?.saving else 0) { best = advice }
  }

  best
}

// `now` is the sum of the bills before the move.
fn advice_for(outlook: Outlook, move: Move, now: Bill) -> Advice? {
  proved require can_be_made(outlook, move) and now == outlook.sum_of_bills(outlook.loads)
  claim if result is some(advice) { advice.move == move and is_sound(outlook, advice) }

  // A move to a dearer route that lowers the total is passed over only if it changes neither the
  // penalties nor the discounts.
  claim every planned: Split {
    lane = outlook.lanes[move.lane]
    if result is none
        and is_moved(lane.planned, move, planned)
        and lane.allows(planned)
        and lane.price(move.to) > lane.price(move.from) {
      after = outlook.sum_of_bills(outlook.loads_if(move.lane, planned))
      after.total() >= now.total()
        or (after.penalty == now.penalty and after.discount == now.discount)
    }
  }

  lane = outlook.lanes[move.lane]
  if lane.price(move.to) <= lane.price(move.from) { return none }
  var planned = copy lane.planned
  planned[move.from] -= move.minutes
  planned[move.to] += move.minutes
  after = outlook.sum_of_bills(outlook.loads_if(move.lane, planned))

  // With the same penalties and discounts, any saving is just a cent that's rounded differently.
  if after.penalty == now.penalty and after.discount == now.discount { return none }
  saving = now.total() - after.total()
  if saving > 0 { Advice { move, planned, saving } } else { none }
}

fn moves_toward(outlook: Outlook, to: Size) -> List<Move> {
  require to < outlook.accounts.size
  claim every move in result { move.to == to and can_be_made(outlook, move) }
  claim every move: Move {
    if move.to == to and is_landmark(outlook, move) { result.has(move) }
  }

  var moves = List<Move>()
  for at, lane in outlook.lanes {
    if lane.routes[to] is none { continue }
    for from, available in lane.planned {
      invariant every move: Move {
        if move.to == to
            and (move.lane < at or (move.lane == at and move.from < from))
            and is_landmark(outlook, move) {
          moves.has(move)
        }
      }

      amounts = amounts_to_try(outlook, from, to, available)
      moves.append(amounts.map(minutes => Move { lane: at, from, to, minutes }))
    }
  }

  moves
}

// The total runs straight between thresholds, so the best amount either just reaches one, just
// keeps one, or is everything. The smallest is first, so that it wins a tie.
fn amounts_to_try(outlook: Outlook, from: Size, to: Size, available: Minutes) -> List<Minutes> {
  claim every amount in result { 0 < amount <= available }
  claim every amount: Minutes {
    if 0 < amount <= available
        and (amount == available
          or has_threshold_at(outlook.accounts[to].deal, outlook.loads[to].minutes + amount)
          or has_threshold_at(outlook.accounts[from].deal, outlook.loads[from].minutes - amount)) {
      result.has(amount)
    }
  }

  gaps = outlook.accounts[to].deal.thresholds().map(it => it.minutes - outlook.loads[to].minutes)
  spares =
    outlook.accounts[from].deal.thresholds().map(it => outlook.loads[from].minutes - it.minutes)
  prove every amount: Minutes {
    if has_threshold_at(outlook.accounts[to].deal, outlook.loads[to].minutes + amount) {
      gaps.has(amount)
    }
  }

  prove every amount: Minutes {
    if has_threshold_at(outlook.accounts[from].deal, outlook.loads[from].minutes - amount) {
      spares.has(amount)
    }
  }

  amounts = (gaps + spares + [Int(available)]).filter(amount => 0 < amount <= available)
  amounts.sorted().filter_map(amount => Minutes.of(amount))
}

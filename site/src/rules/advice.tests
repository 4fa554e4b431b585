import ./drawn { drawn_month }
import ./fixtures { Sketch, small_month, supplier }
import ./model { Model }
import ./month { Month, Traffic }

test "the advice is to earn the discount, and to keep the promise" {
  expect dearer_routes(Outlook.of(small_month())).map(it => (it.move, it.saving)) == [
    (Move { lane: 0, from: 0, to: 2, minutes: 100 }, 55.60),
    (Move { lane: 0, from: 0, to: 1, minutes: 600 }, 48.00),
  ]
}

// Tries every number of minutes from every cheaper supplier.
fn largest_saving(outlook: Outlook, to: Size) -> Usd {
  var largest: Usd = 0
  for at, lane in outlook.lanes {
    route = lane.routes[to] else continue
    for from, available in lane.planned {
      if (lane.routes[from] else continue).price >= route.price { continue }
      for minutes in 0..=available {
        var planned = copy lane.planned
        planned[from] -= minutes
        planned[to] += minutes
        largest = max(largest, outlook.total() - outlook.total_if(at, planned))
      }
    }
  }

  largest
}

test "no move to a dearer route beats the advice, which can be followed" (sketch: Sketch) {
  month = sketch.month()
  outlook = Outlook.of(month)
  found = dearer_routes(outlook)
  for to in 0..3 {
    expect (found.first_where(it => it.move.to == to)?.saving else 0) == largest_saving(outlook, to)
  }

  for advice in found {
    var followed = copy month
    followed.assign(advice.move.lane, advice.planned)
    expect Outlook.of(followed).total() == outlook.total() - advice.saving
  }
}

test "a cent that's gained only by rounding isn't advice" {
  // Ash's $0.006 rounds up. After the move, Ash's $0.004 and Birch's $0.003 both round down.
  var month = Month([supplier("Ash", 50, [("1", 0.002)]), supplier("Birch", 50, [("1", 0.003)])])
  month.add_destination(Traffic { name: "USA", code: "1", sent: [2, 0], forecast: 1 })
  outlook = Outlook.of(month)
  expect outlook.total_if(0, [0, 1]) < outlook.total()
  expect dearer_routes(outlook).is_empty()
}

// Rounding moves a bill by up to 1.5 cents. Two moves are compared, each of which changes two bills
// that are rounded before and after it.
const rounding_cents = 12

test "with real prices, only rounding lets a move beat the advice" (seed: u32) {
  set_time_limit(120s)
  month = drawn_month(seed, [40, 25, 30])
  (outlook, model) = (Outlook.of(month), Model.of(month))
  plan = outlook.plan()
  now = model.outcome(plan).cents
  var advised = List.filled(month.suppliers.size, 0)
  for advice in dearer_routes(outlook) {
    expect advice.saving.units == now - cents_after(model, plan, advice.move)
    advised[advice.move.to] = advice.saving.units
  }

  for lane, offers in model.offers {
    for from, available in plan[lane] {
      for to, offer in offers {
        if (offer else continue).price <= (offers[from] else continue).price { continue }
        for minutes in 1..=available {
          saving = now - cents_after(model, plan, Move { lane, from, to, minutes })
          expect saving <= advised[to] + rounding_cents
        }
      }
    }
  }
}

fn cents_after(model: Model, take plan: List<Split>, move: Move) -> Int {
  plan[move.lane][move.from] -= move.minutes
  plan[move.lane][move.to] += move.minutes
  model.outcome(plan).cents
}

// Fits a destination's plan to a new forecast or new rates, and moves as little of it as it can.
import ./batches { Batches }
import ./month { Destination, Refusal, Traffic }
import ./split { left_to_send, spread, sums_in_order }
import ./supplier { Supplier, cheapest_first, is_cheapest, is_rated, routes_to, unrated }
import ./units { Minutes }

// Plans a destination's forecast, as near to `wanted` as the suppliers' rates allow. The cheapest
// makes up any difference, since minutes on a dearer route were put there on purpose.
pub fn fitted(
  suppliers: [Supplier],
  take traffic: Traffic,
  wanted: [Minutes],
  take kept: List<Batches>,
) -> Destination {
  require traffic.sent.size == suppliers.size and wanted.size == suppliers.size
  claim succeeds == can_be_planned(suppliers, traffic)
  claim if succeeds {
    result.traffic == traffic
      and result.kept == kept
      and result.planned.size == suppliers.size
      and result.planned.sum() == traffic.forecast
      and unrated(suppliers, traffic.code, result.planned) is none
  }

  claim if succeeds { keeps_split(suppliers, wanted, result) }

  order = cheapest_first(routes_to(suppliers, traffic.code))
  if order.is_empty() and traffic.forecast > 0 { fail Refusal.no_route(traffic.name) }
  planned = spread(traffic.forecast, wanted, order)
  proof if wanted.sum() == traffic.forecast and is_rated(suppliers, traffic.code, wanted) {
    sums_in_order(wanted, planned)
  }

  Destination { traffic, planned, kept }
}

// If there are minutes to come, at least one supplier has a rate for them.
pub spec fn can_be_planned(suppliers: [Supplier], traffic: Traffic) -> Bool {
  traffic.forecast == 0 or suppliers.any(it => it.has_rate_for(traffic.code))
}

// The manager's split survives an edit. It's untouched if it still fits. Otherwise only a cheapest
// route gains minutes, and a route that still has its rate loses some only to a lower forecast.
pub spec fn keeps_split(suppliers: [Supplier], before: [Minutes], after: Destination) -> Bool {
  Traffic { code, forecast, .. } = after.traffic
  before.size == suppliers.size
    and after.planned.size == suppliers.size
    and (if before.sum() == forecast and is_rated(suppliers, code, before) {
      after.planned == before
    })
    and every at in 0..suppliers.size {
      (if after.planned[at] > before[at] { is_cheapest(routes_to(suppliers, code), at) })
        and (if after.planned[at] < before[at] {
          forecast < before.sum() or not suppliers[at].has_rate_for(code)
        })
    }
}

// The split that survives is what's left once the new minutes have come off their own suppliers.
pub spec fn follows_plan(suppliers: [Supplier], before: Destination, after: Destination) -> Bool {
  (was, now) = (before.traffic.sent, after.traffic.sent)
  was.size == before.planned.size
    and now.size == before.planned.size
    and keeps_split(suppliers, left_to_send(before.planned, was, now), after)
}

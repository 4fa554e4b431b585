// The month that follows this one.
import ./month { Month, Traffic }
import ./split { Split }
import ./supplier { is_cheapest, routes_to }
import ./units { max_minutes }

// Nothing has been sent yet, and each destination expects as much again, on its cheapest route.
pub fn next_month(month: Month) -> Month {
  claim result.suppliers == month.suppliers and result.destinations.size == month.destinations.size
  claim every at, it in month.destinations {
    now = result.destinations[at]
    has_route = month.suppliers.any(each => each.has_rate_for(it.traffic.code))
    whole = min(it.traffic.sent.sum() + it.traffic.forecast, max_minutes)
    now.traffic.name == it.traffic.name
      and now.traffic.code == it.traffic.code
      and now.traffic.sent.all(minutes => minutes == 0)
      and now.traffic.forecast == (if has_route { whole } else { 0 })
      and every supplier, minutes in now.planned {
        minutes == 0 or is_cheapest(routes_to(month.suppliers, it.traffic.code), supplier)
      }
  }

  var next = Month(month.suppliers)
  for it in month.destinations {
    Traffic { name, code, sent, forecast } = it.traffic
    has_route = month.suppliers.any(supplier => supplier.has_rate_for(code))
    nothing: Split = List.filled(sent.size, 0)
    next.add_destination(Traffic {
      name,
      code,
      sent: nothing,
      forecast: if has_route { min(sent.sum() + forecast, max_minutes) } else { 0 },
    }) catch _ {
      panic("its prefix is free, and it has a route if it needs one")
    }
  }

  next
}

// A destination is priced by its own prefix. If a supplier has a different price for a longer
// prefix inside it, some of those calls will cost something else, and the manager should know.
import ./month { Month }
import ./rates { longest_prefix }
import ./units { Name, Prefix, Price }

pub data Breakout { supplier: Name, prefix: Prefix, price: Price }

// Lists them by the code of their destination. A prefix that falls under a more exact destination
// is that one's concern.
pub fn breakouts(month: Month) -> Map<Prefix, List<Breakout>> {
  codes = Map.of(month.destinations, it => (it.traffic.code, true))
  var found = Map<Prefix, List<Breakout>>()
  for supplier in month.suppliers {
    for prefix, rate in supplier.rates {
      code = longest_prefix(codes, prefix) else continue
      route = supplier.route_to(code) else continue
      if route.price != rate.price {
        found.get_or_insert(code, [])
          .push(Breakout { supplier: supplier.name, prefix, price: rate.price })
      }
    }
  }

  found
}

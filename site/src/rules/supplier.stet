// A supplier, and the route that it offers to a destination.
import json { Json }
import ./deal { Deal }
import ./rates { RateList, longest_prefix }
import ./units { Minutes, Name, Prefix, Price, Quality }

// `hue` picks the supplier's color, which it keeps when others come and go.
pub data Supplier { name: Name, hue: u8 = 0, quality: Quality, deal: Deal, rates: RateList }
pub Supplier is Json

// `prefix` is the line of the supplier's list that gives the price.
pub data Route { prefix: Prefix, price: Price, quality: Quality }

pub fn Supplier.has_rate_for(self, number: Prefix) -> Bool {
  claim result == (any prefix, _ in @rates { number.starts_with(prefix) })

  longest_prefix(@rates, number) is not none
}

pub fn Supplier.route_to(self, number: Prefix) -> Route? {
  claim (result is not none) == @has_rate_for(number)
  claim if result is some(route) {
    number.starts_with(route.prefix)
      and @rates.get(route.prefix) is some(rate)
      and route.price == rate.price
      and route.quality == (rate.quality else @quality)
  }

  claim if result is some(route) {
    every prefix, _ in @rates {
      if number.starts_with(prefix) { prefix.size <= route.prefix.size }
    }
  }

  prefix = try longest_prefix(@rates, number)
  rate = @rates.get(prefix) else panic("the prefix came from this list")
  Route { prefix, price: rate.price, quality: rate.quality else @quality }
}

// This supplier has a route, and no other has one at a lower price.
pub spec fn is_cheapest(routes: [Route?], supplier: Size) -> Bool {
  routes.get(supplier) is some(some(own)) and every route in routes {
    if route is some(other) { own.price <= other.price }
  }
}

// The positions of the suppliers that have a route. Of two at one price, the better comes first.
pub fn cheapest_first(routes: [Route?]) -> List<Size> {
  claim every at in result { at < routes.size and routes[at] is not none }
  claim every at in 0..routes.size {
    if routes[at] is not none { result.has(at) }
  }

  claim result.all_distinct(at => at)
  claim if result.first() is some(first) { is_cheapest(routes, first) }

  var order = List<Size>()
  for at, route in routes {
    if route is not none { order.push(at) }
  }

  order.sort_by(at => routes[at].map(route => (route.price.units, -route.quality)) else (0, 0))
  order
}

pub fn routes_to(suppliers: [Supplier], code: Prefix) -> List<Route?> {
  claim result.size == suppliers.size
  claim every at, supplier in suppliers { result[at] == supplier.route_to(code) }

  suppliers.map(supplier => supplier.route_to(code))
}

// Each supplier that has some of these minutes has a rate for them.
pub spec fn is_rated(suppliers: [Supplier], code: Prefix, minutes: [Minutes]) -> Bool {
  minutes.size == suppliers.size
    and every at in 0..suppliers.size { minutes[at] == 0 or suppliers[at].has_rate_for(code) }
}

// Finds a supplier that has some of these minutes, and no rate for them.
pub fn unrated(suppliers: [Supplier], code: Prefix, minutes: [Minutes]) -> Size? {
  require minutes.size == suppliers.size
  claim if result is some(at) { at < suppliers.size }
  claim (result is none) == is_rated(suppliers, code, minutes)

  for at, supplier in suppliers {
    if minutes[at] > 0 and not supplier.has_rate_for(code) { return at }
  }

  none
}

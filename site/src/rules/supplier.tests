import ./rates { Rate }

test "a route has its own quality, or else its supplier's" {
  var rates = RateList()
  rates["44"] = Rate { price: 0.004 }
  rates["447"] = Rate { price: 0.02, quality: 55 }
  supplier = Supplier { name: "Kestrel", quality: 80, deal: Deal {}, rates }
  expect supplier.route_to("4420") == Route { prefix: "44", price: 0.004, quality: 80 }
  expect supplier.route_to("4479") == Route { prefix: "447", price: 0.02, quality: 55 }
  expect supplier.route_to("33") is none
}

test "routes are ordered by price and then by quality" {
  routes: List<Route?> = [
    Route { prefix: "1", price: 0.03, quality: 99 },
    none,
    Route { prefix: "1", price: 0.02, quality: 60 },
    Route { prefix: "1", price: 0.02, quality: 70 },
  ]
  expect cheapest_first(routes) == [3, 2, 0]
}

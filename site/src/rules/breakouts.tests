import ./fixtures { small_month }
import ./month { Traffic }
import ./rates { Rate }

test "a longer prefix is a breakout until it has a destination of its own" {
  var month = small_month()
  expect breakouts(month).size == 0
  month.add_destination(Traffic { name: "Zone 4", code: "4", sent: [0, 0, 0], forecast: 1 })
  expect breakouts(month).size == 0

  var ash = copy month.suppliers[0]
  ash.rates["4479"] = Rate { price: 0.5 }
  ash.rates["4478"] = Rate { price: 0.10 }
  month.update_supplier(0, ash)
  expect breakouts(month).get("447") == [Breakout { supplier: "Ash", prefix: "4479", price: 0.5 }]

  month.add_destination(Traffic { name: "UK pagers", code: "4479", sent: [0, 0, 0], forecast: 1 })
  expect breakouts(month).size == 0
}

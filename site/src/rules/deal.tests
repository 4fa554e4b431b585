const deal = Deal {
  promise: Promise { minutes: 1000, fee: 50, per_minute: 0.02 },
  discount: Discount { minutes: 2000, percent: 12.5 },
}

test "a promise that's missed by a minute costs its whole fee" {
  expect deal.bill(Load { minutes: 999, cost: 10 }).penalty == 50.02
  expect deal.bill(Load { minutes: 1000, cost: 10 }).penalty == 0
  expect deal.bill(Load {}) == Bill { calls: 0, discount: 0, penalty: 70 }
}

test "a discount covers the whole month, from the minute that earns it" {
  expect deal.bill(Load { minutes: 1999, cost: 80 }).total() == 80
  expect deal.bill(Load { minutes: 2000, cost: 80 }).total() == 70
}

test "a discount can be earned while a larger promise is missed" {
  early = Deal { ..deal, discount: Discount { minutes: 100, percent: 10 } }
  bill = early.bill(Load { minutes: 500, cost: 33.335 })
  expect bill == Bill { calls: 33.34, discount: 3.33, penalty: 60 }
  expect bill.total() == 90.01
}

test "a supplier with no deal bills just its calls" {
  expect Deal {}.bill(Load { minutes: 7, cost: 0.0315 }).total() == 0.03
  expect Deal {}.thresholds().is_empty()
}

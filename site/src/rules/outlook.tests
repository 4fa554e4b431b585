import ./fixtures { small_month, supplier }
import ./deal { Discount, Promise }
import ./drawn { drawn_month }
import ./model { Model }
import ./units { max_minutes }

test "each bill covers the minutes that are sent and planned" {
  outlook = Outlook.of(small_month())
  expect outlook.bill(0) == Bill { calls: 120, discount: 0, penalty: 0 }
  expect outlook.bill(1) == Bill { calls: 48, discount: 0, penalty: 60 }
  expect outlook.bill(2) == Bill { calls: 280, discount: 0, penalty: 0 }
  expect outlook.total() == 508
  expect (outlook.sent_with(2), outlook.remaining()) == (900, 1500)
}

test "a what-if costs the same as really making the change" {
  var month = small_month()
  outlook = Outlook.of(month)
  month.assign(0, [300, 600, 100])

  // Ash bills $50, Birch $120, and Cedar 80% of $293.
  expect outlook.total_if(0, [300, 600, 100]) == 404.40
  expect Outlook.of(month).total() == 404.40
}

test "a what-if has to assign every minute, and only to suppliers with a route" {
  france = Outlook.of(small_month()).lanes[1]
  expect france.allows([0, 200, 300])
  expect not france.allows([0, 200, 299])
  expect not france.allows([1, 200, 299])
  expect not france.allows([0, 500])
}

test "quality is averaged over the remaining minutes alone" {
  expect Outlook.of(small_month()).quality() == 70.0
  expect Outlook.of(Month()).quality() is none
}

test "a thousand destinations at the highest price and volume still add up" {
  deal = Deal { discount: Discount { minutes: 0, percent: 99.9 } }
  var month = Month([supplier("Ash", 100, [("1", 100)], deal: deal)])
  for code in 1000..2000 {
    month.add_destination(Traffic {
      name: "Far",
      code: "{code}",
      sent: [max_minutes],
      forecast: max_minutes,
    })
  }

  expect Outlook.of(month).total() == 20_000_000_000
}

test "the total and the quality are those of a plain model, to the cent" (seed: u32) {
  month = drawn_month(seed, [90_001, 777, 12_345])
  (outlook, model) = (Outlook.of(month), Model.of(month))
  for plan in [outlook.plan(), outlook.plan_by_rates()] {
    (trial, expected) = (outlook.with_plan(plan), model.outcome(plan))
    expect (trial.total().units, trial.quality_points()) == (expected.cents, expected.points)
  }
}

test "sent minutes that have lost their rate still count toward a promise and a discount" {
  var month = small_month()
  deal = Deal {
    promise: Promise { minutes: 500, fee: 0, per_minute: 0.05 },
    discount: Discount { minutes: 400, percent: 25 },
  }

  month.update_supplier(1, supplier("Birch", 80, [], deal: deal))
  expect Outlook.of(month).bill(1) == Bill { calls: 48, discount: 12, penalty: 5 }
}

import ./fixtures { supplier }
import ./month { Destination }

test "next month's forecasts stop at the limit, and are zero where there's no route" {
  var month =
    Month([supplier("Ash", 50, [("1", 0.2), ("33", 0.1)]), supplier("Birch", 50, [("1", 0.1)])])
  month.add_destination(Traffic { name: "USA", code: "1", sent: [max_minutes, 5], forecast: 9 })
  month.add_destination(Traffic { name: "France", code: "33", sent: [7, 0], forecast: 0 })
  month.assign(0, [9, 0])
  month.update_supplier(0, supplier("Ash", 50, [("1", 0.2)]))
  expect next_month(month).destinations == [
    Destination {
      traffic: Traffic { name: "USA", code: "1", sent: [0, 0], forecast: max_minutes },
      planned: [0, max_minutes],
      kept: [[], []],
    },
    Destination {
      traffic: Traffic { name: "France", code: "33", sent: [0, 0], forecast: 0 },
      planned: [0, 0],
      kept: [[], []],
    },
  ]
}

expect next_month(Month()) == Month()

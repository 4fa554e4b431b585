import ./batches { Batch }
import ./fixtures { promised_month, small_month, supplier }

fn Month.plan(self) -> List<Split> { @destinations.map(it => it.planned) }

test "new traffic starts on the cheapest supplier that has a rate" {
  expect small_month().plan() == [[1000, 0, 0], [0, 0, 500]]
}

test "a plan has to assign every minute, and only to suppliers with a rate" {
  month = small_month()
  france = month.destinations[1].traffic
  expect month.allows(france, [0, 200, 300])
  expect not month.allows(france, [0, 200, 299])
  expect not month.allows(france, [1, 200, 299])
  expect not month.allows(france, [0, 500])
}

test "a new forecast leaves the minutes on dearer routes while it can" {
  var month = small_month()
  month.assign(0, [300, 600, 100])
  uk = copy month.destinations[0].traffic
  month.update_destination(0, Traffic { ..uk, forecast: 1200 })
  expect month.plan()[0] == [500, 600, 100]
  month.update_destination(0, Traffic { ..uk, forecast: 650 })
  expect month.plan()[0] == [0, 550, 100]
}

test "new minutes come off their own supplier's plan, if the forecast falls and the prefix stays" {
  cases: List<(Prefix, Split, Minutes, Split)> = [
    ("447", [1300, 300], 600, [300, 300]),
    ("447", [1700, 200], 300, [0, 300]),
    ("447", [1000, 500], 900, [800, 100]),
    ("447", [900, 300], 800, [500, 300]),
    ("447", [1300, 300], 1000, [600, 400]),
    ("447", [1300, 300], 1100, [700, 400]),
    ("4479", [1300, 300], 600, [200, 400]),
  ]
  (code, sent, forecast, planned) = each(cases)
  var month = promised_month()
  month.update_destination(0, Traffic { name: "UK mobile", code, sent, forecast })
  expect month.plan() == [planned]
}

test "adding or correcting a destination leaves the other splits alone" {
  var month = small_month()
  month.assign(0, [300, 600, 100])
  france = copy month.destinations[1].traffic
  month.update_destination(1, Traffic { ..france, forecast: 700 })
  month.add_destination(Traffic { name: "Paris", code: "331", sent: [0, 0, 0], forecast: 9 })
  expect month.plan() == [[300, 600, 100], [0, 0, 700], [0, 0, 9]]
}

test "traffic that can't be priced is refused" {
  var month = small_month()
  peru = Traffic { name: "Peru", code: "51", sent: [0, 0, 0], forecast: 1 }
  expect month.add_destination(peru) fails :no_route("Peru")
  expect month.add_destination(Traffic {
    ..peru,
    code: "331",
    sent: [5, 0, 0],
  }) fails :sent_without_rate("Ash", "Peru")

  month.add_destination(Traffic { ..peru, forecast: 0 })
}

test "two destinations can't have one code" {
  var month = small_month()
  twin = Traffic { name: "Twin", code: "447", sent: [0, 0, 0], forecast: 1 }
  expect month.add_destination(twin) fails :code_taken("UK mobile")
  expect month.update_destination(1, twin) fails :code_taken("UK mobile")
}

test "a destination can be removed only if nothing has been sent to it" {
  var month = small_month()
  expect month.remove_destination(1) fails :already_sent("Cedar", "France")
  month.add_destination(Traffic { name: "Paris", code: "331", sent: [0, 0, 0], forecast: 9 })
  month.remove_destination(2)
  expect month == small_month()
}

test "a month that the first version saved still loads" {
  saved = """
    \{"suppliers": [
      \{"name": "Ash", "hue": 0, "quality": 60, "deal": \{},
        "rates": \{"44": \{"price": 0.01000}, "447": \{"price": 0.10000}}},
      \{"name": "Birch", "hue": 0, "quality": 80,
        "deal": \{"promise": \{"minutes": 1000, "fee": 30.00, "per_minute": 0.05000}},
        "rates": \{"44": \{"price": 0.12000}, "33": \{"price": 0.25000}}},
      \{"name": "Cedar", "hue": 0, "quality": 90,
        "deal": \{"discount": \{"minutes": 1500, "percent": 20.0}},
        "rates": \{"4": \{"price": 0.13000}, "33": \{"price": 0.20000}}}
    ], "destinations": [
      \{"traffic": \{"name": "UK mobile", "code": "447", "sent": [200, 400, 0], "forecast": 1000},
        "planned": [1000, 0, 0]},
      \{"traffic": \{"name": "France", "code": "33", "sent": [0, 0, 900], "forecast": 500},
        "planned": [0, 0, 500]}
    ]}
    """
  expect json.try_decode<Month>(saved) == small_month()
}

test "a saved month that breaks a rule isn't loaded" {
  saved = json.encode(small_month())
  expect json.try_decode<Month>(saved) == small_month()
  for broken in ["[0,0,499]", "[1,0,499]", "[0,500]", "[0,-1,501]"] {
    expect json.try_decode<Month>(saved.replace("[0,0,500]", broken)) is none
  }
}

test "a new supplier takes no traffic, however cheap it is" {
  var month = small_month()
  month.add_supplier(supplier("Damson", 50, [("3", 0.001), ("4", 0.001)]))
  expect month.plan() == [[1000, 0, 0, 0], [0, 0, 500, 0]]
  expect month.add_supplier(supplier("ASH", 50, [])) fails :name_taken("Ash")
}

test "planned minutes that lose their rate go to the cheapest other route" {
  var month = small_month()
  month.assign(0, [100, 200, 700])
  month.update_supplier(2, supplier("Cedar", 90, [("33", 0.20)]))
  expect month.plan() == [[800, 200, 0], [0, 0, 500]]
}

test "a change of price leaves the plan as it is" {
  var month = small_month()
  month.assign(0, [100, 200, 700])
  month.update_supplier(0, supplier("Ash", 60, [("44", 9), ("33", 0.01)]))
  expect month.plan() == [[100, 200, 700], [0, 0, 500]]
}

test "a rate that minutes were sent at may go, but the last one for a forecast has to stay" {
  var month = small_month()
  month.update_supplier(0, supplier("Ash", 60, []))
  expect month.destinations[0].kept[0] == [Batch { minutes: 200, price: 0.10 }]
  expect month.remove_supplier(0) fails :already_sent("Ash", "UK mobile")
  month.add_destination(Traffic { name: "Germany", code: "49", sent: [0, 0, 0], forecast: 5 })
  expect month.update_supplier(2, supplier("Cedar", 90, [("33", 0.2)])) fails :no_route("Germany")
}

test "a supplier can be removed only if it has carried nothing" {
  var month = small_month()
  month.add_supplier(supplier("Damson", 50, [("3", 0.001), ("4", 0.001)]))
  month.assign(1, [0, 0, 100, 400])
  expect month.remove_supplier(1) fails :already_sent("Birch", "UK mobile")
  month.remove_supplier(3)
  expect month == small_month()
}

test "removing a supplier moves only the minutes that were planned with it" {
  var month = small_month()
  month.add_supplier(supplier("Damson", 50, [("3", 0.001), ("4", 0.001)]))
  month.assign(0, [300, 600, 100, 0])
  month.assign(1, [0, 150, 50, 300])
  month.remove_supplier(3)
  expect month.plan() == [[300, 600, 100], [0, 150, 350]]
}

test "a saved month isn't loaded if two suppliers or two destinations can't be told apart" {
  (original, twin) = each(("Birch", "Ash"), (`"code":"33"`, `"code":"447"`))
  expect json.try_decode<Month>(json.encode(small_month()).replace(original, twin)) is none
}

test "a saved month isn't loaded unless its kept prices are for just the minutes that were sent" {
  kept = each(
    `[[],[],[{"minutes":899,"price":0.2}]]`,
    `[[],[{"minutes":900,"price":0.2}],[]]`,
    `[[],[],[{"minutes":900,"price":-0.2}]]`,
    `[[],[],[{"minutes":900,"price":0.2},{"minutes":0,"price":0.3}]]`,
    `[[],[],[{"minutes":900,"price":0.2}],[]]`,
    `[]`,
  )
  saved = json.encode(small_month()).replace(`[[],[],[{"minutes":900,"price":0.20000}]]`, kept)
  expect json.try_decode<Month>(saved) is none
}

test "kept prices stay with their supplier when one before it is removed" {
  var month = Month([supplier("Idle", 50, [("1", 3)]), supplier("Ash", 50, [("1", 1)])])
  month.add_destination(Traffic { name: "USA", code: "1", sent: [0, 7], forecast: 0 })
  month.update_supplier(1, supplier("Ash", 50, [("1", 2)]))
  month.remove_supplier(0)
  expect month.destinations[0].kept == [[Batch { minutes: 7, price: 1 }]]
}

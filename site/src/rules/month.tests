import ./fixtures { small_month }

fn Month.plan(self) -> List<Split> { @destinations.map(it => it.planned) }

test "new traffic starts on the cheapest supplier that has a rate" {
  expect small_month().plan() == [[1000, 0, 0], [0, 0, 500]]
}

test "a plan has to assign every minute, and only to suppliers with a rate" {
  month = small_month()
  france = month.destinations[1].traffic
  expect month.allows(france, [0, 200, 300])
  expect not month.allows(france, [0, 200, 299])
  expect not month.allows(france, [1, 200, 299])
  expect not month.allows(france, [0, 500])
}

test "a new forecast leaves the minutes on dearer routes while it can" {
  var month = small_month()
  month.assign(0, [300, 600, 100])
  uk = copy month.destinations[0].traffic
  month.update_destination(0, Traffic { ..uk, forecast: 1200 })
  expect month.plan()[0] == [500, 600, 100]
  month.update_destination(0, Traffic { ..uk, forecast: 650 })
  expect month.plan()[0] == [0, 550, 100]
}

test "traffic that can't be priced is refused" {
  var month = small_month()
  peru = Traffic { name: "Peru", code: "51", sent: [0, 0, 0], forecast: 1 }
  expect month.add_destination(peru) fails :no_route("Peru")
  expect month.add_destination(Traffic {
    ..peru,
    code: "331",
    sent: [5, 0, 0],
  }) fails :already_sent("Ash", "Peru")

  month.add_destination(Traffic { ..peru, forecast: 0 })
}

test "two destinations can't have one code" {
  var month = small_month()
  twin = Traffic { name: "Twin", code: "447", sent: [0, 0, 0], forecast: 1 }
  expect month.add_destination(twin) fails :code_taken("UK mobile")
  expect month.update_destination(1, twin) fails :code_taken("UK mobile")
}

test "a destination can be removed only if nothing has been sent to it" {
  var month = small_month()
  expect month.remove_destination(1) fails :already_sent("Cedar", "France")
  month.add_destination(Traffic { name: "Paris", code: "331", sent: [0, 0, 0], forecast: 9 })
  month.remove_destination(2)
  expect month == small_month()
}

test "a saved month that breaks a rule isn't loaded" {
  saved = json.encode(small_month())
  expect json.try_decode<Month>(saved) == small_month()
  for broken in ["[0,0,499]", "[1,0,499]", "[0,500]", "[0,-1,501]"] {
    expect json.try_decode<Month>(saved.replace("[0,0,500]", broken)) is none
  }
}

import test_tabs { css }
import ../helpers { enter, open_month, saved_month, total, uk_shares }
import ../rules/fixtures { small_month }
import ../rules/month { Traffic }
import ../rules/rates { Rate }

with test_tabs

test "each route shows the price of its longest prefix" {
  tab = open_month()
  expect tab.texts(css(".route small:first-of-type"))
    == ["$0.1000 by +447", "$0.1200 by +44", "$0.1300 by +4", "$0.2500 by +33", "$0.2000 by +33"]
  expect tab.texts(css(".unrated")) == ["No rate from Ash"]
  expect tab.count(css("input[type=range]")) == 5
}

test "typed minutes come from the cheapest other supplier, and are saved" {
  tab = open_month()
  enter(tab, "Minutes for UK mobile via Birch", "600")
  tab.reload()
  expect uk_shares(tab) == ["400", "600", "0"]
  expect total(tab) == "$460.00"
  expect tab.texts(css(".volume"))
    == ["200 sent + 400 planned", "400 sent + 600 planned", "900 sent + 500 planned"]
}

test "minutes that aren't whole, or aren't there to give, are turned down" {
  tab = open_month()
  enter(tab, "Minutes for UK mobile via Birch", each("1001", "2.5", "-1", ""))
  expect tab.is_visible("Enter whole minutes from 0 to 1,000.")
  expect uk_shares(tab) == ["1,000", "0", "0"]
}

test "a destination with one route, or nothing to come, has no slider" {
  var month = small_month()
  month.add_destination(Traffic { name: "Germany", code: "49", sent: [0, 0, 0], forecast: 70 })
  month.add_destination(Traffic { name: "Austria", code: "43", sent: [0, 0, 5], forecast: 0 })
  tab = open_month(month: month)
  expect tab.texts(css(".fixed"))
    == ["The only route, so it carries all 70 min.", "Nothing is left to send."]
  expect tab.texts(css(".unrated"))[1] == "No rate from Ash or Birch"
}

test "a chosen supplier trades in place of the cheapest" {
  tab = open_month()
  tab.type("Supplier to trade with for UK mobile", "Cedar")
  enter(tab, "Minutes for UK mobile via Ash", "900")
  expect uk_shares(tab) == ["900", "0", "100"]
}

test "a slider offers its lowest total, and stops offering once it's there" {
  tab = open_month()
  expect tab.texts(css(".saving")) == ["Save $48.00", "Save $48.00", "Save $55.60"]
  tab.click("UK mobile via Cedar: save $55.60")
  expect (uk_shares(tab), total(tab)) == (["900", "0", "100"], "$452.40")
  expect not tab.texts(css(".saving")).has("Save $55.60")
}

test "a destination warns of a longer prefix inside it that has another price" {
  var month = small_month()
  var cedar = copy month.suppliers[2]
  cedar.rates["336"] = Rate { price: 0.4 }
  month.update_supplier(2, cedar)
  expect open_month(month: month).texts(css(`[aria-label="France"] .breakout`)) == [
    "Cedar charges $0.4000 for +336. If calls go there, enter them as a destination of their own.",
  ]
}

test "a long list is in pages" {
  var month = small_month()
  for code in 4400..4411 {
    month.add_destination(Traffic {
      name: "Area {code}",
      code: "{code}",
      sent: [0, 0, 0],
      forecast: 9,
    })
  }

  tab = open_month(month: month)
  expect tab.count(css(".destination")) == 12
  tab.click(css("nav button", text: "2"))
  expect tab.texts(css(".destination h3")) == ["Area 4410 +4410"]
}

test "each card shows its forecast, and the quality of each route" {
  tab = open_month()
  expect tab.texts(css(".destination header p")) == ["1,000 min to come", "500 min to come"]
  expect tab.texts(css(".route small:last-of-type"))
    == ["Quality 60", "Quality 80", "Quality 90", "Quality 80", "Quality 90"]
}

test "destinations can be ordered by most minutes to come, and stay put while they're steered" {
  var month = small_month()
  for code in 4400..4411 {
    forecast = if code == 4410 { 5000 } else { 500 }
    month.add_destination(Traffic {
      name: "Area {code}",
      code: "{code}",
      sent: [0, 0, 0],
      forecast,
    })
  }

  tab = open_month(month: month)
  tab.click(css("nav button", text: "2"))
  tab.type("Order of destinations", "Most minutes to come")
  ordered = tab.texts(css(".destination h3"))
  expect ordered[..4] == ["Area 4410 +4410", "UK mobile +447", "France +33", "Area 4400 +4400"]
  enter(tab, "Minutes for Area 4410 via Cedar", "4,900")
  expect saved_month(tab).destinations[12].planned == [100, 0, 4900]
  expect tab.texts(css(".destination h3")) == ordered
  for screen in ["Suppliers", "Plan"] { tab.click(screen) }

  expect tab.texts(css(".destination h3")) == ordered
  tab.type("Order of destinations", "In the order entered")
  expect tab.texts(css(".destination h3"))[..2] == ["UK mobile +447", "France +33"]
}

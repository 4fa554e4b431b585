import json
import test_tabs { BrowserTab, css, role }
import ../helpers {
  add_destination, click_twice_in_place, edit_uk, open_after_two_rises, open_month, save_rates,
  saved_month, shares, total, type_destination,
}
import ../rules/fixtures { promised_month, small_month, supplier, uk_month }
import ../rules/month { Month, Traffic }
import ../rules/units { FineUsd }

with test_tabs

fn open_traffic() -> BrowserTab {
  tab = open_month()
  tab.click("Traffic")
  tab
}

test "the table lists what's sent and what's to come" {
  expect open_traffic().texts(css("tbody td")).filter(text => text != "") == [
    "UK mobile", "+447", "200", "400", "0", "1,000",
    "France", "+33", "no rate", "0", "900", "500",
  ]
}

test "each column of sent minutes is headed by its supplier" {
  expect open_traffic().texts(css("thead th"))[2..5] == ["Sent, Ash", "Sent, Birch", "Sent, Cedar"]
}

test "a new destination is priced as it's typed, and starts on its cheapest route" {
  tab = open_traffic()
  type_destination(tab, "London", "+44 20", "2,000")
  expect tab.texts(css(".match")) == ["$0.0100 by +44", "$0.1200 by +44", "$0.1300 by +4"]
  tab.type("Sent with Cedar", "10")
  tab.click("Save")
  expect total(tab) == "$529.30"
  tab.click("Plan")
  expect shares(tab, "London", ["Ash", "Birch", "Cedar"]) == ["2,000", "0", "0"]
}

test "new figures for a destination change its bills" {
  tab = open_traffic()
  tab.click("Edit UK mobile")
  expect tab.value("Sent with Birch") == "400"
  tab.type("Sent with Birch", "1000")
  tab.type("Minutes still to come", "400")
  tab.click("Save")
  expect tab.texts(css(".bill strong")) == ["$60.00", "$120.00", "$280.00"]
}

test "typing in a day that went as planned keeps the promise" {
  tab = open_month(month: promised_month())
  tab.click("Traffic")
  tab.click("Edit UK mobile")
  tab.type("Sent with Alpha", "1,300")
  tab.type("Sent with Beta", "300")
  tab.type("Minutes still to come", "600")
  tab.click("Save")
  tab.click("Plan")
  expect (shares(tab, "UK mobile", ["Alpha", "Beta"]), total(tab)) == (["300", "300"], "$250.00")
}

test "a mistake is explained, and keeps the form open" {
  (name, code, forecast, message) = each(
    (" ", "51", "5", "Enter a name."),
    ("Peru", "051", "5", "A prefix must be 1 to 15 digits, starting with the country's code."),
    (
      "Peru",
      "51",
      "2.5",
      "The minutes still to come must be a whole number from 0 to 100,000,000.",
    ),
    ("Peru", "51", "5", "No supplier would have a rate for Peru, which has minutes still to come."),
    ("Peru", "33", "5", "France already has that prefix."),
  )
  tab = open_traffic()
  add_destination(tab, name, code, forecast)
  expect tab.texts(css("dialog .alert")) == [message]
  expect tab.value("Dialing prefix") == code and total(tab) == "$508.00"
}

test "minutes can't have been sent with a supplier that has no rate" {
  tab = open_traffic()
  tab.click("Edit France")
  tab.type("Sent with Ash", "1")
  tab.click("Save")
  expect tab.is_visible("Ash needs a rate for France, to price the minutes already sent.")
}

test "sent minutes that have lost their rate stay in sight, and can be lowered but not raised" {
  tab = open_month(month: uk_month())
  save_rates(tab, "Alpha", "33, 0.01")
  edit_uk(tab, "Sent with Alpha", "1,001")
  expect tab.is_visible("Alpha needs a rate for UK mobile, to price the minutes already sent.")
  tab.click("Cancel")
  edit_uk(tab, "Minutes still to come", "800")
  expect total(tab) == "$220.00"
  expect tab.texts(css("tbody td"))[..5] == ["UK mobile", "+447", "1,000", "0", "800"]
  edit_uk(tab, "Sent with Alpha", "0")
  tab.click("Save the change")
  expect total(tab) == "$120.00" and tab.texts(css("tbody td"))[2] == "no rate"
}

test "a destination's form shows how many sent minutes are at each price, even after a reload" {
  tab = open_after_two_rises()
  tab.reload()
  expect total(tab) == "$232.00"
  tab.click("Traffic")
  tab.click("Edit UK mobile")
  expect tab.texts(css(".kept")) == ["1,000 min at $0.1000", "400 min at $0.1200"]
}

test "each supplier has its own prices, with one line for a price that came back" {
  var month = uk_month()
  for (cents, sent) in [(12, 1400), (10, 1450)] {
    month.update_supplier(0, supplier("Alpha", 80, [("447", FineUsd.units(cents * 1000))]))
    month.update_destination(0, Traffic { ..month.destinations[0].traffic, sent: [sent, 7] })
  }

  tab = open_month(month: month)
  tab.click("Traffic")
  tab.click("Edit UK mobile")
  expect tab.texts(css("label:first-child .kept")) == ["1,050 min at $0.1000", "400 min at $0.1200"]
  expect tab.texts(css("label:last-child .kept")) == ["7 min at $0.1500"]
}

test "a form that's canceled changes nothing, and starts afresh" {
  tab = open_traffic()
  type_destination(tab, "London", "4420", "5")
  tab.click("Cancel")
  tab.click("Add destination")
  expect tab.value("Name") == "" and total(tab) == "$508.00"
}

test "a destination can be removed unless minutes have gone there" {
  tab = open_traffic()
  add_destination(tab, "London", "4420", "100")
  tab.click("Remove France")
  expect total(tab) == "$509.00"
  expect tab.is_visible(
    "France can't be removed. Cedar has already carried minutes to France, and those stay on its bill."
  )
  tab.click("Remove London")
  expect total(tab) == "$508.00"
}

test "a form isn't saved into a month that another tab has replaced" {
  tab = open_traffic()
  tab.click("Edit France")
  tab.store(:local, "month", json.encode(Month()))
  tab.click("Save")
  expect tab.is_visible("The suppliers were changed in another tab. Close this and start again.")
}

test "a form doesn't put back sent minutes that another tab has since corrected" {
  tab = open_traffic()
  tab.click("Edit France")
  var newer = small_month()
  newer.update_destination(1, Traffic { ..newer.destinations[1].traffic, sent: [0, 0, 950] })
  tab.store(:local, "month", json.encode(newer))
  tab.type("Minutes still to come", "450")
  tab.click("Save")
  expect saved_month(tab).destinations[1].traffic.sent == [0, 0, 950]
  expect tab.is_visible("This destination was changed in another tab. Close this and start again.")
}

test "a form is still saved after another tab has only steered" {
  tab = open_traffic()
  tab.click("Edit France")
  tab.store(:local, "month", json.encode(small_month()).replace("[0,0,500]", "[0,200,300]"))
  tab.type("Minutes still to come", "450")
  tab.click("Save")
  expect saved_month(tab).destinations[1].planned == [0, 200, 250]
}

test "a double click removes one destination, and not the next one too" {
  tab = open_traffic()
  for (name, code) in [("London", "4420"), ("Leeds", "44113")] {
    add_destination(tab, name, code, "100")
  }

  click_twice_in_place(tab, "Remove London")
  expect tab.texts(css("tbody td:first-child")) == ["UK mobile", "France", "Leeds"]
}

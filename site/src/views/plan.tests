import test_tabs { css, open_tab }
import ../helpers { open_month, total }

with test_tabs

test "a month can be built from nothing by following the page's steps" {
  tab = open_tab("/")
  tab.click("start your own")
  expect tab.is_disabled("2. Enter traffic")
  tab.click("1. Enter suppliers")
  tab.click("Add supplier")
  tab.type("Name", "Ash")
  tab.type("Rates", "51, 0.00125")
  tab.click("Save")
  tab.click("Plan")
  tab.click("2. Enter traffic")
  tab.click("Add destination")
  tab.type("Name", "Peru")
  tab.type("Dialing prefix", "519")
  tab.type("Minutes still to come", "1004")
  tab.click("Save")
  tab.click("Plan")
  expect total(tab) == "$1.26"
  expect tab.is_visible("The only route, so it carries all 1,004 min.")
}

test "only the example says that it's one" {
  expect open_tab("/", browser: "new").count(css(".example-note")) == 1
  expect open_month().count(css(".example-note")) == 0
}

test "a destination is found by its name or its prefix" {
  tab = open_month()
  tab.type("Find a destination", each("fran", "+3"))
  expect tab.texts(css(".destination h3")) == ["France +33"]
  tab.type("France via Birch", "100")
  expect tab.value("Minutes for France via Cedar") == "400"
  tab.type("Find a destination", "Peru")
  expect tab.is_visible("No destination matches that.")
}

test "a saved month that can't be read is reported" {
  tab = open_tab("/")
  tab.store(:local, "month", "damaged")
  tab.reload()
  expect tab.is_visible(
    "The month that was saved in this browser couldn't be read, so this is the example."
  )
}

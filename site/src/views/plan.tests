import test_tabs { css, open_tab, wait }
import ../helpers { add_destination, enter, open_month, saved_month, total }
import ../rules/fixtures { small_month }

with test_tabs

test "a month can be built from nothing by following the page's steps" {
  tab = open_tab("/")
  tab.click("start your own")
  expect tab.is_disabled("2. Enter traffic")
  tab.click("1. Enter suppliers")
  tab.click("Add supplier")
  tab.type("Name", "Ash")
  tab.type("Rates", "51, 0.00125")
  tab.click("Save")
  tab.click("Plan")
  tab.click("2. Enter traffic")
  add_destination(tab, "Peru", "519", "1004")
  tab.click("Plan")
  expect total(tab) == "$1.26"
  expect tab.is_visible("The only route, so it carries all 1,004 min.")
}

test "only the example says that it's one" {
  expect open_tab("/", browser: "new").count(css(".example-note")) == 1
  expect open_month().count(css(".example-note")) == 0
}

test "a destination is found by its name or its prefix" {
  tab = open_month()
  tab.type("Find a destination", each("fran", "+3"))
  expect tab.texts(css(".destination h3")) == ["France +33"]
  tab.type("France via Birch", "100")
  expect tab.value("Minutes for France via Cedar") == "400"
  tab.type("Find a destination", "Peru")
  expect tab.is_visible("No destination matches that.")
}

test "a saved month that can't be read is reported" {
  tab = open_tab("/")
  tab.store(:local, "month", "damaged")
  tab.reload()
  expect tab.is_visible(
    "The month that was saved in this browser couldn't be read, so this is the example."
  )
}

test "each way of steering saves a new plan, and the same figures" {
  tab = open_month()
  wait(1s)
  match each(0..7) {
    0 => tab.type("UK mobile via Birch", "250")
    1 => tab.press_in("UK mobile via Birch", "PageUp")
    2 => enter(tab, "Minutes for France via Birch", "250")
    3 => tab.click("UK mobile via Ash: The promise to Birch is kept up to 400 min")
    4 => tab.click("UK mobile via Cedar: save $55.60")
    5 => tab.click("Save $48.00 with Birch")
    else => tab.click("Use the plan of $405.60 at quality 86.0")
  }

  (before, after) = (small_month(), saved_month(tab))
  expect after != before and after.suppliers == before.suppliers
  expect after.destinations.map(it => it.traffic) == before.destinations.map(it => it.traffic)
}

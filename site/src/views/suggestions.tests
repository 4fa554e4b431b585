import test_tabs { css }
import ../helpers { click_twice_in_place, open_month, total, uk_shares }

with test_tabs

test "each suggestion says what it costs and what it gains" {
  tab = open_month()
  expect tab.texts(css(".move"))
    == ["Move 100 min of UK mobile to Cedar", "Move 600 min of UK mobile to Birch"]
  expect tab.texts(css(".reason")) == [
    "That's $0.1300 a minute, against $0.1000 with Ash. Calls cost $3.00 more, but discounts rise by $58.60.",
    "That's $0.1200 a minute, against $0.1000 with Ash. Calls cost $12.00 more, but penalties fall by $60.00.",
  ]
}

test "following the suggestions saves what they said, until there are none" {
  tab = open_month()
  tab.click("Save $48.00 with Birch")
  expect total(tab) == "$460.00"
  tab.click("Save $55.60 with Cedar")
  expect (uk_shares(tab), total(tab)) == (["300", "600", "100"], "$404.40")
  expect tab.is_visible("No single move to a dearer route would lower it now.")
}

test "the plan is compared with routing by rates alone" {
  tab = open_month()
  expect tab.texts(css(".suggestions dd")) == ["Same", "Same", "Same", "Same"]
  tab.click("Save $48.00 with Birch")
  tab.click("Save $55.60 with Cedar")
  expect tab.texts(css(".suggestions dd")) == ["+$15.00", "−$60.00", "−$58.60", "−$103.60"]
}

test "a double click doesn't also take the suggestion that moves up" {
  tab = open_month()
  click_twice_in_place(tab, "Save $55.60 with Cedar")
  expect total(tab) == "$452.40"
}

import test_tabs { BrowserTab, css, wait }
import ../helpers { enter, open_month, style, total, uk_shares }

with test_tabs

fn open_searched() -> BrowserTab {
  tab = open_month()
  wait(1s)
  tab
}

test "the chart places the best plans and the present one" {
  // The plans cost $404.40, $405.60 and $456 at quality 80, 86 and 90. This one is $508 at 70.
  tab = open_searched()
  expect tab.attribute(css(".plot polyline"), "points") == "50,100 80,98.84 100,50.19"
  expect (style(tab, ".now", "left"), style(tab, ".now", "top")) == (some("0%"), some("0%"))
  dot = `.choice[aria-label*="$405.60"]`
  expect (style(tab, dot, "left"), style(tab, dot, "top")) == (some("80%"), some("98.84%"))
  expect tab.texts(css(".y-axis span")) == ["$508", "$404"]
  expect tab.texts(css(".x-axis span")) == ["70.0", "Quality →", "90.0"]
}

test "the cheapest plan saves what the page says, and rates alone give it back" {
  tab = open_searched()
  expect tab.is_visible("The cheapest plan is $103.60 lower.")
  tab.click("Use the cheapest plan")
  expect (uk_shares(tab), total(tab)) == (["300", "600", "100"], "$404.40")
  expect tab.is_disabled("Use the cheapest plan")
  expect tab.attribute("Route by rates alone", "data-tip")
    == "Give each destination to its lowest rate, for $508.00"
  tab.click("Route by rates alone")
  expect (uk_shares(tab), total(tab)) == (["1,000", "0", "0"], "$508.00")
}

test "a dot switches to its plan" {
  tab = open_searched()
  tab.click("Use the plan of $405.60 at quality 86.0")
  expect (uk_shares(tab), total(tab)) == (["0", "600", "400"], "$405.60")
}

test "moving minutes doesn't start the search again" {
  tab = open_searched()
  always(
    () => tab.count(css(".choice")) == 3,
    () => enter(tab, "Minutes for UK mobile via Birch", "5"),
  )
}

test "new figures bring new plans" {
  tab = open_searched()
  tab.click("Traffic")
  tab.click("Edit UK mobile")
  tab.type("Minutes still to come", "0")
  tab.click("Save")
  tab.click("Plan")
  wait(1s)

  // France alone can reach neither threshold, and saves no more penalty on Birch than it costs.
  expect total(tab) == "$408.00" and tab.is_visible("Yours is the cheapest plan.")
  expect tab.count(css(".choice")) == 1
}

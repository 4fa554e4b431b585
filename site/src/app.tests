import json
import test_tabs { css, open_tab, wait }
import ./helpers { open_month }
import ./rules/month { Month }

with test_tabs

test "every screen fits a phone, a tablet and a small laptop" {
  set_time_limit(120s)
  tab = open_tab("/")
  wait(1s)
  for width in [360, 880, 1200] {
    tab.resize(width, 800)
    for name in ["Plan", "Traffic", "Suppliers"] {
      tab.click(name)
      expect not tab.overflows_horizontally(css("html"))
    }
  }
}

test "the total stays in view beside the last slider" {
  tab = open_tab("/")
  tab.resize(each(390, 1280), 700)
  tab.focus("Kenya mobile via Aurum")
  expect 0.0 <= tab.bounding_box(css(".grand-total")).y < 200.0
}

test "clicking and typing at random leaves a month that keeps the rules" {
  set_time_limit(120s)
  tab = open_month()
  tab.run_random_steps(150)
  expect json.try_decode<Month>(tab.stored(:local, "month") else "") is not none
}

import json
import test_tabs { BrowserTab }
import ./helpers { open_month, saved_month }
import ./rules/fixtures { small_month }
import ./rules/month { Traffic }

with test_tabs

// The small month, after another tab has entered 50 more minutes for France.
fn newer_month() -> Month {
  var newer = small_month()
  newer.update_destination(1, Traffic { ..newer.destinations[1].traffic, sent: [0, 0, 950] })
  newer
}

// A tab that's frozen, or in the back/forward cache, isn't told what the others save.
fn save_unheard(tab: BrowserTab, saved: Month) {
  tab.hide()
  tab.store(:local, "month", json.encode(saved), is_heard: false)
  tab.show()
}

test "steering in a tab that slept doesn't put back the sent minutes that it last saw" {
  tab = open_month()
  save_unheard(tab, newer_month())
  tab.click("Save $48.00 with Birch")
  expect saved_month(tab).destinations[1].traffic.sent == [0, 0, 950]
}

test "a tab that once couldn't save doesn't put them back either" {
  tab = open_month()
  tab.set_storage_full(true)
  tab.click("Save $48.00 with Birch")
  tab.set_storage_full(false)
  tab.store(:local, "month", json.encode(newer_month()))
  tab.click("Save $55.60 with Cedar")
  expect saved_month(tab).destinations[1].traffic.sent == [0, 0, 950]
}

import json
import test_tabs { BrowserTab, css, wait }
import ./helpers { enter, open_month, saved_month, total }
import ./rules/fixtures { small_month }
import ./rules/month { Traffic }

with test_tabs

// The small month, after another tab has entered 50 more minutes for France.
fn newer_month() -> Month {
  var newer = small_month()
  newer.update_destination(1, Traffic { ..newer.destinations[1].traffic, sent: [0, 0, 950] })
  newer
}

// A tab that's frozen, or in the back/forward cache, isn't told what the others save.
fn save_unheard(tab: BrowserTab, saved: Month) {
  tab.hide()
  tab.store(:local, "month", json.encode(saved), is_heard: false)
  tab.show()
}

test "steering in a tab that slept doesn't put back the sent minutes that it last saw" {
  tab = open_month()
  save_unheard(tab, newer_month())
  tab.click("Save $48.00 with Birch")
  expect saved_month(tab).destinations[1].traffic.sent == [0, 0, 950]
}

test "a tab that once couldn't save doesn't put them back either" {
  tab = open_month()
  tab.set_storage_full(true)
  tab.click("Save $48.00 with Birch")
  tab.set_storage_full(false)
  tab.store(:local, "month", json.encode(newer_month()))
  tab.click("Save $55.60 with Cedar")
  expect saved_month(tab).destinations[1].traffic.sent == [0, 0, 950]
}

// Each of the ways in which the page writes a month.
type Way =
  | slider
  | key
  | field
  | suggestion
  | dot
  | undo
  | redo
  | traffic
  | supplier
  | removal
  | empty
  | backup

fn use(tab: BrowserTab, way: Way) {
  match way {
    :slider => tab.type("UK mobile via Birch", "250")
    :key => tab.press_in("UK mobile via Birch", "PageUp")
    :field => enter(tab, "Minutes for France via Birch", "250")
    :suggestion => tab.click(css(".suggestions li:first-child button"))
    :dot => tab.click("Use the cheapest plan")
    :undo => tab.click("Undo")
    :redo => tab.click("Redo")
    :traffic => edit_form(tab, "Traffic", "Edit UK mobile")
    :supplier => edit_form(tab, "Suppliers", "Edit Ash")
    :removal => {
      tab.click("Traffic")
      tab.click("Remove London")
    }
    :empty => {
      tab.click("Month")
      tab.click("Start an empty month…")
      tab.click("Replace")
    }
    :backup => {
      tab.click("Month")
      tab.click("Open a backup…")
      tab.add_file("month.json", "application/json", json.encode(Month()).bytes)
      tab.type(css("dialog input[type=file]"), "month.json")
    }
  }
}

fn edit_form(tab: BrowserTab, screen: Str, button: Str) {
  tab.click(screen)
  tab.click(button)
  tab.type("Name", "Renamed")
  tab.click("Save")
}

test "no control saves over a month that the tab hasn't shown" {
  set_time_limit(120s)
  var start = small_month()
  start.add_destination(Traffic { name: "London", code: "4420", sent: [0, 0, 0], forecast: 0 })
  tab = open_month(month: start)
  for typed in ["1", "2"] { enter(tab, "Minutes for France via Birch", typed) }

  tab.click("Undo")
  wait(1s)
  save_unheard(tab, newer_month())
  use(tab, each(Way.all))
  expect saved_month(tab) == newer_month()
  expect total(tab) == "$518.00" and tab.is_disabled("Undo") and tab.is_disabled("Redo")
  expect tab.has_text(css("body"), "Another tab had changed the month")
}

test "a form that's refused for that keeps its entries, and then saves beside the other's work" {
  tab = open_month()
  save_unheard(tab, newer_month())
  edit_form(tab, "Traffic", "Edit UK mobile")
  tab.click("Save")
  expect saved_month(tab).destinations.map(it => (Text(it.traffic.name), it.traffic.sent[2]))
    == [("Renamed", 0), ("France", 950)]
}

test "the browser asks before a month that couldn't be saved is lost, until a save works" {
  tab = open_month()
  tab.set_storage_full(true)
  tab.click("Save $48.00 with Birch")
  is_saved_later = each(false, true)
  if is_saved_later {
    tab.set_storage_full(false)
    tab.click("Save $55.60 with Cedar")
  }

  tab.reload()
  expect tab.browser_messages() == if is_saved_later { [] } else { ["Leave site?"] }
  expect total(tab) == if is_saved_later { "$404.40" } else { "$508.00" }
}

import json
import test_tabs { BrowserTab, css, wait }
import ./helpers {
  choose_in_menu, correction_box, edit_uk, enter, notices, open_backup, open_month,
  save_in_other_tab, save_rates, saved_month, total, type_destination, type_rates,
}
import ./rules/fixtures { small_month }
import ./rules/month { Traffic }

with test_tabs

// The small month, after another tab has entered 50 more minutes for France.
fn newer_month() -> Month {
  var newer = small_month()
  newer.update_destination(1, Traffic { ..newer.destinations[1].traffic, sent: [0, 0, 950] })
  newer
}

test "steering in a tab that slept doesn't put back the sent minutes that it last saw" {
  tab = open_month()
  save_in_other_tab(tab, newer_month(), false)
  tab.click("Save $48.00 with Birch")
  expect saved_month(tab).destinations[1].traffic.sent == [0, 0, 950]
}

test "a tab that once couldn't save doesn't put them back either" {
  tab = open_month()
  tab.set_storage_full(true)
  tab.click("Save $48.00 with Birch")
  tab.set_storage_full(false)
  tab.store(:local, "month", json.encode(newer_month()))
  tab.click("Save $55.60 with Cedar")
  expect saved_month(tab).destinations[1].traffic.sent == [0, 0, 950]
}

// Each of the ways in which the page writes a month.
type Way =
  | slider
  | key
  | field
  | suggestion
  | dot
  | undo
  | redo
  | traffic
  | supplier
  | removal
  | empty
  | backup

fn use(tab: BrowserTab, way: Way) {
  match way {
    :slider => tab.type("UK mobile via Birch", "250")
    :key => tab.press_in("UK mobile via Birch", "PageUp")
    :field => enter(tab, "Minutes for France via Birch", "250")
    :suggestion => tab.click(css(".suggestions li:first-child button"))
    :dot => tab.click("Use the cheapest plan")
    :undo => tab.click("Undo")
    :redo => tab.click("Redo")
    :traffic => edit_form(tab, "Traffic", "Edit UK mobile")
    :supplier => edit_form(tab, "Suppliers", "Edit Ash")
    :removal => {
      tab.click("Traffic")
      tab.click("Remove London")
    }
    :empty => {
      choose_in_menu(tab, "Start an empty month…")
      tab.click("Replace")
    }
    :backup => open_backup(tab, json.encode(Month()))
  }
}

fn edit_form(tab: BrowserTab, screen: Str, button: Str) {
  tab.click(screen)
  tab.click(button)
  tab.type("Name", "Renamed")
  tab.click("Save")
}

test "no control saves over a month that the tab hasn't shown" {
  set_time_limit(120s)
  var start = small_month()
  start.add_destination(Traffic { name: "London", code: "4420", sent: [0, 0, 0], forecast: 0 })
  tab = open_month(month: start)
  for typed in ["1", "2"] { enter(tab, "Minutes for France via Birch", typed) }

  tab.click("Undo")
  wait(1s)
  save_in_other_tab(tab, newer_month(), false)
  use(tab, each(Way.all))
  expect saved_month(tab) == newer_month()
  expect total(tab) == "$518.00" and tab.is_disabled("Undo") and tab.is_disabled("Redo")
  expect tab.has_text(css("body"), "Another tab had changed the month")
}

test "a form that's refused for that keeps its entries, and then saves beside the other's work" {
  tab = open_month()
  save_in_other_tab(tab, newer_month(), false)
  edit_form(tab, "Traffic", "Edit UK mobile")
  tab.click("Save")
  expect saved_month(tab).destinations.map(it => (Text(it.traffic.name), it.traffic.sent[2]))
    == [("Renamed", 0), ("France", 950)]
}

test "the browser asks before a month that couldn't be saved is lost, until a save works" {
  tab = open_month()
  tab.set_storage_full(true)
  tab.click("Save $48.00 with Birch")
  is_saved_later = each(false, true)
  if is_saved_later {
    tab.set_storage_full(false)
    tab.click("Save $55.60 with Cedar")
  }

  tab.reload()
  expect tab.browser_messages() == if is_saved_later { [] } else { ["Leave site?"] }
  expect total(tab) == if is_saved_later { "$404.40" } else { "$508.00" }
}

// Undoes the last change and then redoes it, on each screen in turn. `said` is how each of those
// has to finish its sentence, or none if it has to say nothing.
fn expect_undo_and_redo(tab: BrowserTab, before: Month, said: (Str, Str)?) {
  after = saved_month(tab)
  expect after != before
  for screen in ["Plan", "Traffic", "Suppliers"] {
    tab.click(screen)
    for (command, month, ending) in [("Undo", before, said?.0), ("Redo", after, said?.1)] {
      wait(10s)
      tab.click(command)
      expect saved_month(tab) == month
      expect notices(tab).join("|") == (ending.map(it => "{command} {it}. ×") else "")
    }
  }
}

test "Undo and Redo speak of each kind of change to sent minutes or their cost" {
  set_time_limit(120s)
  tab = open_month()
  (uk, ash) = (
    "changed the minutes already sent to UK mobile",
    "changed the price of the minutes already sent with Ash",
  )
  said: (Str, Str) = match each(0..6) {
    0 => {
      edit_uk(tab, "Sent with Cedar", "1")
      (uk, uk)
    }
    1 => {
      // The second leaves every price as it was.
      (field, typed) =
        each(("Dialing prefix", "44"), ("Dialing prefix", "4479"), ("Sent with Ash", ""))
      edit_uk(tab, field, typed)
      tab.click("Save the change")
      (uk, uk)
    }
    2 => {
      tab.click("Traffic")
      tab.click("Edit France")
      tab.type("Name", "Gaul")
      enter(tab, "Sent with Birch", "5")
      ("changed the minutes already sent to France", "changed the minutes already sent to Gaul")
    }
    3 => {
      add_paris(tab, "5")
      ("changed the minutes already sent to Paris", "changed the minutes already sent to Paris")
    }
    4 => {
      type_rates(tab, "Ash", "44, 0.2")
      tab.click(correction_box)
      tab.click("Save")
      (ash, ash)
    }
    else => {
      type_rates(tab, "Cedar", "33, 0.3")
      tab.click(correction_box)
      enter(tab, "Name", "Yew")
      (
        "changed the price of the minutes already sent with Cedar",
        "changed the price of the minutes already sent with Yew",
      )
    }
  }

  expect_undo_and_redo(tab, small_month(), said)
}

fn add_paris(tab: BrowserTab, sent: Str) {
  tab.click("Traffic")
  type_destination(tab, "Paris", "331", "9")
  enter(tab, "Sent with Birch", sent)
}

test "Undo and Redo say when they replace the whole month" {
  set_time_limit(120s)
  tab = open_month()
  use(tab, each(Way.empty, Way.backup))
  expect_undo_and_redo(tab, small_month(), ("replaced the whole month", "replaced the whole month"))
}

test "Undo and Redo say nothing of a change that leaves sent minutes as they were" {
  set_time_limit(120s)
  var start = small_month()
  start.add_destination(Traffic { name: "London", code: "4420", sent: [0, 0, 0], forecast: 0 })
  tab = open_month(month: start)
  match each(0..5) {
    0 => use(tab, each(Way.field, Way.traffic, Way.supplier, Way.removal))
    1 => save_rates(tab, "Ash", "33, 0.5")
    2 => add_paris(tab, "")
    3 => {
      tab.click("Traffic")
      tab.click("Edit London")
      enter(tab, "Dialing prefix", "4421")
    }
    else => {
      type_rates(tab, "Ash", "447, 0.10")
      tab.click(correction_box)
      enter(tab, "Name", "Yew")
    }
  }

  expect_undo_and_redo(tab, start, none)
}

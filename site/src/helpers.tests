// What the page tests share.
import json
import test_tabs { BrowserTab, css, open_blank_tab }
import ./rules/fixtures { small_month, uk_month }
import ./rules/month { Month }

pub fn open_month(month: Month = small_month(), has_touch: Bool = false) -> BrowserTab {
  tab = open_blank_tab()
  if has_touch { tab.add_touch_screen() }
  tab.visit("/")
  tab.store(:local, "month", json.encode(month))
  tab.reload()
  tab
}

pub fn saved_month(tab: BrowserTab) -> Month {
  json.try_decode<Month>(tab.stored(:local, "month") else "") else panic("no month can be loaded")
}

pub fn total(tab: BrowserTab) -> Text { tab.texts(css(".grand-total")).join("|") }

pub fn notices(tab: BrowserTab) -> List<Text> { tab.texts(css("[data-kind]")) }

// The minutes that the page shows for each supplier with a slider for this destination.
pub fn shares(tab: BrowserTab, destination: Str, suppliers: [Str]) -> List<Text> {
  suppliers.map(name => tab.value("Minutes for {destination} via {name}"))
}

pub fn uk_shares(tab: BrowserTab) -> List<Text> {
  shares(tab, "UK mobile", ["Ash", "Birch", "Cedar"])
}

pub fn enter(tab: BrowserTab, field: Str, text: Str) {
  tab.type(field, text)
  tab.press("enter")
}

// One property of an element's own style.
pub fn style(tab: BrowserTab, selector: Str, property: Str) -> Text? {
  declared = try tab.attribute(css(selector), "style")
  for part in declared.split(';') {
    if part.trim().strip_prefix("{property}: ") is some(value) { return value }
  }

  none
}

// Puts the pointer on a slider's rail, which is inset by half a thumb at each end.
pub fn point_along(tab: BrowserTab, slider: Str, fraction: F64) {
  box = tab.bounding_box(slider)
  tab.point_at(slider, 8.0 + (box.width - 16.0) * fraction, box.height - 8.0)
}

// The second click lands on whatever has taken the target's place. That needs layout, and asking
// for a box moves the test to Chromium.
pub fn click_twice_in_place(tab: BrowserTab, target: Str) {
  _ = tab.bounding_box(target)
  tab.double_click(target)
}

pub const correction_box = "Also correct the price of minutes already sent"

// Opens a supplier's form, and types a new list into it.
pub fn type_rates(tab: BrowserTab, supplier: Str, rates: Str) {
  tab.click("Suppliers")
  tab.click("Edit {supplier}")
  tab.type("Rates", rates)
}

pub fn save_rates(tab: BrowserTab, supplier: Str, rates: Str) {
  type_rates(tab, supplier, rates)
  tab.click("Save")
}

// Opens the form for a new destination, from the Traffic screen, and fills it in.
pub fn type_destination(tab: BrowserTab, name: Str, code: Str, forecast: Str) {
  tab.click("Add destination")
  tab.type("Name", name)
  tab.type("Dialing prefix", code)
  tab.type("Minutes still to come", forecast)
}

pub fn add_destination(tab: BrowserTab, name: Str, code: Str, forecast: Str) {
  type_destination(tab, name, code, forecast)
  tab.click("Save")
}

// Opens UK mobile's form, types into one of its fields, and presses Save.
pub fn edit_uk(tab: BrowserTab, field: Str, text: Str) {
  tab.click("Traffic")
  tab.click("Edit UK mobile")
  tab.type(field, text)
  tab.click("Save")
}

// UK mobile has 1,000 minutes sent at 10 cents and 400 at 12, and 600 to come at 14.
pub fn open_after_two_rises() -> BrowserTab {
  tab = open_month(month: uk_month())
  save_rates(tab, "Alpha", "44, 0.01\n447, 0.12")
  expect total(tab) == "$220.00"
  tab.click("Traffic")
  tab.click("Edit UK mobile")
  tab.type("Sent with Alpha", "1,400")
  tab.type("Minutes still to come", "600")
  tab.click("Save")
  expect tab.count(css("dialog[open]")) == 0 and total(tab) == "$220.00"
  save_rates(tab, "Alpha", "44, 0.01\n447, 0.14")
  expect total(tab) == "$232.00"
  tab
}

// Picks a file with the file button of the dialog that's open.
pub fn choose_file(tab: BrowserTab, name: Str, bytes: [u8]) {
  tab.add_file(name, if name.ends_with(".json") { "application/json" } else { "text/csv" }, bytes)
  tab.type(css("dialog input[type=file]"), name)
}

pub fn choose_in_menu(tab: BrowserTab, item: Str) {
  tab.click("Month")
  tab.click(item)
}

pub fn open_backup(tab: BrowserTab, text: Str) {
  choose_in_menu(tab, "Open a backup…")
  choose_file(tab, "month.json", text.bytes)
}

pub fn start_next_month(tab: BrowserTab) {
  choose_in_menu(tab, "Start next month…")
  tab.click("Start")
}

// A tab that's frozen, or in the back/forward cache, doesn't hear what the others save.
pub fn save_in_other_tab(tab: BrowserTab, saved: Month, is_heard: Bool) {
  tab.hide()
  tab.store(:local, "month", json.encode(saved), is_heard: is_heard)
  tab.show()
}

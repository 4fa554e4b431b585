import json
import test_tabs { BrowserTab, css, open_tab }
import ../helpers {
  choose_file, correction_box, enter, open_after_two_rises, open_month, save_rates, saved_month,
  shares, total, type_rates,
}
import ../rules/fixtures { promised_month, small_month, uk_month }

with test_tabs

fn open_suppliers() -> BrowserTab {
  tab = open_month()
  tab.click("Suppliers")
  tab
}

fn add_damson(tab: BrowserTab) {
  tab.click("Add supplier")
  tab.type("Name", "Damson")
  tab.type("Usual quality, 0 to 100", "72")
  tab.type("Minutes promised", "200")
  tab.type("Flat fee if short, $", "7.50")
  tab.type("Each minute short, $", "0.01")
  tab.type("Minutes that earn it", "400")
  tab.type("Percent off all calls", "2.5")
  tab.type("Rates", "3, 0.5\n33, 0.10, 40")
  tab.click("Save")
}

test "each supplier's deal is put into words" {
  expect open_suppliers().texts(css(".supplier p")) == [
    "2 rates, usually of quality 60",
    "No promise or discount.",
    "2 rates, usually of quality 80",
    "Promised 1,000 min. Missing that costs $30.00, plus $0.0500 for each minute short.",
    "2 rates, usually of quality 90",
    "20% off all calls, once the month reaches 1,500 min.",
  ]
}

test "a new supplier's promise, discount and rates all reach the bill" {
  tab = open_suppliers()
  add_damson(tab)
  expect tab.is_visible("2 rates, usually of quality 72")
  expect tab.texts(css(".bill strong")).last() == "$9.50"
  tab.click("Plan")
  enter(tab, "Minutes for France via Damson", "400")
  expect tab.texts(css(".bill strong")).last() == "$39.00"
}

test "a longer prefix reprices the minutes to come that it matches" {
  tab = open_month()
  enter(tab, "Minutes for UK mobile via Birch", "600")
  tab.click("Suppliers")
  tab.click("Edit Birch")
  expect tab.value("Rates") == "44, 0.1200\n33, 0.2500\n"
  tab.type("Rates", "44, 0.12\n33, 0.25\n447, 0.02")
  tab.click("Save")

  // It was $460, and 600 minutes are each 10 cents cheaper.
  expect total(tab) == "$400.00"
}

test "a supplier that loses a rate loses that planned traffic" {
  tab = open_month()
  enter(tab, "Minutes for UK mobile via Cedar", "300")
  tab.click("Suppliers")
  tab.click("Edit Cedar")
  tab.type("Rates", "33, 0.20")
  tab.click("Save")
  tab.click("Plan")
  expect shares(tab, "UK mobile", ["Ash", "Birch"]) == ["1,000", "0"]
  expect tab.is_visible("No rate from Cedar")
}

test "a list may drop the rate for sent minutes, which stay on the bill" {
  tab = open_month(month: uk_month())
  save_rates(tab, "Alpha", "33, 0.01")
  tab.reload()
  expect tab.texts(css(".bill strong")) == ["$100.00", "$150.00"] and total(tab) == "$250.00"
  expect tab.is_visible("No rate from Alpha")
}

test "a discount covers the sent minutes at their price, and the rest at today's" {
  tab = open_month(month: uk_month())
  type_rates(tab, "Alpha", "44, 0.01")
  tab.type("Minutes that earn it", "2,000")
  tab.type("Percent off all calls", "10")
  tab.click("Save")
  expect tab.texts(css(".total dd"))[..3] == ["$110.00", "$0.00", "−$11.00"]
  expect total(tab) == "$99.00"
}

test "rates can be loaded from a file" {
  tab = open_suppliers()
  tab.click("Edit Ash")
  choose_file(tab, "ash.csv", "Name,Code,Rate\nUK,44,0.05\n".bytes)
  tab.click("Save")
  expect total(tab) == "$458.00"
}

test "a file that isn't text leaves the rates as they were, until a good one is chosen" {
  tab = open_month(month: promised_month())
  tab.click("Suppliers")
  tab.click("Edit Alpha")
  choose_file(tab, "bad.csv", [0x80, 0xFF, 0xFE])
  expect tab.texts(css("dialog .alert.danger"))
    == ["That file isn't text. Save the rates as CSV in UTF-8, and try again."]
  expect tab.value("Rates") == "44, 0.0100\n447, 0.1000\n"
  choose_file(tab, "good.csv", "44,0.05".bytes)
  expect tab.value("Rates") == "44,0.05" and tab.count(css("dialog .alert.danger")) == 0
}

test "a supplier can be removed unless it has carried minutes" {
  tab = open_suppliers()
  add_damson(tab)
  tab.click("Remove Ash")
  expect tab.is_visible(
    "Ash can't be removed. Ash has already carried minutes to UK mobile, and those stay on its bill."
  )
  tab.click("Remove Damson")
  expect tab.texts(css(".supplier h3")) == ["Ash", "Birch", "Cedar"]
  expect total(tab) == "$508.00"
}

test "the keyboard can leave the rates without losing the form" {
  tab = open_suppliers()
  tab.click("Edit Ash")
  tab.focus("Rates")
  tab.press("escape")
  tab.press("tab")
  expect tab.is_focused("Load a CSV file")
}

test "on a phone, the help for the rates has the form's whole width" {
  tab = open_suppliers()
  tab.resize(390, 800)
  tab.click("Edit Ash")
  help = tab.bounding_box(css(".sheet-help small"))
  expect help.width == tab.bounding_box(css("dialog form")).width
  expect tab.bounding_box(css(".sheet-help button")).y >= help.y + help.height
}

test "a form doesn't put back rates that another tab has since changed" {
  tab = open_suppliers()
  tab.click("Edit Ash")
  tab.store(:local, "month", json.encode(small_month()).replace("0.10000", "0.05000"))
  tab.type("Usual quality, 0 to 100", "65")
  tab.click("Save")
  expect total(tab) == "$448.00"
  expect tab.is_visible("This supplier was changed in another tab. Close this and start again.")
}

// Opens the example, and types a higher price for Nigeria into Tidewire's form.
fn raise_tidewire() -> BrowserTab {
  tab = open_tab("/")
  tab.click("Suppliers")
  tab.click("Edit Tidewire")
  tab.type("Rates", tab.value("Rates").replace("2348, 0.0790", "2348, 0.0890"))
  tab
}

test "a new price doesn't reach the minutes that have already gone, and the form says so" {
  tab = raise_tidewire()
  expect tab.texts(css("dialog .alert")) == [
    "Minutes already sent keep their price. A new list prices only the minutes still to come, and those entered later, so enter the traffic to date first.",
  ]
  tab.click("Save")
  expect total(tab) == "$184,371.50"
}

test "with the box on, it reaches them too, and the box is off again the next time" {
  tab = raise_tidewire()
  tab.click(correction_box)
  tab.click("Save")
  expect total(tab) == "$187,271.50"
  tab.click("Edit Tidewire")
  expect not tab.is_checked(correction_box)
}

test "the box corrects sent minutes by a list that hasn't changed" {
  tab = open_after_two_rises()
  tab.click("Edit Alpha")
  tab.click(correction_box)
  tab.click("Save")
  expect total(tab) == "$280.00"
}

test "a correction that leaves sent minutes with no rate is refused, and stays in the form" {
  tab = open_month(month: uk_month())
  type_rates(tab, "Alpha", "33, 0.01")
  tab.click(correction_box)
  tab.click("Save")
  expect tab.is_visible("Alpha needs a rate for UK mobile, to price the minutes already sent.")
  expect tab.value("Rates") == "33, 0.01" and saved_month(tab) == uk_month()
  tab.click(correction_box)
  tab.click("Save")
  expect total(tab) == "$250.00"
}

test "only a supplier that has sent minutes has the box" {
  tab = open_month(month: uk_month())
  tab.click("Suppliers")
  for button in ["Edit Alpha", "Edit Beta", "Add supplier"] {
    tab.click(button)
    expect tab.is_visible(correction_box) == (button == "Edit Alpha")
    tab.click("Cancel")
  }
}

// Alpha's list is refused with this reason, and nothing is saved.
fn expect_refused(rates: Str, reason: Str) {
  tab = open_month(month: promised_month())
  save_rates(tab, "Alpha", rates)
  expect tab.texts(css("dialog .alert.danger")) == [Text(reason)]
  expect saved_month(tab) == promised_month()
}

// The month's total once Alpha has this list, which has two rates.
fn total_with(rates: Str) -> Text {
  tab = open_month(month: promised_month())
  save_rates(tab, "Alpha", rates)
  expect tab.count(css("dialog[open]")) == 0 and saved_month(tab).suppliers[0].rates.size == 2
  total(tab)
}

test "ditto marks on neighboring lines of a list are refused" {
  rates = "Destination,Prefix,Price\nUK,44,0.01\n\",447,0.10\n\",4480,0.05"
  expect_refused(
    rates.replace(",", each(",", "\t")),
    "Line 3 of the rates can't be read. Check its quotation marks.",
  )
}

test "a list's quoted names may hold a comma or a line break" {
  name = each("UK mobile", "UK\nmobile")
  expect total_with("Destination,Prefix,Price\n\"UK, fixed\",44,0.01\n\"{name}\",447,0.10")
    == "$250.00"
}

test "a list is refused for its first bad line, counting blank lines and those in a quoted name" {
  expect_refused(
    "Destination,Prefix,Price\n\"UK\nfixed\",44,0.01\n\nMobile,447,x\nOther,448,y",
    "Line 5 of the rates: A price must be from 0 to 100 dollars, with up to five places after a decimal point.",
  )
}

test "a list with a blocked prefix is refused" {
  (price, status) = each(("0.00", "Blocked"), ("0.10", "BARRED"))
  expect_refused(
    "Prefix,Rate,Status\n44,0.01,Active\n447,{price},{status}",
    "Line 3 of the rates: It says \"{status}\", and this page can't bar a prefix. Deleting the line would let a shorter prefix price those calls.",
  )
}

test "a list may have a free route" {
  expect total_with("Prefix,Rate,Status\n44,0.01,Active\n447,0.00,Active") == "$190.00"
}

test "a list whose prefix lacks its country code is refused" {
  expect_refused(
    "Country code,Code,Rate\n44,7,0.10",
    "Line 2 of the rates: +7 doesn't begin with its country code, 44. Write each prefix in full.",
  )
}

test "a list whose prefixes begin with their country codes is saved" {
  expect total_with("Country code,Code,Rate\n44,44,0.01\n44,447,0.10") == "$250.00"
}

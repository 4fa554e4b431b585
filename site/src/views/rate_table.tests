import test_tabs { BrowserTab, css }
import ../helpers { open_month }

with test_tabs

fn open_rates() -> BrowserTab {
  tab = open_month()
  tab.click("Suppliers")
  tab
}

fn rows(tab: BrowserTab) -> List<Text> {
  tab.texts(css("tbody td")).chunks(4).map(row => row.join(" "))
}

test "every rate is listed, in the order of its prefix" {
  expect rows(open_rates()) == [
    "+33 Birch $0.2500 80", "+33 Cedar $0.2000 90", "+4 Cedar $0.1300 90",
    "+44 Ash $0.0100 60", "+44 Birch $0.1200 80", "+447 Ash $0.1000 60",
  ]
}

test "a number is priced by one line of each list" {
  tab = open_rates()
  tab.type("Price a number", "+44 7700 900123")
  expect rows(tab) == ["+447 Ash $0.1000 60", "+44 Birch $0.1200 80", "+4 Cedar $0.1300 90"]
  tab.type("Price a number", "+1 555")
  expect tab.is_visible("No supplier has a rate for +1555.")
}

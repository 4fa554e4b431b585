import json
import test_tabs { BrowserTab, css, open_tab }
import ../helpers {
  choose_in_menu, enter, open_after_two_rises, open_backup, open_month, save_in_other_tab,
  save_rates, saved_month, total,
}
import ../rules/fixtures { promised_month, small_month }
import ../rules/month { Traffic }
import ../rules/split { Split }

with test_tabs

test "the plan is downloaded with a row for each route in use" {
  tab = open_month()
  enter(tab, "Minutes for UK mobile via Birch", "625")
  choose_in_menu(tab, "Download the plan as CSV")
  expect tab.downloads()[0].text().lines()[1..] == [
    "UK mobile,447,Ash,375,37.50,447,0.1000",
    "UK mobile,447,Birch,625,62.50,44,0.1200",
    "France,33,Cedar,500,100.00,33,0.2000",
  ]
}

test "a backup opens in another browser" {
  tab = open_month()
  tab.click("Save $48.00 with Birch")
  choose_in_menu(tab, "Save a backup")
  other = open_tab("/", browser: "laptop")
  open_backup(other, tab.downloads()[0].text())
  expect total(other) == "$460.00"
}

test "a backup keeps the prices of sent minutes" {
  tab = open_after_two_rises()
  choose_in_menu(tab, "Save a backup")
  other = open_tab("/", browser: "laptop")
  open_backup(other, tab.downloads()[0].text())
  expect total(other) == "$232.00" and saved_month(other) == saved_month(tab)
}

test "a month or a backup from before prices were kept opens at its total, and then keeps them" {
  saved = """
    \{"suppliers": [
      \{"name": "Alpha", "hue": 0, "quality": 80, "deal": \{},
        "rates": \{"44": \{"price": 0.01000}, "447": \{"price": 0.10000}}},
      \{"name": "Beta", "hue": 1, "quality": 80, "deal": \{}, "rates": \{"44": \{"price": 0.15000}}}
    ], "destinations": [
      \{"traffic": \{"name": "UK mobile", "code": "447", "sent": [1000, 0], "forecast": 1000},
        "planned": [1000, 0]}
    ]}
    """
  tab = open_tab("/")
  if each(false, true) {
    open_backup(tab, saved)
  } else {
    tab.store(:local, "month", saved)
    tab.reload()
  }

  expect total(tab) == "$200.00"
  save_rates(tab, "Alpha", "44, 0.01\n447, 0.12")
  expect total(tab) == "$220.00"
}

test "a backup that breaks a rule is refused" {
  tab = open_month()
  open_backup(tab, each("[]", json.encode(small_month()).replace("[0,0,500]", "[500,0,0]")))
  expect tab.is_visible("That isn't a backup from this page, or it has been damaged.")
  expect total(tab) == "$508.00"
}

test "a month of one's own is replaced only after a yes, and that can be undone" {
  tab = open_month()
  choose_in_menu(tab, "Start an empty month…")
  tab.click("Cancel")
  expect total(tab) == "$508.00"
  choose_in_menu(tab, "Start an empty month…")
  tab.click("Replace")
  expect total(tab) == "$0.00"
  tab.click("Undo")
  expect total(tab) == "$508.00"
}

test "destinations that have outlasted their suppliers aren't replaced without a question" {
  var month = Month()
  month.add_destination(Traffic { name: "Peru", code: "51", sent: [], forecast: 0 })
  tab = open_month(month: month)
  choose_in_menu(tab, "Load the example…")
  expect saved_month(tab) == month
}

test "a month with anything of one's own in it is kept until there's a yes" {
  (has_suppliers, has_traffic) = each((true, false), (false, true), (true, true))
  var month = Month(if has_suppliers { example_month().suppliers } else { [] })
  if has_traffic {
    sent: Split = List.filled(month.suppliers.size, 0)
    month.add_destination(Traffic { name: "Peru", code: "51", sent, forecast: 0 })
  }

  tab = open_month(month: month)
  choose_in_menu(tab, each("Start an empty month…", "Load the example…"))
  expect saved_month(tab) == month and tab.is_visible("Replace")
}

test "next month starts with nothing sent, and Undo brings this one back" {
  tab = open_month(month: promised_month())
  save_rates(tab, "Alpha", "44, 0.01\n447, 0.12")
  helpers.start_next_month(tab)
  uk = saved_month(tab).destinations[0]
  expect uk.traffic == Traffic { name: "UK mobile", code: "447", sent: [0, 0], forecast: 2200 }
  expect uk.planned == [2200, 0] and total(tab) == "$314.00"
  tab.click("Undo")
  expect total(tab) == "$262.00" and tab.is_visible("Undo replaced the whole month.")
}

test "starting next month asks first, even on the example" {
  tab = open_tab("/")
  choose_in_menu(tab, "Start next month…")
  tab.click("Cancel")
  expect tab.is_disabled("Undo")
}

test "a yes to next month doesn't clear what another tab has saved since the question" {
  tab = open_month()
  choose_in_menu(tab, "Start next month…")
  save_in_other_tab(tab, promised_month(), each(false, true))
  tab.click("Start")
  expect saved_month(tab) == promised_month()
  expect tab.is_visible("Another tab had changed the month, so nothing was saved. Try again.")
}

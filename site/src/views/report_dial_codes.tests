// Loading later reports into a month that remembers its minutes' dial codes.
import test_tabs { BrowserTab, css, open_tab, wait }
import ../helpers {
  add_destination, choose_in_menu, correction_box, edit_uk, enter, notices, open_backup, open_month,
  save_rates, saved_month, start_next_month, total, type_rates,
}
import ../rules/batches { minutes_by_price }
import ../rules/fixtures { promised_month }
import ../rules/month { Month, Traffic }
import ../rules/split { Split }
import ../rules/units { Price }
import ./report_helpers {
  follow_pace, headings, load_with_longer, longer_box, longer_lines, lowering_box,
  open_promised_month, paste_report, paste_with_longer, standing,
}

with test_tabs

const prices_4471_apart = "44, 0.01\n447, 0.10\n4471, 0.30"
const first_day = "Alpha,4471,100\nAlpha,4472,900\nBeta,4472,200"
const second_day = "Alpha,4471,100\nAlpha,4472,1200\nBeta,4472,300"

// How many of a supplier's sent minutes are at each price, whichever destinations show them.
fn sent_by_price(tab: BrowserTab, supplier: Size) -> List<(Price, Int)> {
  batches = saved_month(tab).destinations.flat_map(it => it.kept[supplier])
  minutes_by_price(batches).map((price, count) => (price, count))
}

// Each destination's prefix, its sent minutes and its plan.
fn figures(tab: BrowserTab) -> List<(Text, Split, Split)> {
  saved_month(tab).destinations.map(it => (Text(it.traffic.code), it.traffic.sent, it.planned))
}

fn to_come(tab: BrowserTab) -> Int { saved_month(tab).destinations.sum(it => it.traffic.forecast) }

test "a dial code that gets its own price has it only for the minutes sent since" {
  set_time_limit(120s)
  var tab = open_promised_month()
  load_with_longer(tab, first_day)
  save_rates(tab, "Alpha", prices_4471_apart)
  match each("reload", "backup", "undo") {
    "reload" => tab.reload()
    "backup" => {
      choose_in_menu(tab, "Save a backup")
      backup = tab.downloads()[0].text()
      tab = open_tab("/", browser: "laptop")
      open_backup(tab, backup)
    }
    else => {
      load_with_longer(tab, second_day.replace("4471,100", "4471,500"))
      tab.click("Undo")
    }
  }

  load_with_longer(tab, second_day)
  expect standing(tab) == (600, [300, 300], "$250.00") and to_come(tab) == 600
  load_with_longer(tab, second_day.replace("4471,100", "4471,150"))
  expect sent_by_price(tab, 0) == [(0.10, 1300), (0.30, 50)]
}

test "a destination that's added by hand doesn't make old minutes new" {
  tab = open_promised_month()
  load_with_longer(tab, first_day)
  save_rates(tab, "Alpha", "44, 0.01\n447, 0.30")
  tab.click("Traffic")
  add_destination(tab, "London", "4471", "0")
  expect total(tab) == "$370.00"
  load_with_longer(tab, second_day)
  expect (total(tab), to_come(tab)) == ("$370.00", 600)
}

test "one supplier's first minute to a dial code doesn't win another's promise" {
  tab = open_promised_month()
  save_rates(tab, "Alpha", prices_4471_apart)
  tab.click("Edit Beta")
  tab.type("Minutes promised", "700")
  tab.click("Save")
  load_with_longer(tab, "Alpha,4472,1000\nBeta,4471,100\nBeta,4472,100")
  expect total(tab) == "$300.00"
  paste_with_longer(tab, "Alpha,4472,1000\nAlpha,4471,1\nBeta,4471,100\nBeta,4472,200")
  expect tab.texts(css(".crossing, .new-minutes li")) == ["Alpha: 1 min", "Beta: 100 min"]
  tab.click("Load")
  expect sent_by_price(tab, 1) == [(0.15, 300)] and standing(tab) == (900, [600, 300], "$300.30")
}

test "a dial code's old minutes need no rate" {
  tab = open_promised_month()
  save_rates(tab, "Alpha", prices_4471_apart)
  load_with_longer(tab, "Alpha,4472,1000\nBeta,4471,200")
  save_rates(tab, "Beta", "33, 0.02")
  expect total(tab) == "$280.00"
  load_with_longer(tab, "Alpha,4472,1000\nBeta,4471,200\nAlpha,4471,5")
  expect total(tab) == "$281.50"
  paste_with_longer(tab, "Alpha,4472,1000\nBeta,4471,201\nAlpha,4471,5")
  expect tab.is_disabled("Load")
    and tab.texts(css(".reasons li"))
      == ["Line 3: Beta has no rate for +4471, to price its new minutes."]
}

test "after a new list, the same report changes nothing, whichever boxes are on" {
  set_time_limit(120s)
  tab = open_promised_month()
  load_with_longer(tab, longer_lines)
  save_rates(tab, "Alpha", prices_4471_apart)
  before = saved_month(tab)
  paste_report(tab, headings + longer_lines)
  for label in [longer_box, lowering_box] {
    if each(true, false) { tab.click(label) }
  }

  expect tab.count(css(".lowered")) == 0
  tab.click("Load")
  expect saved_month(tab) == before and tab.is_visible("The report changed nothing.")
  expect standing(tab) == (600, [300, 300], "$250.00")
}

test "a dial code that falls needs the box for lowering, even while its destination's figure rises" {
  tab = open_promised_month()
  load_with_longer(tab, first_day)
  paste_with_longer(tab, second_day.replace("4471,100", "4471,40"))
  expect tab.texts(css(".new-minutes li, .lowered li"))
    == ["Alpha: 300 min", "Beta: 100 min", "Alpha to UK mobile (+4471): from 100 to 40"]
  expect tab.is_disabled("Load")
  tab.click(lowering_box)
  tab.click("Load")
  expect standing(tab) == (660, [360, 300], "$250.00")
}

test "lowering one dial code leaves the cost of another's minutes" {
  tab = open_promised_month()
  load_with_longer(tab, first_day)
  save_rates(tab, "Alpha", "447, 0.30")
  load_with_longer(tab, second_day)
  paste_with_longer(tab, second_day.replace("4471,100", "4471,40"))
  expect tab.texts(css(".lowered li")) == ["Alpha to UK mobile (+447): from 1,300 to 1,240"]
  tab.click(lowering_box)
  tab.click("Load")
  expect sent_by_price(tab, 0) == [(0.10, 940), (0.30, 300)]
}

test "Undo doesn't speak of prices if a correction changed none" {
  tab = open_promised_month()
  load_with_longer(tab, first_day)
  edit_uk(tab, "Sent with Alpha", "1,050")
  type_rates(tab, "Alpha", "44, 0.02\n447, 0.10")
  tab.click(correction_box)
  tab.click("Save")
  wait(10s)
  tab.click("Undo")
  expect notices(tab).is_empty() and saved_month(tab).suppliers == promised_month().suppliers
}

test "a dial code that's in two destinations loses the minutes of the longer, in either order" {
  set_time_limit(120s)
  var month = promised_month()
  is_london_first = each(false, true)
  if is_london_first {
    month = Month(month.suppliers)
    month.add_destination(Traffic { name: "London", code: "4420", sent: [0, 0], forecast: 0 })
    month.add_destination(promised_month().destinations[0].traffic)
    month.assign(1, [600, 400])
  }

  tab = open_month(month: month)
  others = "Alpha,4472,900\nBeta,4472,200"
  load_with_longer(tab, "Alpha,44712,100\n{others}")
  save_rates(tab, "Alpha", prices_4471_apart)
  tab.click("Traffic")
  if is_london_first {
    tab.click("Edit London")
    enter(tab, "Dialing prefix", "4471")
  } else {
    add_destination(tab, "London", "4471", "0")
  }

  load_with_longer(tab, "Alpha,44712,150\n{others}")
  expect total(tab) == "$265.00"
  paste_with_longer(tab, "Alpha,44712,120\n{others}")
  tab.click(lowering_box)
  tab.click("Load")
  expect total(tab) == "$260.50"
  expect figures(tab).sorted() == [("447", [1000, 200], [600, 400]), ("4471", [20, 0], [0, 30])]
}

test "the pace goes by each destination's own part of a dial code" {
  tab = open_promised_month()
  load_with_longer(tab, first_day)
  save_rates(tab, "Alpha", prices_4471_apart)
  paste_with_longer(tab, second_day.replace("4471,100", "4471,150"))
  follow_pace(tab, "20", "30")
  tab.click("Load")
  expect total(tab) == "$288.75"
  expect figures(tab) == [("447", [1300, 300], [500, 300]), ("4471", [50, 0], [0, 25])]
}

test "a supplier that's renamed keeps its dial codes" {
  tab = open_promised_month()
  load_with_longer(tab, first_day)
  type_rates(tab, "Alpha", prices_4471_apart)
  enter(tab, "Name", "Apex")
  load_with_longer(tab, second_day.replace("Alpha", "Apex"))
  expect total(tab) == "$250.00" and figures(tab) == [("447", [1300, 300], [300, 300])]
}

test "next month forgets this month's dial codes" {
  tab = open_promised_month()
  load_with_longer(tab, first_day)
  save_rates(tab, "Alpha", prices_4471_apart)
  start_next_month(tab)
  expect total(tab) == "$270.00"
  load_with_longer(tab, "Alpha,4471,100\nAlpha,4472,900")
  expect total(tab) == "$300.00" and sent_by_price(tab, 0) == [(0.10, 900), (0.30, 100)]
  expect figures(tab) == [("447", [900, 0], [1300, 0]), ("4471", [100, 0], [0, 0])]
}

test "the correction box prices a dial code by its destination, and its minutes stay old" {
  tab = open_promised_month()
  load_with_longer(tab, first_day)
  type_rates(tab, "Alpha", "44, 0.01\n447, 0.12\n4471, 0.30")
  tab.click(correction_box)
  tab.click("Save")
  expect total(tab) == "$282.00" and sent_by_price(tab, 0) == [(0.12, 1000)]
  corrected = saved_month(tab)
  load_with_longer(tab, first_day)
  expect saved_month(tab) == corrected and tab.is_visible("The report changed nothing.")
}

import test_tabs { BrowserTab, css, open_tab, wait }
import ../helpers {
  add_destination, choose_file, choose_in_menu, correction_box, edit_uk, notices, open_backup,
  open_month, paste_report, save_in_other_tab, save_rates, saved_month, total, type_rates,
}
import ../rules/batches { Batch, Part, minutes_by_price }
import ../rules/fixtures { promised_month, small_month }
import ../rules/month { Destination, Traffic }
import ../rules/split { Split }
import ../rules/tally { Tally }
import ../rules/units { Price }

with test_tabs

const box = "Also lower minutes already sent"

fn open_small() -> BrowserTab { open_month(month: promised_month()) }

fn report(alpha: Int, beta: Int) -> Text {
  "Supplier,Prefix,Minutes\nAlpha,447,{alpha}\nBeta,447,{beta}\n"
}

fn load(tab: BrowserTab, text: Str) {
  paste_report(tab, text)
  tab.click("Load")
}

fn follow_pace(tab: BrowserTab, day: Str, days: Str) {
  tab.click("Follow the pace so far")
  tab.type("Through day", day)
  tab.type("Days in the month", days)
}

// UK mobile's minutes to come, its plan, and the month's total.
fn standing(tab: BrowserTab) -> (Int, Split, Text) {
  uk = saved_month(tab).destinations[0]
  (uk.traffic.forecast, uk.planned, total(tab))
}

test "a report is one change, and loading it again is none" {
  tab = open_small()
  load(tab, report(1300, 300))
  expect standing(tab) == (600, [300, 300], "$250.00")
  loaded = saved_month(tab)
  load(tab, report(1300, 300))
  expect saved_month(tab) == loaded and tab.is_visible("The report changed nothing.")
  wait(10s)
  tab.click("Undo")
  expect saved_month(tab) == promised_month() and tab.is_disabled("Undo")
  expect notices(tab) == ["Undo took back a traffic report. ×"]
  wait(10s)
  tab.click("Redo")
  expect saved_month(tab) == loaded and notices(tab) == ["Redo loaded a traffic report again. ×"]
}

test "Undo speaks of a report even if it changed only a forecast" {
  tab = open_small()
  paste_report(tab, report(1000, 200))
  follow_pace(tab, "10", "30")
  tab.click("Load")
  tab.click("Undo")
  expect tab.is_visible("Undo took back a traffic report.")
}

test "the preview says that a promise would be lost, and canceling changes nothing" {
  tab = open_small()
  paste_report(tab, report(1700, 200))
  expect tab.texts(css(".preview :is(p, li)")) == [
    "The month's total is $250.00, and would be $295.00.",
    "The minutes still to come are 1,000, and would be 300.",
    "The promise to Beta would be lost.",
    "Alpha: 700 min",
    "Beta: 0 min",
  ]
  tab.click("Cancel")
  expect saved_month(tab) == promised_month() and tab.is_disabled("Undo")
  load(tab, report(1700, 200))
  expect standing(tab) == (300, [0, 300], "$295.00")
}

test "the preview says what would be won" {
  tab = open_month(month: small_month())
  paste_report(tab, "Supplier,Prefix,Minutes\nAsh,447,200\nBirch,447,1000\nCedar,33,1500")
  expect tab.texts(css(".crossing.good"))
    == ["The promise to Birch would be won.", "The discount from Cedar would be won."]
}

test "the minutes to come can follow the pace" {
  tab = open_small()
  paste_report(tab, report(1300, 300))
  for day in ["0", "31"] {
    follow_pace(tab, day, "30")
    expect tab.is_disabled("Load")
      and tab.texts(css(".reasons li"))
        == ["Enter the days in the month, from 28 to 31, and a day from 1 to that number."]
  }

  cases: List<(Text, (Int, Split, Text))> = [
    ("20", (800, [500, 300], "$270.00")),
    ("30", (0, [0, 0], "$225.00")),
  ]
  (day, expected) = each(cases)
  follow_pace(tab, day, "30")
  tab.click("Load")
  expect standing(tab) == expected
}

test "new minutes take today's price, and lowering takes off the latest once the box is on" {
  tab = open_small()
  save_rates(tab, "Alpha", "44, 0.01\n447, 0.12")
  expect total(tab) == "$262.00"
  load(tab, report(1300, 300))
  expect total(tab) == "$262.00"
  expect saved_month(tab).destinations[0].kept[0]
    == [Batch { minutes: 1000, price: 0.10 }, Batch { minutes: 300, price: 0.12 }]
  paste_report(tab, "Supplier,Prefix,Minutes\nAlpha,447,1100")
  expect tab.texts(css(".lowered li"))
    == ["Alpha to UK mobile (+447): from 1,300 to 1,100", "Beta to UK mobile (+447): from 300 to 0"]
  expect tab.is_disabled("Load")
  tab.click(box)
  tab.click("Load")
  expect standing(tab) == (1100, [800, 300], "$303.00")
}

test "the box goes off whenever the text changes, and only then" {
  tab = open_small()
  paste_report(tab, report(900, 200))
  tab.click(box)
  follow_pace(tab, "20", "30")
  expect tab.is_checked(box) and tab.is_enabled("Load")
  if each(false, true) {
    tab.type("Report", report(90, 200))
  } else {
    choose_file(tab, "day.csv", report(90, 200).bytes)
  }

  expect tab.value("Report") == report(90, 200)
  expect not tab.is_checked(box) and tab.is_disabled("Load")
  tab.press_in("Through day", "enter")
  expect saved_month(tab) == promised_month()
}

const untidy = """
  minutes,Trunk,Prefix,Destination,Supplier
  "1,000.4",A1,+447,Britain,alpha
  100.4,A2,447,Britain,Alpha
  200,B1,447,Britain,Beta
  40.5,B1,331,Paris,Beta
  10,A1,4474,,Alpha
  0,A1,49,Germany,Alpha
  """

test "unknown prefixes that have minutes are added, and known ones keep their names" {
  tab = open_small()
  paste_report(tab, untidy)
  expect tab.texts(css(".added li"))
    == ["Paris (+331): 41 min sent, 0 to come", "+4474: 10 min sent, 0 to come"]
  tab.click("Load")
  expect saved_month(tab).destinations.map(it => it.traffic) == [
    Traffic { name: "UK mobile", code: "447", sent: [1101, 200], forecast: 899 },
    Traffic { name: "Paris", code: "331", sent: [0, 41], forecast: 0 },
    Traffic { name: "+4474", code: "4474", sent: [10, 0], forecast: 0 },
  ]
  expect saved_month(tab).destinations[2].kept[0] == [Batch { minutes: 10, price: 0.10 }]
  expect standing(tab) == (899, [499, 400], "$251.82")
  paste_report(tab, report(1101, 200))
  expect tab.texts(css(".lowered li"))
    == ["Beta to Paris (+331): from 41 to 0", "Alpha to +4474: from 10 to 0"]
}

test "a report can fill a month that has no destinations" {
  tab = open_month(month: Month(promised_month().suppliers))
  paste_report(tab, untidy)
  follow_pace(tab, "10", "30")
  tab.click("Load")
  expect saved_month(tab).destinations.map(it => (Text(it.traffic.name), Int(it.traffic.forecast)))
    == [("Britain", 2602), ("Paris", 82), ("+4474", 20)]
  expect total(tab) == "$455.76"
}

test "a report with bad lines, or with none at all, is refused" {
  tab = open_small()
  paste_report(tab, report(1300, 300) + "Gamma,447,5\nAlpha,33,5\nBeta,447,1,400\nBeta,44,-5")
  expect tab.is_disabled("Load")
    and tab.texts(css(".reasons li")) == [
      "Line 4: There's no supplier called Gamma.",
      "Line 5: Alpha has no rate for +33, to price its new minutes.",
      "Line 6: It has more cells than there are headings.",
      "Line 7: The minutes must be a number from 0 to 100,000,000, with a point before any decimals.",
    ]
  tab.type("Report", "Supplier,Prefix,Minutes\n")
  tab.click(box)
  expect tab.is_disabled("Load") and tab.is_visible("The report has no lines of minutes.")
  expect saved_month(tab) == promised_month()
}

test "ditto marks on neighboring lines of a report are refused" {
  tab = open_small()
  paste_with_longer(tab, "Alpha,447,1000,UK mobile\nBeta,447,200,\"\nBeta,447,100,\"")
  expect tab.is_disabled("Load")
    and tab.texts(css(".reasons li")) == ["Line 3: It can't be read. Check its quotation marks."]
}

test "a figure that has lost its rate may stay, but not rise" {
  tab = open_small()
  save_rates(tab, "Alpha", "33, 0.01")
  expect total(tab) == "$280.00"
  paste_report(tab, report(1001, 500))
  expect tab.is_disabled("Load")
  tab.type("Report", report(1000, 500))
  tab.click("Load")
  expect standing(tab) == (700, [0, 700], "$280.00")
}

test "after another tab's save, only a fresh preview can be loaded" {
  set_time_limit(120s)
  tab = open_small()

  // The first would have changed nothing in the month that this tab last saw.
  paste_report(tab, each(report(1000, 200), report(900, 200)))
  tab.click(box)
  var newer = promised_month()
  newer.update_destination(0, Traffic { ..newer.destinations[0].traffic, sent: [1000, 250] })
  is_heard = each(false, true)
  save_in_other_tab(tab, newer, is_heard)
  if not is_heard { tab.click("Load") }
  expect saved_month(tab) == newer and tab.is_disabled("Load")
  expect tab.is_visible("The month has changed since this preview was made.")
  tab.click("Preview again")
  expect tab.texts(css(".lowered li")).has("Beta to UK mobile (+447): from 250 to 200")
  expect tab.is_disabled("Load")
  tab.click(box)
  tab.click("Load")
  expect saved_month(tab).destinations[0].traffic.sent[1] == 200
}

test "Escape asks before it throws away a report" {
  tab = open_small()
  paste_report(tab, report(1300, 300))
  tab.press_in(box, "escape")
  tab.click("Keep editing")
  expect tab.value("Report") == report(1300, 300)
}

test "on a phone, the help text has the form's whole width" {
  tab = open_small()
  tab.resize(390, 800)
  paste_report(tab, report(1300, 300))
  help = tab.bounding_box(css(".report-help small"))
  expect help.width == tab.bounding_box(css("dialog form")).width
  expect tab.bounding_box(css(".report-help button")).y >= help.y + help.height
}

const longer_box = "Count longer prefixes under my destinations"
const headings = "Supplier,Prefix,Minutes,Destination\n"
const dial_codes = "Alpha,4471,700,London mobile\nAlpha,4472,600\nBeta,4471,300"

fn paste_with_longer(tab: BrowserTab, lines: Str) {
  paste_report(tab, headings + lines)
  tab.click(longer_box)
}

fn preview(tab: BrowserTab) -> List<Text> { tab.texts(css(".preview :is(p, h3, li)")) }

const dial_code_preview: List<Text> = [
  "The month's total is $250.00, and would be $250.00.",
  "The minutes still to come are 1,000, and would be 600.",
  "New minutes",
  "Alpha: 300 min",
  "Beta: 100 min",
  "Counted under a destination",
  "UK mobile (+447): 2 longer prefixes",
]

test "longer prefixes are counted under their destination, as one change" {
  tab = open_small()
  paste_with_longer(tab, dial_codes)
  expect preview(tab) == dial_code_preview
  tab.click("Load")
  expect saved_month(tab).destinations.map(it => it.traffic)
    == [Traffic { name: "UK mobile", code: "447", sent: [1300, 300], forecast: 600 }]
  expect standing(tab) == (600, [300, 300], "$250.00")
  tab.click("Undo")
  expect saved_month(tab) == promised_month() and tab.is_disabled("Undo")
  tab.click("Load a report")
  expect not tab.is_checked(longer_box)
}

test "turning the box for longer prefixes on or off turns off the box for lowering" {
  tab = open_small()
  paste_report(tab, headings + dial_codes)
  expect tab.texts(css(".added li"))
    == ["London mobile (+4471): 1,000 min sent, 0 to come", "+4472: 600 min sent, 0 to come"]
  expect tab.texts(css(".lowered li"))
    == ["Alpha to UK mobile (+447): from 1,000 to 0", "Beta to UK mobile (+447): from 200 to 0"]
  expect tab.texts(css(".totals")) == ["The month's total is $250.00, and would be $415.00."]
  expect tab.count(css(".longer")) == 0
  tab.click(box)
  tab.click(longer_box)
  expect not tab.is_checked(box) and preview(tab) == dial_code_preview
  tab.click(box)
  expect tab.is_checked(box) and tab.is_checked(longer_box)
  tab.click(longer_box)
  expect not tab.is_checked(box) and tab.is_disabled("Load")
}

test "new text leaves the box for longer prefixes on" {
  tab = open_small()
  paste_with_longer(tab, "Alpha,4471,5")
  expect tab.texts(css(".longer li")) == ["UK mobile (+447): 1 longer prefix"]
  if each(false, true) {
    tab.type("Report", headings + dial_codes)
  } else {
    choose_file(tab, "day.csv", (headings + dial_codes).bytes)
  }

  expect tab.is_checked(longer_box) and preview(tab) == dial_code_preview
}

test "longer prefixes count toward the pace" {
  tab = open_small()
  paste_with_longer(tab, dial_codes)
  follow_pace(tab, "20", "30")
  tab.click("Load")
  expect standing(tab) == (800, [500, 300], "$270.00")
}

test "a supplier's lines under one destination are rounded once" {
  tab = open_small()
  paste_with_longer(
    tab,
    "Alpha,447,1000.4\nAlpha,4471,50.4\nAlpha,44712,49.7\nBeta,4479,200.4\nBeta,4478,0.1",
  )
  expect tab.texts(css(".longer li")) == ["UK mobile (+447): 4 longer prefixes"]
  tab.click("Load")
  expect saved_month(tab).destinations.map(it => it.traffic.sent) == [[1101, 201]]
  expect standing(tab) == (898, [499, 399], "$250.00")
}

// The same destination, once a report has said that these suppliers' minutes all went to 4471.
fn with_4471(take destination: Destination, suppliers: [Size]) -> Destination {
  for at in suppliers {
    edit batch = destination.kept[at][0]
    batch.dialed = [Part { code: "4471", minutes: Tally(batch.minutes) }]
  }

  destination
}

test "of two destinations that fit, the longer takes the line" {
  var month = promised_month()
  month.add_destination(Traffic { name: "UK fixed", code: "44", sent: [0, 0], forecast: 500 })
  tab = open_month(month: month)
  expect total(tab) == "$255.00"
  paste_with_longer(tab, "Alpha,4471,1000\nBeta,447,200\nAlpha,4420,100\nAlpha,44,50")
  expect tab.texts(css(".longer li"))
    == ["UK mobile (+447): 1 longer prefix", "UK fixed (+44): 1 longer prefix"]
  tab.click("Load")
  loaded = saved_month(tab).destinations
  expect loaded[0] == with_4471(month.destinations[0], [0]) and total(tab) == "$255.00"
  expect loaded[1..].map(it => it.traffic)
    == [Traffic { name: "UK fixed", code: "44", sent: [150, 0], forecast: 350 }]
}

test "prefixes that fit no destination are each added, even one inside another" {
  tab = open_small()
  paste_with_longer(tab, "Alpha,4471,1000\nBeta,4471,200\nAlpha,44,100\nBeta,331,40\nBeta,3315,10")
  tab.click("Load")
  loaded = saved_month(tab).destinations
  expect loaded[0] == with_4471(promised_month().destinations[0], [0, 1])
    and total(tab) == "$252.00"
  expect loaded[1..].map(it => (Text(it.traffic.name), it.traffic.sent))
    == [("+44", [100, 0]), ("+331", [0, 40]), ("+3315", [0, 10])]
}

test "a report whose longer prefixes add up to more than the limit is refused" {
  tab = open_small()
  paste_with_longer(tab, "Alpha,4471,60000000\nAlpha,4472,60000000\nBeta,447,200")
  expect tab.is_disabled("Load")
    and tab.texts(css(".reasons li")) == [
      "Line 2: Alpha's minutes to +447 come to more than 100,000,000.",
      "Line 3: Alpha's minutes to +447 come to more than 100,000,000.",
    ]
  expect saved_month(tab) == promised_month()
}

test "a longer prefix that has a price of its own is billed at that price" {
  tab = open_small()
  save_rates(tab, "Alpha", "44, 0.01\n447, 0.10\n4479, 0.30")
  paste_with_longer(tab, "Alpha,4471,1000\nBeta,4471,200\nAlpha,4479,100")
  expect tab.texts(css(".added li")) == ["+4479: 100 min sent, 0 to come"]
  tab.click("Load")
  expect standing(tab) == (1000, [600, 400], "$280.00")
}

const prices_4471_apart = "44, 0.01\n447, 0.10\n4471, 0.30"
const first_day = "Alpha,4471,100\nAlpha,4472,900\nBeta,4472,200"
const second_day = "Alpha,4471,100\nAlpha,4472,1200\nBeta,4472,300"

fn load_with_longer(tab: BrowserTab, lines: Str) {
  paste_with_longer(tab, lines)
  tab.click("Load")
}

// How many of a supplier's sent minutes are at each price, whichever destinations show them.
fn sent_by_price(tab: BrowserTab, supplier: Size) -> List<(Price, Int)> {
  batches = saved_month(tab).destinations.flat_map(it => it.kept[supplier])
  minutes_by_price(batches).map((price, count) => (price, count))
}

fn to_come(tab: BrowserTab) -> Int { saved_month(tab).destinations.sum(it => it.traffic.forecast) }

test "a dial code that gets its own price has it only for the minutes sent since" {
  set_time_limit(120s)
  var tab = open_small()
  load_with_longer(tab, first_day)
  save_rates(tab, "Alpha", prices_4471_apart)
  match each("reload", "backup", "undo") {
    "reload" => tab.reload()
    "backup" => {
      choose_in_menu(tab, "Save a backup")
      backup = tab.downloads()[0].text()
      tab = open_tab("/", browser: "laptop")
      open_backup(tab, backup)
    }
    else => {
      load_with_longer(tab, second_day.replace("4471,100", "4471,500"))
      tab.click("Undo")
    }
  }

  load_with_longer(tab, second_day)
  expect standing(tab) == (600, [300, 300], "$250.00") and to_come(tab) == 600
  load_with_longer(tab, second_day.replace("4471,100", "4471,150"))
  expect sent_by_price(tab, 0) == [(0.10, 1300), (0.30, 50)]
}

test "a destination that's added by hand doesn't make old minutes new" {
  tab = open_small()
  load_with_longer(tab, first_day)
  save_rates(tab, "Alpha", "44, 0.01\n447, 0.30")
  tab.click("Traffic")
  add_destination(tab, "London", "4471", "0")
  expect total(tab) == "$370.00"
  load_with_longer(tab, second_day)
  expect (total(tab), to_come(tab)) == ("$370.00", 600)
}

test "one supplier's first minute to a dial code doesn't win another's promise" {
  tab = open_small()
  save_rates(tab, "Alpha", prices_4471_apart)
  tab.click("Edit Beta")
  tab.type("Minutes promised", "700")
  tab.click("Save")
  load_with_longer(tab, "Alpha,4472,1000\nBeta,4471,100\nBeta,4472,100")
  expect total(tab) == "$300.00"
  paste_with_longer(tab, "Alpha,4472,1000\nAlpha,4471,1\nBeta,4471,100\nBeta,4472,200")
  expect tab.texts(css(".crossing, .new-minutes li")) == ["Alpha: 1 min", "Beta: 100 min"]
  tab.click("Load")
  expect sent_by_price(tab, 1) == [(0.15, 300)] and standing(tab) == (900, [600, 300], "$300.30")
}

test "a dial code's old minutes need no rate" {
  tab = open_small()
  save_rates(tab, "Alpha", prices_4471_apart)
  load_with_longer(tab, "Alpha,4472,1000\nBeta,4471,200")
  save_rates(tab, "Beta", "33, 0.02")
  expect total(tab) == "$280.00"
  load_with_longer(tab, "Alpha,4472,1000\nBeta,4471,200\nAlpha,4471,5")
  expect total(tab) == "$281.50"
  paste_with_longer(tab, "Alpha,4472,1000\nBeta,4471,201\nAlpha,4471,5")
  expect tab.is_disabled("Load")
    and tab.texts(css(".reasons li"))
      == ["Line 3: Beta has no rate for +4471, to price its new minutes."]
}

test "after a new list, the same report changes nothing, whichever boxes are on" {
  set_time_limit(120s)
  tab = open_small()
  load_with_longer(tab, dial_codes)
  save_rates(tab, "Alpha", prices_4471_apart)
  before = saved_month(tab)
  paste_report(tab, headings + dial_codes)
  for label in [longer_box, box] {
    if each(true, false) { tab.click(label) }
  }

  expect tab.count(css(".lowered")) == 0
  tab.click("Load")
  expect saved_month(tab) == before and tab.is_visible("The report changed nothing.")
  expect standing(tab) == (600, [300, 300], "$250.00")
}

test "a dial code that falls needs the box, even while its destination's figure rises" {
  tab = open_small()
  load_with_longer(tab, first_day)
  paste_with_longer(tab, second_day.replace("4471,100", "4471,40"))
  expect tab.texts(css(".new-minutes li, .lowered li"))
    == ["Alpha: 300 min", "Beta: 100 min", "Alpha to UK mobile (+4471): from 100 to 40"]
  expect tab.is_disabled("Load")
  tab.click(box)
  tab.click("Load")
  expect standing(tab) == (660, [360, 300], "$250.00")
}

test "lowering one dial code leaves the cost of another's minutes" {
  tab = open_small()
  load_with_longer(tab, first_day)
  save_rates(tab, "Alpha", "447, 0.30")
  load_with_longer(tab, second_day)
  paste_with_longer(tab, second_day.replace("4471,100", "4471,40"))
  expect tab.texts(css(".lowered li")) == ["Alpha to UK mobile (+447): from 1,300 to 1,240"]
  tab.click(box)
  tab.click("Load")
  expect sent_by_price(tab, 0) == [(0.10, 940), (0.30, 300)]
}

test "Undo doesn't speak of prices if a correction changed none" {
  tab = open_small()
  load_with_longer(tab, first_day)
  edit_uk(tab, "Sent with Alpha", "1,050")
  type_rates(tab, "Alpha", "44, 0.02\n447, 0.10")
  tab.click(correction_box)
  tab.click("Save")
  wait(10s)
  tab.click("Undo")
  expect notices(tab).is_empty() and saved_month(tab).suppliers == promised_month().suppliers
}

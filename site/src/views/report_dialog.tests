import test_tabs { css, wait }
import ../helpers {
  choose_file, notices, open_month, save_in_other_tab, save_rates, saved_month, total,
}
import ../rules/batches { Batch }
import ../rules/fixtures { promised_month, small_month }
import ../rules/month { Traffic }
import ../rules/split { Split }
import ./report_helpers {
  follow_pace, load_report, lowering_box, open_promised_month, paste_report, paste_with_longer,
  standing,
}

with test_tabs

// A report of each supplier's minutes to UK mobile.
fn uk_report(alpha: Int, beta: Int) -> Text {
  "Supplier,Prefix,Minutes\nAlpha,447,{alpha}\nBeta,447,{beta}\n"
}

const untidy = """
  minutes,Trunk,Prefix,Destination,Supplier
  "1,000.4",A1,+447,Britain,alpha
  100.4,A2,447,Britain,Alpha
  200,B1,447,Britain,Beta
  40.5,B1,331,Paris,Beta
  10,A1,4474,,Alpha
  0,A1,49,Germany,Alpha
  """

test "a report is one change, and loading it again is none" {
  tab = open_promised_month()
  load_report(tab, uk_report(1300, 300))
  expect standing(tab) == (600, [300, 300], "$250.00")
  loaded = saved_month(tab)
  load_report(tab, uk_report(1300, 300))
  expect saved_month(tab) == loaded and tab.is_visible("The report changed nothing.")
  wait(10s)
  tab.click("Undo")
  expect saved_month(tab) == promised_month() and tab.is_disabled("Undo")
  expect notices(tab) == ["Undo took back a traffic report. ×"]
  wait(10s)
  tab.click("Redo")
  expect saved_month(tab) == loaded and notices(tab) == ["Redo loaded a traffic report again. ×"]
}

test "Undo speaks of a report even if it changed only a forecast" {
  tab = open_promised_month()
  paste_report(tab, uk_report(1000, 200))
  follow_pace(tab, "10", "30")
  tab.click("Load")
  tab.click("Undo")
  expect tab.is_visible("Undo took back a traffic report.")
}

test "the preview says that a promise would be lost, and canceling changes nothing" {
  tab = open_promised_month()
  paste_report(tab, uk_report(1700, 200))
  expect tab.texts(css(".preview :is(p, li)")) == [
    "The month's total is $250.00, and would be $295.00.",
    "The minutes still to come are 1,000, and would be 300.",
    "The promise to Beta would be lost.",
    "Alpha: 700 min",
    "Beta: 0 min",
  ]
  tab.click("Cancel")
  expect saved_month(tab) == promised_month() and tab.is_disabled("Undo")
  load_report(tab, uk_report(1700, 200))
  expect standing(tab) == (300, [0, 300], "$295.00")
}

test "the preview says what would be won" {
  tab = open_month(month: small_month())
  paste_report(tab, "Supplier,Prefix,Minutes\nAsh,447,200\nBirch,447,1000\nCedar,33,1500")
  expect tab.texts(css(".crossing.good"))
    == ["The promise to Birch would be won.", "The discount from Cedar would be won."]
}

test "the minutes to come can follow the pace" {
  tab = open_promised_month()
  paste_report(tab, uk_report(1300, 300))
  for day in ["0", "31"] {
    follow_pace(tab, day, "30")
    expect tab.is_disabled("Load")
      and tab.texts(css(".reasons li"))
        == ["Enter the days in the month, from 28 to 31, and a day from 1 to that number."]
  }

  cases: List<(Text, (Int, Split, Text))> = [
    ("20", (800, [500, 300], "$270.00")),
    ("30", (0, [0, 0], "$225.00")),
  ]
  (day, expected) = each(cases)
  follow_pace(tab, day, "30")
  tab.click("Load")
  expect standing(tab) == expected
}

test "new minutes take today's price, and lowering takes off the latest once its box is on" {
  tab = open_promised_month()
  save_rates(tab, "Alpha", "44, 0.01\n447, 0.12")
  expect total(tab) == "$262.00"
  load_report(tab, uk_report(1300, 300))
  expect total(tab) == "$262.00"
  expect saved_month(tab).destinations[0].kept[0]
    == [Batch { minutes: 1000, price: 0.10 }, Batch { minutes: 300, price: 0.12 }]
  paste_report(tab, "Supplier,Prefix,Minutes\nAlpha,447,1100")
  expect tab.texts(css(".lowered li"))
    == ["Alpha to UK mobile (+447): from 1,300 to 1,100", "Beta to UK mobile (+447): from 300 to 0"]
  expect tab.is_disabled("Load")
  tab.click(lowering_box)
  tab.click("Load")
  expect standing(tab) == (1100, [800, 300], "$303.00")
}

test "the box for lowering goes off whenever the text changes, and only then" {
  tab = open_promised_month()
  paste_report(tab, uk_report(900, 200))
  tab.click(lowering_box)
  follow_pace(tab, "20", "30")
  expect tab.is_checked(lowering_box) and tab.is_enabled("Load")
  if each(false, true) {
    tab.type("Report", uk_report(90, 200))
  } else {
    choose_file(tab, "day.csv", uk_report(90, 200).bytes)
  }

  expect tab.value("Report") == uk_report(90, 200)
  expect not tab.is_checked(lowering_box) and tab.is_disabled("Load")
  tab.press_in("Through day", "enter")
  expect saved_month(tab) == promised_month()
}

test "unknown prefixes that have minutes are added, and known ones keep their names" {
  tab = open_promised_month()
  paste_report(tab, untidy)
  expect tab.texts(css(".added li"))
    == ["Paris (+331): 41 min sent, 0 to come", "+4474: 10 min sent, 0 to come"]
  tab.click("Load")
  expect saved_month(tab).destinations.map(it => it.traffic) == [
    Traffic { name: "UK mobile", code: "447", sent: [1101, 200], forecast: 899 },
    Traffic { name: "Paris", code: "331", sent: [0, 41], forecast: 0 },
    Traffic { name: "+4474", code: "4474", sent: [10, 0], forecast: 0 },
  ]
  expect saved_month(tab).destinations[2].kept[0] == [Batch { minutes: 10, price: 0.10 }]
  expect standing(tab) == (899, [499, 400], "$251.82")
  paste_report(tab, uk_report(1101, 200))
  expect tab.texts(css(".lowered li"))
    == ["Beta to Paris (+331): from 41 to 0", "Alpha to +4474: from 10 to 0"]
}

test "a report can fill a month that has no destinations" {
  tab = open_month(month: Month(promised_month().suppliers))
  paste_report(tab, untidy)
  follow_pace(tab, "10", "30")
  tab.click("Load")
  expect saved_month(tab).destinations.map(it => (Text(it.traffic.name), Int(it.traffic.forecast)))
    == [("Britain", 2602), ("Paris", 82), ("+4474", 20)]
  expect total(tab) == "$455.76"
}

test "a report with bad lines, or with none at all, is refused" {
  tab = open_promised_month()
  paste_report(tab, uk_report(1300, 300) + "Gamma,447,5\nAlpha,33,5\nBeta,447,1,400\nBeta,44,-5")
  expect tab.is_disabled("Load")
    and tab.texts(css(".reasons li")) == [
      "Line 4: There's no supplier called Gamma.",
      "Line 5: Alpha has no rate for +33, to price its new minutes.",
      "Line 6: It has more cells than there are headings.",
      "Line 7: The minutes must be a number from 0 to 100,000,000, with a point before any decimals.",
    ]
  tab.type("Report", "Supplier,Prefix,Minutes\n")
  tab.click(lowering_box)
  expect tab.is_disabled("Load") and tab.is_visible("The report has no lines of minutes.")
  expect saved_month(tab) == promised_month()
}

test "a report is refused for each bad line, counting blank lines and those in a quoted name" {
  tab = open_promised_month()
  paste_with_longer(tab, "Alpha,447,1000,\"UK\nmobile\"\n\nGamma,447,5\nBeta,447,x")
  expect tab.is_disabled("Load")
    and tab.texts(css(".reasons li")) == [
      "Line 5: There's no supplier called Gamma.",
      "Line 6: The minutes must be a number from 0 to 100,000,000, with a point before any decimals.",
    ]
}

test "a file that isn't text leaves the report as it was, until a good one is chosen" {
  tab = open_promised_month()
  paste_report(tab, uk_report(1300, 300))
  choose_file(tab, "bad.csv", [0x80, 0xFF, 0xFE])
  expect tab.texts(css("dialog .alert.danger"))
    == ["That file isn't text. Save the report as CSV in UTF-8, and try again."]
  expect tab.value("Report") == uk_report(1300, 300)
  choose_file(tab, "good.csv", uk_report(1400, 300).bytes)
  expect tab.value("Report") == uk_report(1400, 300) and tab.count(css("dialog .alert.danger")) == 0
}

test "ditto marks on neighboring lines of a report are refused" {
  tab = open_promised_month()
  paste_with_longer(tab, "Alpha,447,1000,UK mobile\nBeta,447,200,\"\nBeta,447,100,\"")
  expect tab.is_disabled("Load")
    and tab.texts(css(".reasons li")) == ["Line 3: It can't be read. Check its quotation marks."]
}

test "a figure that has lost its rate may stay, but not rise" {
  tab = open_promised_month()
  save_rates(tab, "Alpha", "33, 0.01")
  expect total(tab) == "$280.00"
  paste_report(tab, uk_report(1001, 500))
  expect tab.is_disabled("Load")
  tab.type("Report", uk_report(1000, 500))
  tab.click("Load")
  expect standing(tab) == (700, [0, 700], "$280.00")
}

test "after another tab's save, only a fresh preview can be loaded" {
  set_time_limit(120s)
  tab = open_promised_month()

  // The first would have changed nothing in the month that this tab last saw.
  paste_report(tab, each(uk_report(1000, 200), uk_report(900, 200)))
  tab.click(lowering_box)
  var newer = promised_month()
  newer.update_destination(0, Traffic { ..newer.destinations[0].traffic, sent: [1000, 250] })
  is_heard = each(false, true)
  save_in_other_tab(tab, newer, is_heard)
  if not is_heard { tab.click("Load") }
  expect saved_month(tab) == newer and tab.is_disabled("Load")
  expect tab.is_visible("The month has changed since this preview was made.")
  tab.click("Preview again")
  expect tab.texts(css(".lowered li")).has("Beta to UK mobile (+447): from 250 to 200")
  expect tab.is_disabled("Load")
  tab.click(lowering_box)
  tab.click("Load")
  expect saved_month(tab).destinations[0].traffic.sent[1] == 200
}

test "Escape asks before it throws away a report" {
  tab = open_promised_month()
  paste_report(tab, uk_report(1300, 300))
  tab.press_in(lowering_box, "escape")
  tab.click("Keep editing")
  expect tab.value("Report") == uk_report(1300, 300)
}

test "the keyboard starts in the report, and can leave it without losing the form" {
  tab = open_promised_month()
  tab.click("Traffic")
  tab.click("Load a report")
  expect tab.is_focused("Report")
  tab.press("escape")
  tab.press("tab")
  expect tab.is_focused("Choose a CSV file")
}

test "on a phone, the help text has the form's whole width" {
  tab = open_promised_month()
  tab.resize(390, 800)
  paste_report(tab, uk_report(1300, 300))
  help = tab.bounding_box(css(".sheet-help small"))
  expect help.width == tab.bounding_box(css("dialog form")).width
  expect tab.bounding_box(css(".sheet-help button")).y >= help.y + help.height
}

// Loading a month's first report with the box for longer prefixes on.
import test_tabs { BrowserTab, css }
import ../helpers { choose_file, open_month, save_rates, saved_month, total }
import ../rules/batches { Part }
import ../rules/fixtures { promised_month }
import ../rules/month { Destination, Traffic }
import ../rules/tally { Tally }
import ./report_helpers {
  follow_pace, headings, longer_box, longer_lines, lowering_box, open_promised_month, paste_report,
  paste_with_longer, standing,
}

with test_tabs

fn preview(tab: BrowserTab) -> List<Text> { tab.texts(css(".preview :is(p, h3, li)")) }

const longer_preview: List<Text> = [
  "The month's total is $250.00, and would be $250.00.",
  "The minutes still to come are 1,000, and would be 600.",
  "New minutes",
  "Alpha: 300 min",
  "Beta: 100 min",
  "Counted under a destination",
  "UK mobile (+447): 2 longer prefixes",
]

// The same destination, once a report has said that these suppliers' minutes all went to 4471.
fn with_4471(take destination: Destination, suppliers: [Size]) -> Destination {
  for at in suppliers {
    edit batch = destination.kept[at][0]
    batch.parts = [Part { dial_code: "4471", minutes: Tally(batch.minutes) }]
  }

  destination
}

test "longer prefixes are counted under their destination, as one change" {
  tab = open_promised_month()
  paste_with_longer(tab, longer_lines)
  expect preview(tab) == longer_preview
  tab.click("Load")
  expect saved_month(tab).destinations.map(it => it.traffic)
    == [Traffic { name: "UK mobile", code: "447", sent: [1300, 300], forecast: 600 }]
  expect standing(tab) == (600, [300, 300], "$250.00")
  tab.click("Undo")
  expect saved_month(tab) == promised_month() and tab.is_disabled("Undo")
  tab.click("Load a report")
  expect not tab.is_checked(longer_box)
}

test "turning the box for longer prefixes on or off turns off the box for lowering" {
  tab = open_promised_month()
  paste_report(tab, headings + longer_lines)
  expect tab.texts(css(".added li"))
    == ["London mobile (+4471): 1,000 min sent, 0 to come", "+4472: 600 min sent, 0 to come"]
  expect tab.texts(css(".lowered li"))
    == ["Alpha to UK mobile (+447): from 1,000 to 0", "Beta to UK mobile (+447): from 200 to 0"]
  expect tab.texts(css(".totals")) == ["The month's total is $250.00, and would be $415.00."]
  expect tab.count(css(".longer")) == 0
  tab.click(lowering_box)
  tab.click(longer_box)
  expect not tab.is_checked(lowering_box) and preview(tab) == longer_preview
  tab.click(lowering_box)
  expect tab.is_checked(lowering_box) and tab.is_checked(longer_box)
  tab.click(longer_box)
  expect not tab.is_checked(lowering_box) and tab.is_disabled("Load")
}

test "new text leaves the box for longer prefixes on" {
  tab = open_promised_month()
  paste_with_longer(tab, "Alpha,4471,5")
  expect tab.texts(css(".longer li")) == ["UK mobile (+447): 1 longer prefix"]
  if each(false, true) {
    tab.type("Report", headings + longer_lines)
  } else {
    choose_file(tab, "day.csv", (headings + longer_lines).bytes)
  }

  expect tab.is_checked(longer_box) and preview(tab) == longer_preview
}

test "longer prefixes count toward the pace" {
  tab = open_promised_month()
  paste_with_longer(tab, longer_lines)
  follow_pace(tab, "20", "30")
  tab.click("Load")
  expect standing(tab) == (800, [500, 300], "$270.00")
}

test "a supplier's lines under one destination are rounded once" {
  tab = open_promised_month()
  paste_with_longer(
    tab,
    "Alpha,447,1000.4\nAlpha,4471,50.4\nAlpha,44712,49.7\nBeta,4479,200.4\nBeta,4478,0.1",
  )
  expect tab.texts(css(".longer li")) == ["UK mobile (+447): 4 longer prefixes"]
  tab.click("Load")
  expect saved_month(tab).destinations.map(it => it.traffic.sent) == [[1101, 201]]
  expect standing(tab) == (898, [499, 399], "$250.00")
}

test "of two destinations that fit, the longer takes the line" {
  var month = promised_month()
  month.add_destination(Traffic { name: "UK fixed", code: "44", sent: [0, 0], forecast: 500 })
  tab = open_month(month: month)
  expect total(tab) == "$255.00"
  paste_with_longer(tab, "Alpha,4471,1000\nBeta,447,200\nAlpha,4420,100\nAlpha,44,50")
  expect tab.texts(css(".longer li"))
    == ["UK mobile (+447): 1 longer prefix", "UK fixed (+44): 1 longer prefix"]
  tab.click("Load")
  loaded = saved_month(tab).destinations
  expect loaded[0] == with_4471(month.destinations[0], [0]) and total(tab) == "$255.00"
  expect loaded[1..].map(it => it.traffic)
    == [Traffic { name: "UK fixed", code: "44", sent: [150, 0], forecast: 350 }]
}

test "prefixes that fit no destination are each added, even one inside another" {
  tab = open_promised_month()
  paste_with_longer(tab, "Alpha,4471,1000\nBeta,4471,200\nAlpha,44,100\nBeta,331,40\nBeta,3315,10")
  tab.click("Load")
  loaded = saved_month(tab).destinations
  expect loaded[0] == with_4471(promised_month().destinations[0], [0, 1])
    and total(tab) == "$252.00"
  expect loaded[1..].map(it => (Text(it.traffic.name), it.traffic.sent))
    == [("+44", [100, 0]), ("+331", [0, 40]), ("+3315", [0, 10])]
}

test "a report whose longer prefixes add up to more than the limit is refused" {
  tab = open_promised_month()
  paste_with_longer(tab, "Alpha,4471,60000000\nAlpha,4472,60000000\nBeta,447,200")
  expect tab.is_disabled("Load")
    and tab.texts(css(".reasons li")) == [
      "Line 2: Alpha's minutes to +447 come to more than 100,000,000.",
      "Line 3: Alpha's minutes to +447 come to more than 100,000,000.",
    ]
  expect saved_month(tab) == promised_month()
}

test "a longer prefix that has a price of its own is billed at that price" {
  tab = open_promised_month()
  save_rates(tab, "Alpha", "44, 0.01\n447, 0.10\n4479, 0.30")
  paste_with_longer(tab, "Alpha,4471,1000\nBeta,4471,200\nAlpha,4479,100")
  expect tab.texts(css(".added li")) == ["+4479: 100 min sent, 0 to come"]
  tab.click("Load")
  expect standing(tab) == (1000, [600, 400], "$280.00")
}

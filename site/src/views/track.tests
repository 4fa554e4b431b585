import json
import random
import test_tabs { BrowserTab, css }
import ../helpers { enter, open_month, point_along, style, total, uk_shares }
import ../rules/deal { Deal, Discount, Promise }
import ../rules/fixtures { small_month, supplier }
import ../rules/month { Month, Traffic }
import ../rules/units { FineUsd, Name }

with test_tabs

const birch = "UK mobile via Birch"
const birch_row = `[aria-label="UK mobile"] .share:nth-of-type(2)`

test "the bills follow a slider" {
  tab = open_month()
  tab.type(birch, "599")
  expect (uk_shares(tab), total(tab)) == (["401", "599", "0"], "$490.03")
  tab.type(birch, "600")
  expect (uk_shares(tab), total(tab)) == (["400", "600", "0"], "$460.00")
}

test "every slider marks its cliffs, and they move with the other destinations" {
  tab = open_month()
  expect tab.texts(css(".cliff")) == ["Birch", "Birch", "Cedar"]
  expect style(tab, "{birch_row} .cliff", "--at") == "60%"
  enter(tab, "Minutes for France via Birch", "250")
  expect style(tab, "{birch_row} .cliff", "--at") == "35%"
}

test "a flag says what it's worth, and goes to the good side of its cliff" {
  tab = open_month()
  flag = "UK mobile via Ash: The promise to Birch is kept up to 400 min"
  expect tab.attribute(flag, "data-tip")
    == "The promise to Birch is kept up to 400 min. Going there saves $48.00."
  tab.click(flag)
  expect (uk_shares(tab), total(tab)) == (["400", "600", "0"], "$460.00")
}

test "the graph draws the total at each position" {
  // The totals are $508, $490.03, $460 and $468, on a scale that runs down from $508 to $460.
  tab = open_month()
  expect tab.attribute(css("{birch_row} polyline"), "points") == "0,0 59.9,37.44 60,100 100,83.33"
  tab.type(birch, "1000")
  expect style(tab, "{birch_row} .track", "--filled") == "100%"
  expect style(tab, "{birch_row} .here", "top") == "83.33%"
  expect style(tab, "{birch_row} .lower", "--level") == "83.33%"
}

test "the graph keeps its shape on a month of $3 million" {
  var month = small_month()
  month.add_destination(Traffic {
    name: "Rest",
    code: "4479",
    sent: [30_000_000, 0, 0],
    forecast: 0,
  })

  tab = open_month(month: month)
  expect total(tab) == "$3,000,508.00"
  expect tab.attribute(css("{birch_row} polyline"), "points") == "0,0 59.9,37.44 60,100 100,83.33"
}

test "a green dot marks the lowest total, until the slider is there" {
  tab = open_month()
  expect ["left", "top"].map(side => style(tab, "{birch_row} .best", side)) == ["60%", "100%"]
  tab.type(birch, "600")
  expect tab.count(css("{birch_row} .best")) == 0
}

test "a drag snaps to a cliff, and is saved when it's let go" {
  tab = open_month()
  point_along(tab, birch, 0.0)
  tab.pointer_down()
  point_along(tab, birch, 0.593)
  expect uk_shares(tab) == ["400", "600", "0"]
  tab.pointer_up()
  tab.reload()
  expect uk_shares(tab) == ["400", "600", "0"]
}

test "a drag that empties the others gives their minutes back when it returns" {
  tab = open_month()
  enter(tab, "Minutes for UK mobile via Cedar", "100")
  point_along(tab, birch, 0.0)
  tab.pointer_down()
  point_along(tab, birch, 1.0)
  expect uk_shares(tab) == ["0", "1,000", "0"]
  point_along(tab, birch, 0.0)
  tab.pointer_up()
  expect uk_shares(tab) == ["900", "0", "100"]
}

test "the keys move by a hundredth, by a minute, or to the next cliff" {
  tab = open_month()
  tab.press_in(birch, "right")
  tab.press_in(birch, "shift+right")
  expect uk_shares(tab) == ["989", "11", "0"]
  tab.press_in(birch, "PageUp")
  expect uk_shares(tab) == ["400", "600", "0"]
  tab.press_in(birch, "PageUp")
  tab.press_in(birch, "left")
  expect uk_shares(tab) == ["10", "990", "0"]
}

test "another tab's change takes a slider out of the hand" {
  tab = open_month()
  point_along(tab, birch, 0.5)
  tab.pointer_down()
  tab.store(:local, "month", json.encode(Month()))
  tab.pointer_up()
  expect total(tab) == "$0.00"
}

test "another tab's new forecast redraws a slider that's in hand" {
  tab = open_month()
  point_along(tab, birch, 0.9)
  tab.pointer_down()
  var month = small_month()
  month.update_destination(0, Traffic { ..month.destinations[0].traffic, forecast: 700 })
  tab.store(:local, "month", json.encode(month))
  expect (uk_shares(tab), total(tab)) == (["700", "0", "0"], "$478.00")
  expect tab.texts(css(".cliff")) == ["Birch", "Birch", "Cedar"]
}

test "a touch that's canceled leaves the plan as it was" {
  tab = open_month(has_touch: true)
  box = tab.bounding_box(birch)
  tab.finger_down(birch, 8.0, box.height - 8.0)
  for x in [40.0, 120.0, 240.0] { tab.finger_move(birch, x, box.height - 8.0) }

  expect uk_shares(tab) != ["1,000", "0", "0"]
  tab.cancel_touch()
  expect uk_shares(tab) == ["1,000", "0", "0"] and tab.is_disabled("Undo")
}

test "flags that would overlap hang at different levels, and then share the last" {
  places: List<Minutes> = [0, 20, 40, 41, 42, 100]
  cliffs = places.map(at => Cliff { supplier: 0, goal: :promise, minutes: at, missed_at: at + 1 })
  expect marks_of(cliffs, 100).map(it => (it.level, it.cliffs.size))
    == [(0, 1), (1, 1), (0, 1), (2, 2), (0, 1)]
}

test "the shading lies between the curve and the present total" {
  tab = open_month()
  tab.type(birch, "1000")
  side = each("lower", "higher")
  expect tab.attribute(css("{birch_row} .{side} polygon"), "points")
    == "0,83.33 0,0 59.9,37.44 60,100 100,83.33 100,83.33"
  expect style(tab, "{birch_row} .{side}", "--level") == "83.33%"
}

test "a flag has the icon that the legend gives for its kind of cliff" {
  tab = open_month()
  (flag, place) =
    each(("UK mobile via Birch: The promise", 4), ("UK mobile via Cedar: The discount", 5))
  drawn = tab.attribute(css("[aria-label^=\"{flag}\"] path"), "d")
  expect drawn is not none
  expect drawn == tab.attribute(css(".legend > span:nth-child({place}) path"), "d")
}

// Each supplier has a promise and a discount at these minutes, and UK has 1,000,000 to come.
fn month_with_deals(deals: [(Name, Minutes, Minutes)]) -> Month {
  var month = Month()
  for at, (name, promised, discount_at) in deals {
    month.add_supplier(supplier(name, 80, [("44", FineUsd.units(10_000 + at * 1000))], deal: Deal {
      promise: Promise { minutes: promised, fee: 500, per_minute: 0 },
      discount: Discount { minutes: discount_at, percent: 5 },
    }))
  }

  month.add_destination(Traffic {
    name: "UK",
    code: "44",
    sent: List.filled(deals.size, 0),
    forecast: 1_000_000,
  })

  month
}

// Nothing on the page's sliders lies over the middle of a flag.
fn shows_every_flag(tab: BrowserTab) -> Bool {
  boxes = tab.bounding_boxes(css(".cliff > button"))
  boxes.all(it => {
    (x, y) = (it.x + it.width / 2.0, it.y + it.height / 2.0)
    boxes.count(
      other => other.x <= x <= other.x + other.width and other.y <= y <= other.y + other.height
    ) == 1
  })
}

test "each of four cliffs that are close together can be seen and pressed" {
  set_time_limit(120s)
  tab = open_month(month: month_with_deals([
    ("Alpha", 480_000, 490_000), ("Northlight", 500_000, 510_000),
  ]))
  tab.resize(each(1400, 390), 900)
  expect shows_every_flag(tab)
  for (name, meaning, position) in [
    ("Alpha", "The promise to Alpha is kept from", "480,000"),
    ("Alpha", "The discount from Alpha is earned from", "490,000"),
    ("Alpha", "The promise to Northlight is kept up to", "500,000"),
    ("Alpha", "The discount from Northlight is earned up to", "490,000"),
    ("Northlight", "The promise to Alpha is kept up to", "520,000"),
    ("Northlight", "The discount from Northlight is earned from", "510,000"),
    ("Northlight", "The promise to Northlight is kept from", "500,000"),
    ("Northlight", "The discount from Alpha is earned up to", "510,000"),
  ] {
    flag = "UK via {name}: {meaning} {position} min"
    if not tab.is_visible(flag) { tab.click(css("[aria-label^=\"UK via {name}: 2 cliffs\"]")) }
    tab.click(flag)
    expect tab.value("Minutes for UK via {name}") == position
  }
}

test "however many cliffs crowd a slider, each has a flag in view or is counted in one" {
  set_time_limit(180s)
  var dice = random.new(each(1, 2, 3))
  places: List<Minutes> = [1, 200_000, 480_000, 480_001, 500_000, 700_000, 1_000_000]
  month = month_with_deals(
    List.filled_by(
      4 + dice.below(3),
      at => (
        Name("Worldwide Carrier {at}"),
        places[dice.below(places.size)],
        places[dice.below(places.size)],
      ),
    )
  )
  outlook = Outlook.of(month)
  cliffs = List.filled_by(
    month.suppliers.size,
    at => Slider.of(outlook, 0, at).map(it => it.cliffs(outlook).size) else 0,
  )
  tab = open_month(month: month)
  for width in [1400, 860, 390] {
    tab.resize(width, 900)
    expect shows_every_flag(tab)
    for at, count in cliffs {
      flags = tab.texts(css(".share:nth-of-type({at + 1}) .cliff > button"))
      expect flags.sum(text => text.cut(' ').0.to_int() else 1) == count
    }
  }
}

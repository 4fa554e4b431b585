import json
import random
import test_tabs { becomes_true, css, open_tab, wait }
import ./helpers { correction_box, enter, open_month, saved_month, start_next_month, total }
import ./rules/deal { Deal, Discount, Promise }
import ./rules/rates { Rate, RateList }
import ./rules/split { Split }
import ./rules/supplier { Supplier }
import ./rules/units { FineUsd }
import ./rules/month { Month, Traffic }
import ./views/report_helpers { load_report, longer_box, paste_report }

with test_tabs

test "every screen fits a phone, a tablet and a small laptop" {
  set_time_limit(120s)
  tab = open_tab("/")
  wait(1s)
  for width in [360, 880, 1200] {
    tab.resize(width, 800)
    for name in ["Plan", "Traffic", "Suppliers"] {
      tab.click(name)
      expect not tab.overflows_horizontally(css("html"))
    }
  }
}

test "the total stays in view beside the last slider" {
  tab = open_tab("/")
  tab.resize(each(390, 1280), 700)
  tab.focus("Kenya mobile via Aurum")
  expect 0.0 <= tab.bounding_box(css(".grand-total")).y < 200.0
}

test "clicking and typing at random leaves a month that keeps the rules" {
  set_time_limit(120s)
  tab = open_month()
  tab.run_random_steps(150)
  expect json.try_decode<Month>(tab.stored(:local, "month") else "") is not none
}

// Six suppliers with 5,000 rates each, and 150 destinations.
fn large_month() -> Month {
  var dice = random.new(7)
  var month = Month()
  for at in 0..6 {
    var rates = RateList()
    for code in 10_000..15_000 {
      rates["{code}"] = Rate { price: FineUsd.units(2000 + dice.below(900)) }
    }

    promise = Promise { minutes: 1_500_000 + at * 700_000, fee: 3000, per_minute: 0.001 }
    discount = Discount { minutes: 3_000_000 + at * 900_000, percent: 4 }
    deal = Deal { promise, discount }
    month.add_supplier(Supplier {
      name: "Carrier {at}",
      hue: u8(at),
      quality: 60 + at * 7,
      deal,
      rates,
    })
  }

  for code in 10_000..10_150 {
    sent: Split = List.filled(6, 1000)
    month.add_destination(Traffic { name: "Area {code}", code: "{code}", sent, forecast: 100_000 })
  }

  month
}

test "a large month can be searched and steered" {
  set_time_limit(180s)
  tab = open_month(month: large_month())
  expect becomes_true(1s, () => tab.is_visible("Use the cheapest plan"))
  before = total(tab)
  tab.click("Use the cheapest plan")
  expect tab.is_visible("Yours is the cheapest plan.")
  tab.click("Undo")
  expect total(tab) == before
  tab.click("Suppliers")
  tab.type("Price a number", "149991")
  expect tab.count(css("tbody tr")) == 6
}

test "a large month's prices and sent minutes can be corrected, and that can be undone" {
  set_time_limit(180s)

  // Every list has changed four times, and more minutes were entered after each.
  var month = large_month()
  for week in 2..=5 {
    for at, supplier in copy month.suppliers {
      var rates = supplier.rates
      for _, edit rate in rates { rate.price += 0.001 }

      month.update_supplier(at, Supplier { ..supplier, rates })
    }

    for at, it in copy month.destinations {
      sent: Split = List.filled(6, week * 1000)
      month.update_destination(at, Traffic { ..it.traffic, sent })
    }
  }

  tab = open_month(month: month)
  before = total(tab)
  tab.click("Suppliers")
  tab.click("Edit Carrier 5")
  tab.click(correction_box)
  tab.click("Save")
  corrected = total(tab)
  tab.click("Traffic")
  tab.click("Edit Area 10000")

  // The corrected supplier has one price, and the others still have five each.
  expect corrected != before and tab.count(css(".kept")) == 26
  enter(tab, "Sent with Carrier 0", "1")
  tab.click("Save the change")
  expect total(tab) != corrected
  for earlier in [corrected, before] {
    tab.click("Undo")
    expect total(tab) == earlier
  }
}

test "a report of 900 figures can be loaded into a large month, and next month started" {
  set_time_limit(180s)
  var text = "Supplier,Prefix,Minutes\n"
  for code in 10_000..10_150 {
    for at in 0..6 { text.add("Carrier {at},{code},{code + at}.5\n") }
  }

  tab = open_month(month: large_month())
  before = total(tab)
  load_report(tab, text)
  last = saved_month(tab).destinations[149].traffic
  expect last.sent == [10_150, 10_151, 10_152, 10_153, 10_154, 10_155] and last.forecast == 45_085
  start_next_month(tab)
  expect saved_month(tab).destinations.all(it => it.traffic.forecast == 106_000)
  for _ in 0..2 { tab.click("Undo") }

  expect total(tab) == before
}

test "a report of 2,700 lines can be counted under a large month's destinations" {
  set_time_limit(180s)
  var text = "Supplier,Prefix,Minutes\n"
  for code in 100_000..101_500 {
    if code % 10 >= 3 { continue }
    for at in 0..6 { text.add("Carrier {at},{code},{4000 + at}.5\n") }
  }

  tab = open_month(month: large_month())
  paste_report(tab, text)
  tab.click(longer_box)
  expect tab.texts(css(".longer li")).count(it => it.ends_with(": 3 longer prefixes")) == 150
  tab.click("Load")
  loaded = saved_month(tab).destinations
  expect loaded.size == 150
    and loaded.all(it => it.traffic.sent == [12_002, 12_005, 12_008, 12_011, 12_014, 12_017])
}

// Follows a month through its edits, beside a diary that has the price of every single minute that
// was sent. The diary is written from README.md's rules, and shares no code with the page.
import json
import ./fixtures { supplier }
import ./outlook { Outlook }
import ./rates { Rate, RateList }
import ./units { FineUsd, Usd }

type Either = Int where 0 <= it <= 1
type Few = Int where 0 <= it <= 3
type Several = Int where 0 <= it <= 9

const prefixes: List<Prefix> = ["44", "447", "4479", "33"]

// A list has a price in dollars for each of those prefixes, or 0 where it has no line.
type Step =
  | list(supplier: Either, prices: [Few; 4])
  | count(destination: Either, supplier: Either, minutes: Several)
  | retype(destination: Either, prefix: Few, sent: [Several; 2])
  | correct(supplier: Either)
  | reload

// `sent` has a row for each destination, and a column for each supplier.
data Diary { lists: List<[Few; 4]>, codes: List<Prefix>, sent: List<List<List<Int>>> }

fn Diary.price(self, destination: Int, supplier: Int) -> Int? {
  for at, prefix in reverse prefixes {
    dollars = @lists[supplier][at]
    if dollars > 0 and @codes[destination].starts_with(prefix) { return dollars }
  }

  none
}

fn Diary.counted(take self, destination: Int, supplier: Int, minutes: Int) -> Diary? {
  @sent[destination][supplier].truncate(minutes)
  while @sent[destination][supplier].size < minutes {
    price = try @price(destination, supplier)
    @sent[destination][supplier].push(price)
  }

  self
}

// This is none if the step has to be refused.
fn Diary.after(take self, step: Step) -> Diary? {
  match step {
    :list(supplier, prices) => @lists[supplier] = prices
    :count(destination, supplier, minutes) => return @counted(destination, supplier, minutes)
    :retype(destination, prefix, sent) => {
      if @codes[1 - destination] == prefixes[prefix] { return none }
      if @codes[destination] != prefixes[prefix] { @sent[destination] = [[], []] }
      @codes[destination] = prefixes[prefix]
      for supplier, minutes in sent { self = try @counted(destination, supplier, minutes) }
    }
    :correct(supplier) => for destination in 0..2 {
      minutes = @sent[destination][supplier].size
      @sent[destination][supplier] = []
      self = try @counted(destination, supplier, minutes)
    }
    :reload => {}
  }

  self
}

fn take_step(edit month: Month, step: Step) {
  match step {
    :list(at, prices) => {
      var rates = RateList()
      for line, dollars in prices {
        if dollars > 0 { rates[prefixes[line]] = Rate { price: FineUsd(dollars) } }
      }

      month.update_supplier(at, Supplier { ..month.suppliers[at], rates })
    }
    :count(at, carrier, minutes) => {
      var traffic = month.destinations[at].traffic
      traffic.sent[carrier] = minutes
      month.update_destination(at, traffic)
    }
    :retype(at, prefix, sent) => month.update_destination(at, Traffic {
      ..month.destinations[at].traffic,
      code: prefixes[prefix],
      sent: [sent[0], sent[1], 0],
    })
    :correct(at) => month.correct_prices(at)
    :reload => month = json.try_decode<Month>(json.encode(month)) else panic("it can't be loaded")
  }
}

fn is_accepted(edit month: Month, step: Step) -> Bool {
  take_step(edit month, step) catch _ { return false }
  true
}

test "after any edits, each sent minute is billed as the diary has it" (steps: List<Step>) {
  // The last supplier has a rate for everything, so that no forecast is refused.
  var month = Month([
    supplier("Ash", 50, [("44", 1), ("447", 2), ("33", 3)]),
    supplier("Birch", 50, [("44", 3), ("33", 1)]),
    supplier("Cedar", 50, [("4", 9), ("3", 9)]),
  ])
  var diary = Diary {
    lists: [[1, 2, 0, 3], [3, 0, 0, 1]],
    codes: ["447", "33"],
    sent: [[[2, 2], [3]], [[3, 3], [1]]],
  }

  for code in diary.codes {
    month.add_destination(Traffic { name: "Land", code, sent: [2, 1, 0], forecast: 5 })
  }

  for step in steps {
    next = diary.after(step)
    expect is_accepted(edit month, step) == (next is not none)
    diary = next else diary
    for carrier in 0..2 {
      var dollars = 0, minutes = 0
      for at, row in diary.sent {
        planned = month.destinations[at].planned[carrier]
        minutes += row[carrier].size + planned
        dollars += row[carrier].sum()
        if planned > 0 {
          dollars += planned * (diary.price(at, carrier) else panic("no rate"))
        }
      }

      outlook = Outlook.of(month)
      expect (outlook.bill(carrier).calls, outlook.loads[carrier].minutes)
        == (Usd(dollars), minutes)
    }
  }
}

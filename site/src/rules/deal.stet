// What was agreed with a supplier about volume, and the bill that follows from it.
import json { Json }
import ./units { FineUsd, Minutes, Price, Usd, to_cents }

pub type Fee = Usd where 0 <= it <= 100_000_000, "must be from 0 to 100,000,000"
pub type Tenths = Decimal(1)
pub type Percent = Tenths where 0 <= it <= 100, "must be from 0 to 100"

// A month that ends below `minutes` costs the fee, and `per_minute` for each minute that's missing.
pub data Promise { minutes: Minutes, fee: Fee, per_minute: Price }

// A month that reaches `minutes` has `percent` taken off all of its calls.
pub data Discount { minutes: Minutes, percent: Percent }

pub data Deal { promise: Promise? = none, discount: Discount? = none }

pub Promise is Json
pub Discount is Json
pub Deal is Json

// A month's traffic with one supplier, and what it costs at the listed rates.
pub data Load { minutes: Int = 0, cost: FineUsd = 0 } where minutes >= 0 and cost >= 0

pub data Bill { calls: Usd, discount: Usd, penalty: Usd }

pub fn Bill.total(self) -> Usd {
  claim result.units + @discount.units == @calls.units + @penalty.units

  @calls - @discount + @penalty
}

pub fn Deal.bill(self, load: Load) -> Bill {
  // The calls cost what they're listed at, to the nearest cent.
  claim load.cost.units - 500 < result.calls.units * 1000 <= load.cost.units + 500

  // The discount is its share of the calls, to the nearest cent, and only once it has been earned.
  claim if @discount is some(discount) and load.minutes >= discount.minutes {
    (result.discount.units * 1000 - result.calls.units * discount.percent.units).abs() <= 500
  } else {
    result.discount == 0
  }

  // The penalty is as agreed, to the nearest cent, and only for a promise that's broken.
  claim if @promise is some(promise) and load.minutes < promise.minutes {
    owed = promise.fee.units * 1000 + promise.per_minute.units * (promise.minutes - load.minutes)
    (result.penalty.units * 1000 - owed).abs() <= 500
  } else {
    result.penalty == 0
  }

  // No deal makes a supplier pay us, and no discount eats into a penalty.
  claim result.total() >= result.penalty >= 0

  calls = to_cents(load.cost)
  Bill { calls, discount: @discount_on(calls, load.minutes), penalty: @penalty_at(load.minutes) }
}

fn Deal.discount_on(self, calls: Usd, minutes: Int) -> Usd {
  discount = @discount else return 0
  if minutes < discount.minutes { return 0 }
  Usd.units((calls.units * discount.percent.units + 500) / 1000)
}

fn Deal.penalty_at(self, minutes: Int) -> Usd {
  promise = @promise else return 0
  if minutes >= promise.minutes { return 0 }
  promise.fee + to_cents(promise.per_minute * (promise.minutes - minutes))
}

pub type Goal = promise | discount

// A volume at which the bill changes its rule. It's reached at exactly `minutes`.
pub data Threshold { goal: Goal, minutes: Minutes }

pub spec fn Deal.target(self, goal: Goal) -> Minutes? {
  match goal {
    :promise => @promise?.minutes
    :discount => @discount?.minutes
  }
}

pub fn Deal.thresholds(self) -> List<Threshold> {
  claim result.size <= 2
  claim every it in result { @target(it.goal) == it.minutes }
  claim every goal: Goal {
    if @target(goal) is some(minutes) { result.has(Threshold { goal, minutes }) }
  }

  var found = List<Threshold>()
  if @promise is some(promise) {
    found.push(Threshold { goal: :promise, minutes: promise.minutes })
  }

  if @discount is some(discount) {
    found.push(Threshold { goal: :discount, minutes: discount.minutes })
  }

  found
}

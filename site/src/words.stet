// How figures and refusals are written on the page.
import ./rules/month { Refusal }
import ./rules/units { FineUsd, Usd }

pub fn money(amount: Usd) -> Text {
  cents = amount.units.abs()
  sign = if amount < 0 { "−" } else { "" }
  "{sign}${(cents / 100).with_commas()}.{(cents % 100).zero_pad(2)}"
}

// Whole dollars, for the axis of a chart.
pub fn rough_money(dollars: F64) -> Text {
  "${dollars.round().to_int_clamped(0, Int.max_value()).with_commas()}"
}

// Finishes a sentence about what a move does to the total.
pub fn change(difference: Usd) -> Text {
  if difference < 0 { return "saves {money(-difference)}" }
  if difference > 0 { "costs {money(difference)} more" } else { "costs the same" }
}

// A price has four decimal places, unless it needs the fifth.
pub fn price_digits(amount: FineUsd) -> Text {
  digits = "{amount}"
  digits.strip_suffix("0") else digits
}

pub fn price(amount: FineUsd) -> Text { "${price_digits(amount)}" }

pub fn minutes(count: Int) -> Text { "{count.with_commas()} min" }

pub fn explain(refusal: Refusal) -> Text {
  match refusal {
    :code_taken(by) => "{by} already has that prefix."
    :name_taken(name) => "There's already a supplier called {name}."
    :no_route(destination) =>
      "No supplier would have a rate for {destination}, which has minutes still to come."
    :sent_without_rate(supplier, destination) =>
      "{supplier} needs a rate for {destination}, to price the minutes already sent."
    :already_sent(supplier, destination) =>
      "{supplier} has already carried minutes to {destination}, and those stay on its bill."
    :too_many_to_come(destination) =>
      "{destination} would have more than 100,000,000 minutes still to come."
  }
}

expect money(1234.5) == "$1,234.50"
expect money(-0.07) == "−$0.07"
expect price(0.012) == "$0.0120"
expect price(0.00125) == "$0.00125"

// Reads figures as people type them. Anything that could mean two things is refused.
import unicode
import ../rules/deal { Fee, Percent, Tenths }
import ../rules/tally { Tally }
import ../rules/units { FineUsd, Minutes, Name, Prefix, Price, Quality, Usd }

// What's wrong with an entry, as a sentence for the person who made it.
pub data Problem { message: Text }

// Takes the commas out of "1,200,000". A comma anywhere else may be a decimal mark, so it's
// refused.
fn without_grouping(text: Str) -> Text? {
  groups = text.split(',').list()
  if groups.size == 1 { return text }
  is_grouped = 1 <= groups[0].size <= 3
    and groups[0][0] is '1'..='9'
    and groups[1..].all(group => group.size == 3)
  if is_grouped { groups.join("") } else { none }
}

pub fn read_minutes(text: Str) -> Minutes? {
  digits = try without_grouping(text.trim())
  Minutes.of(try digits.to_int())
}

// Minutes with decimals. A sign, an exponent or a decimal comma is refused.
pub fn read_tally(text: Str) -> Tally? {
  (whole, fraction) = text.trim().cut('.')
  Tally.read("{try without_grouping(whole)}.{fraction else ""}")
}

// A prefix may be written as "+44 7" or "0044-7". No country's code begins with 0.
pub fn read_prefix(text: Str) -> Prefix? {
  compact = text.trim().replace(" ", "").replace("-", "")
  digits = compact.strip_prefix("+") else compact.strip_prefix("00") else compact
  if digits.starts_with("0") { none } else { Prefix.of(digits) }
}

// Tidies a number such as "$1,250.50" to "1250.50".
fn plain_decimal(text: Str) -> Text? {
  trimmed = text.trim()
  (whole, fraction) = (trimmed.strip_prefix("$") else trimmed).cut('.')
  ungrouped = try without_grouping(whole)
  if fraction is some(places) { "{ungrouped}.{places}" } else { ungrouped }
}

pub fn read_price(text: Str) -> Price? { Price.of(try FineUsd.read(try plain_decimal(text))) }

fn read_fee(text: Str) -> Fee? { Fee.of(try Usd.read(try plain_decimal(text))) }

fn read_percent(text: Str) -> Percent? {
  number = text.trim().strip_suffix("%") else text
  Percent.of(try Tenths.read(try plain_decimal(number)))
}

fn read_quality(text: Str) -> Quality? { Quality.of(try text.trim().to_int()) }

pub fn price_in(text: Str, field: Str) -> Price {
  read_price(text) else fail Problem {
    message: "{field} must be from 0 to 100 dollars, with up to five places after a decimal point.",
  }
}

pub fn fee_in(text: Str) -> Fee {
  read_fee(text)
    else fail Problem { message: "The fee must be from 0 to 100,000,000 dollars, in whole cents." }
}

pub fn percent_in(text: Str) -> Percent {
  read_percent(text) else fail Problem {
    message: "The discount must be from 0 to 100%, with at most one decimal place.",
  }
}

pub fn quality_in(text: Str) -> Quality {
  read_quality(text) else fail Problem { message: "Quality must be a whole number from 0 to 100." }
}

pub fn minutes_in(text: Str, field: Str) -> Minutes {
  read_minutes(text)
    else fail Problem { message: "{field} must be a whole number from 0 to 100,000,000." }
}

// Whether the first two parts could each be a prefix of one country, as in "4471-4479".
fn begins_with_two_prefixes(parts: [Str]) -> Bool {
  if parts.size < 2 { return false }
  numbers = parts.map(part => part.bytes.filter(b => b.is_digit())).filter(it => not it.is_empty())
  [first, second, ..] = numbers else return false
  first.size >= 3 and second.size >= 3 and first[0] == second[0]
}

pub fn prefix_in(text: Str) -> Prefix {
  if begins_with_two_prefixes(text.split('-').list())
      or begins_with_two_prefixes(text.words().list()) {
    fail Problem {
      message: "That looks like a range or a list. Enter each prefix by itself, in one piece.",
    }
  }

  read_prefix(text) else fail Problem {
    message: "A prefix must be 1 to 15 digits, starting with the country's code.",
  }
}

pub fn name_in(text: Str) -> Name {
  name = unicode.trim(text)
  if name.is_empty() { fail Problem { message: "Enter a name." } }
  Name.of(name) else fail Problem { message: "That name is too long." }
}

// Reads figures as people type them. Anything that could mean two things is refused.
import unicode
import ../rules/units { Minutes, Name, Prefix }

// What's wrong with an entry, as a sentence for the person who made it.
pub data Problem { message: Text }

// Takes the commas out of "1,200,000". A comma anywhere else may be a decimal mark, so it's
// refused.
fn without_grouping(text: Str) -> Text? {
  groups = text.split(',').list()
  if groups.size == 1 { return text }
  is_grouped =
    1 <= groups[0].size <= 3 and groups[0][0] != '0' and groups[1..].all(group => group.size == 3)
  if is_grouped { groups.join("") } else { none }
}

pub fn read_minutes(text: Str) -> Minutes? {
  digits = try without_grouping(text.trim())
  Minutes.of(try digits.to_int())
}

// A prefix may be written as "+44 7" or "0044-7". No country's code begins with 0.
pub fn read_prefix(text: Str) -> Prefix? {
  compact = text.trim().replace(" ", "").replace("-", "")
  digits = compact.strip_prefix("+") else compact.strip_prefix("00") else compact
  if digits.starts_with("0") { none } else { Prefix.of(digits) }
}

pub fn minutes_in(text: Str, field: Str) -> Minutes {
  read_minutes(text)
    else fail Problem { message: "{field} must be a whole number from 0 to 100,000,000." }
}

pub fn prefix_in(text: Str) -> Prefix {
  read_prefix(text) else fail Problem {
    message: "A prefix must be 1 to 15 digits, starting with the country's code.",
  }
}

pub fn name_in(text: Str) -> Name {
  name = unicode.trim(text)
  if name.is_empty() { fail Problem { message: "Enter a name." } }
  Name.of(name) else fail Problem { message: "That name is too long." }
}

expect read_minutes(" 1,200,000 ") == 1_200_000
expect read_minutes("45000") == 45_000

test "minutes have to be whole, and in range" {
  expect read_minutes(each("", "1.5", "1,5", "0,500", ",500", "-1", "100000001", "many")) is none
}

test "a prefix is read however it's spaced, but only if it's international" {
  expect read_prefix(each("447", "+44 7", " 0044-7 ")) == "447"
  expect read_prefix(each("", "+", "07700", "44x", "1234567890123456")) is none
}

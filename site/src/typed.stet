// Reads figures as people type them. Anything that could mean two things is refused.
import ./rules/units { Minutes }

// Takes the commas out of "1,200,000". A comma anywhere else may be a decimal mark, so it's
// refused.
fn without_grouping(text: Str) -> Text? {
  groups = text.split(',').list()
  if groups.size == 1 { return text }
  is_grouped =
    1 <= groups[0].size <= 3 and groups[0][0] != '0' and groups[1..].all(group => group.size == 3)
  if is_grouped { groups.join("") } else { none }
}

pub fn read_minutes(text: Str) -> Minutes? {
  digits = try without_grouping(text.trim())
  Minutes.of(try digits.to_int())
}

expect read_minutes(" 1,200,000 ") == 1_200_000
expect read_minutes("45000") == 45_000

test "minutes have to be whole, and in range" {
  for text in ["", "1.5", "1,5", "0,500", ",500", "-1", "100000001", "many"] {
    expect read_minutes(text) is none
  }
}

// Minutes with decimals. A switch may write any number of places, and all of them are kept, so that
// a sum is rounded only once.
import ./typed { read_minutes }

// `places` has the digits after the point.
pub type Tally { whole: Int = 0, places: List<Int> = [] }

pub fn Tally.new() -> Tally { Tally {} }

// A sign, an exponent or a decimal comma is refused.
pub fn Tally.read(text: Str) -> Tally? {
  (whole, after_point) = text.trim().cut('.')
  fraction = after_point else ""
  is_plain =
    whole.bytes.all(b => b.is_digit() or b == ',') and fraction.bytes.all(b => b.is_digit())
  if not is_plain or whole.size + fraction.size == 0 { return none }
  Tally {
    whole: if whole.is_empty() { 0 } else { try read_minutes(whole) },
    places: fraction.bytes.map(b => Int(b - '0')),
  }
}

pub fn Tally.add(edit self, other: Tally) {
  while @places.size < other.places.size { @places.push(0) }

  var carry = 0
  for at, digit in reverse other.places {
    sum = @places[at] + digit + carry
    (@places[at], carry) = (sum % 10, sum / 10)
  }

  @whole += other.whole + carry
}

// This is for claims, which can't edit a value.
pub fn Tally.plus(self, other: Tally) -> Tally {
  var sum = self
  sum.add(other)
  sum
}

pub fn Tally.is_zero(self) -> Bool { @whole == 0 and @places.all(digit => digit == 0) }

// Half a minute goes up.
pub fn Tally.rounded(self) -> Int {
  if @places.first() is some(tenths) and tenths >= 5 { @whole + 1 } else { @whole }
}

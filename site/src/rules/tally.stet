// Minutes with decimals. A switch may write any number of places, and all of them are kept, so that
// a sum is rounded only once.
import ./units { Minutes }

// `places` has the digits after the point, with no zeros at the end, so that tallies compare as
// their values do.
pub type Tally { whole: Int = 0, places: List<Int> = [] }

pub Tally is Ordered

pub fn Tally.new(whole: Minutes = 0) -> Tally { Tally { whole } }

// Reads digits, with a point before any decimals.
pub fn Tally.read(text: Str) -> Tally? {
  (whole, after_point) = text.cut('.')
  fraction = after_point else ""
  is_plain = whole.bytes.all(b => b.is_digit()) and fraction.bytes.all(b => b.is_digit())
  if not is_plain or whole.size + fraction.size == 0 { return none }
  var tally = Tally {
    whole: if whole.is_empty() { 0 } else { try Minutes.of(try whole.to_int()) },
    places: fraction.bytes.map(b => Int(b - '0')),
  }

  tally.trim()
  tally
}

// It's saved as text, since a number in JSON might not keep every place.
pub Tally is StandIn {
  fn stand_in(self) -> Text {
    if @places.is_empty() { "{@whole}" } else { "{@whole}.{@places.map(it => "{it}").join("")}" }
  }

  fn from_stand_in(take text: Text) -> Tally? { Tally.read(text) }
}

fn Tally.trim(edit self) {
  while @places.last() == 0 { _ = @places.pop() }
}

pub fn Tally.add(edit self, other: Tally) { @add_times(other, 1) }

fn Tally.add_times(edit self, other: Tally, sign: Int) {
  while @places.size < other.places.size { @places.push(0) }

  var carry = 0
  for at, digit in reverse other.places {
    sum = @places[at] + digit * sign + carry
    (@places[at], carry) = (sum.floor_mod(10), sum.floor_div(10))
  }

  @whole += other.whole * sign + carry
  @trim()
}

// Takes as much as they both have off each of them, and returns how much that is.
pub fn take_common(edit a: Tally, edit b: Tally) -> Tally {
  common = if a < b { copy a } else { copy b }
  a.add_times(common, -1)
  b.add_times(common, -1)
  common
}

// This is for claims, which can't edit a value.
pub fn Tally.plus(self, other: Tally) -> Tally {
  var sum = self
  sum.add(other)
  sum
}

pub fn Tally.is_zero(self) -> Bool { @whole == 0 and @places.is_empty() }

pub fn Tally.rounded_down(self) -> Int { @whole }

// Half a minute goes up.
pub fn Tally.rounded(self) -> Int {
  if @places.first() is some(tenths) and tenths >= 5 { @whole + 1 } else { @whole }
}

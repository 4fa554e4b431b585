expect read_minutes(" 1,200,000 ") == 1_200_000
expect read_minutes("45000") == 45_000

test "minutes have to be whole, and in range" {
  expect read_minutes(each("", "1.5", "1,5", "0,500", ",500", "-1", "100000001", "many")) is none
}

test "a prefix is read however it's spaced, but only if it's international" {
  expect read_prefix(each("447", "+44 7", " 0044-7 ")) == "447"
  expect read_prefix(each("", "+", "07700", "44x", "1234567890123456")) is none
}

test "a price is read exactly, or not at all" {
  expect read_price(each("0.0125", ".0125", " $0.012500 ")) == 0.0125
  expect read_price(each("", ".", "0,012", "0.000001", "-0.01", "100.1", "1.2.3")) is none
}

expect read_fee("$2,500.50") == 2500.50
expect read_percent("4.5 %") == 4.5
expect read_percent("4.25") is none

test "a zero at the end of a spreadsheet's exponent counts" {
  expect read_price(each("1.5E-10", "1.5E+10")) is none
  expect read_price(each("2.50E+00", "25.0E-01", "2.5000000000000000000000000")) == 2.5
}

type Area = Int where 0 <= it <= 9999

test "two prefixes of one country are never taken for one" (first: Area, second: Area) {
  country = each("44", "+44", "234", "0044", "120")
  (inside, between) = each(("", "-"), ("", " - "), ("", " "), (" ", "-"), ("-", " "), ("", ", "))
  both = "{country}{inside}{first}{between}{country}{inside}{second}"
  expect prefix_in(both) fails Problem { .. }
}

test "one prefix may still be written in parts" {
  (text, digits) = each(
    ("1-800", "1800"),
    ("91-98", "9198"),
    ("234-803", "234803"),
    ("+1 242 357", "1242357"),
    ("1242-357", "1242357"),
    ("0044-7", "447"),
    ("00234 803", "234803"),
    ("+55 11 9", "55119"),
  )
  expect prefix_in(text) == digits
}

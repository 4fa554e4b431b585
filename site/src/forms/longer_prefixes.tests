import ../rules/fixtures { supplier }

fn counted_as(dial_code: Prefix, destinations: [Prefix], prices: [(Prefix, Price)]) -> Text {
  code_for(dial_code, Map.of(destinations, it => (it, true)), supplier("Alpha", 80, prices))
}

test "a prefix goes under the longest destination that it begins with, in whatever order they are" {
  destinations: List<Prefix> = each(["44", "447", "44712"], ["44712", "447", "44"])
  (dial_code, expected) = each(
    ("4471", "447"),
    ("447", "447"),
    ("447123", "44712"),
    ("4420", "44"),
    ("4", "4"),
    ("3447", "3447"),
  )
  expect counted_as(dial_code, destinations, [("4", 0.10)]) == expected
}

test "a prefix that its supplier prices differently stays by itself" {
  dial_code: Prefix = each("4471", "44712")
  expect counted_as(dial_code, ["447"], [("447", 0.10), ("4471", 0.30)]) == dial_code
  expect counted_as(dial_code, ["447"], [("4471", 0.30)]) == dial_code

  // It doesn't go to a shorter destination that happens to have its price.
  expect counted_as(dial_code, ["44", "447"], [("44", 0.01), ("447", 0.10), ("4471", 0.01)])
    == dial_code
}

test "a prefix that has its destination's price, or like it has none, goes under it" {
  expect counted_as("4471", ["447"], [("447", 0.10), ("4471", 0.10), ("4472", 0.30)]) == "447"
  expect counted_as("4471", ["447"], [("33", 0.02)]) == "447"
}

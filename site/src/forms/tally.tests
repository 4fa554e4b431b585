fn sum_of(figures: [Text]) -> Int? {
  var sum = Tally()
  for figure in figures { sum.add(try Tally.read(figure)) }

  sum.rounded()
}

expect sum_of(["1,000.4", " 100.4 "]) == 1101
expect sum_of([".5"]) == 1
expect sum_of(["0.49999999999999999999999999"]) == 0
expect sum_of(["0.49999999999999999999999999", "0.00000000000000000000000001"]) == 1

test "a figure that's bad or doubtful isn't read" {
  text = each(
    "",
    ".",
    "-5",
    "-0.4",
    "+5",
    "$5",
    "1,5",
    "0,500",
    "1.300,5",
    "1 300",
    "1.2.3",
    "1.2E+05",
    "12:30",
    "100000001",
  )
  expect Tally.read(text) is none
}

test "figures of any lengths add up as their thousandths do" (thousandths: List<u16>) {
  figures = thousandths.map(count => {
    var text = "{count / 1000}.{(count % 1000).zero_pad(3)}"
    while text.ends_with("0") { text.truncate(text.size - 1) }

    text
  })

  expect sum_of(figures) == (thousandths.sum(count => Int(count)) + 500) / 1000
}

import json
import ../forms/typed { read_tally }

fn sum_of(figures: [Text]) -> Int? {
  var sum = Tally()
  for figure in figures { sum.add(try read_tally(figure)) }

  sum.rounded()
}

expect sum_of(["1,000.4", " 100.4 "]) == 1101
expect sum_of([".5"]) == 1
expect sum_of(["0.49999999999999999999999999"]) == 0
expect sum_of(["0.49999999999999999999999999", "0.00000000000000000000000001"]) == 1

test "a figure that's bad or doubtful isn't read" {
  text = each(
    "",
    ".",
    "-5",
    "-0.4",
    "+5",
    "$5",
    "1,5",
    "0,500",
    "1.300,5",
    "1 300",
    "1.2.3",
    "1.2E+05",
    "12:30",
    "100000001",
  )
  expect read_tally(text) is none
}

test "figures of any lengths add up as their thousandths do" (thousandths: List<u16>) {
  figures = thousandths.map(count => {
    var text = "{count / 1000}.{(count % 1000).zero_pad(3)}"
    while text.ends_with("0") { text.truncate(text.size - 1) }

    text
  })

  expect sum_of(figures) == (thousandths.sum(count => Int(count)) + 500) / 1000
}

fn tally_of(thousandths: Int) -> Tally {
  Tally.read("{thousandths / 1000}.{(thousandths % 1000).zero_pad(3)}") else panic("it's plain")
}

test "what two figures have in common comes off both, as it does in thousandths" (a: u16, b: u16) {
  (first, second) = (Int(a) * each(1, 100), Int(b) * each(1, 10))
  var left = tally_of(first), right = tally_of(second)
  common = min(first, second)
  expect take_common(edit left, edit right) == tally_of(common)
  expect (left, right) == (tally_of(first - common), tally_of(second - common))
}

test "a tally is saved with every place" {
  saved = each(`"0"`, `"1300"`, `"100000000.4"`, `"0.04999999999999999999999999"`)
  expect json.encode(json.decode<Tally>(saved)) == saved
}

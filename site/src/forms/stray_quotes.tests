import random
import ../rules/fixtures { promised_month }
import ./rate_sheet { read_rates }
import ./report_lines { read_lines }
import ./typed { Problem }

// "|" stands for the separator.
const sound_names: List<Text> = [
  "UK", "", "\"UK\"", "\"UK| fixed\"", "\"UK\nmobile\"", "\"UK|\n3| O2\"", "\"UK\n\"", "\"\nUK\"",
  "\"UK|\"", "\"5\"\" UK\"",
]

const stray_names: List<Text> = ["\"", "\"", "\"", "\" ", "\"\"\"", "\"UK", "UK\""]

data Sheet { text: Text, is_sound: Bool }

// Four lines, for the prefixes 440 to 443, whose columns are in any order. Two of those hold names.
fn drawn_sheet(seed: u32, headings: [Str], cells: fn(Int) -> List<Text>) -> Sheet {
  var dice = random.new(seed), order = List.filled_by(headings.size + 2, at => at)
  dice.shuffle(edit order)
  var rows: List<List<Text>> = [headings.map(it => Text(it)) + ["Destination", "Note"]]
  var is_sound = true
  for line in 0..4 {
    var row = cells(line)
    for _ in 0..2 {
      is_stray = dice.below(4) == 0
      names = if is_stray { stray_names } else { sound_names[..1 + dice.below(sound_names.size)] }
      row.push(names[dice.below(names.size)])
      is_sound = is_sound and not is_stray
    }

    rows.push(row)
  }

  text = rows.map(row => order.map(at => row[at]).join("|")).join("\n")
  Sheet {
    text: text
      .replace("|", [",", "\t", ";"][dice.below(3)])
      .replace("\n", ["\n", "\r\n", "\r"][dice.below(3)]),
    is_sound,
  }
}

test "whatever quotation marks a list has, it's refused or has every line's rate" (seed: u32) {
  for round in 0..20 {
    sheet = drawn_sheet(seed +% u32(round), ["Prefix", "Price"], line => ["44{line}", "0.1{line}"])
    rates = read_rates(sheet.text) catch _ {
      expect not sheet.is_sound
      continue
    }

    expect rates.map((code, rate) => "{code} {rate.price}")
      == List.filled_by(4, line => "44{line} 0.1{line}000")
  }
}

test "whatever quotation marks a report has, it's refused or has every line's minutes" (seed: u32) {
  for round in 0..20 {
    sheet = drawn_sheet(seed +% u32(round), ["Supplier", "Prefix", "Minutes"], line => [
      "Beta",
      "44{line}",
      "1{line}",
    ])
    lines = read_lines(sheet.text, promised_month().suppliers)
    if lines.bad.is_empty() {
      expect lines.good.map(it => "{it.code} {it.minutes.rounded()}")
        == List.filled_by(4, line => "44{line} 1{line}")
    } else {
      expect not sheet.is_sound
    }
  }
}

test "stray marks can't hide a line that's bad, shift a line's cells, or reach up into the headings" {
  (text, line) = each(
    ("Note,Prefix,Price\n\",447,free\n\",448,0.10", 2),
    ("Country,Note,Prefix,Price,Days\n\",\",447,1,30", 2),
    ("Prefix,Price,\"Note\n44,0.01,UK\"\n447,0.10,UK", 1),
  )
  expect read_rates(text) fails Problem {
    message: "Line {line} of the rates can't be read. Check its quotation marks.",
  }
}

test "in a row of several lines, a list names the line of a bad mark, and a report the row's first" {
  expect read_rates("Name,Prefix,Price\n\"UK\nfixed\"x,44,0.01") fails Problem {
    message: "Line 3 of the rates can't be read. Check its quotation marks.",
  }

  report = "Name,Supplier,Prefix,Minutes\n\"UK\nfixed\"x,Beta,44,1"
  expect read_lines(report, promised_month().suppliers).bad.map(it => it.number) == [2]
}

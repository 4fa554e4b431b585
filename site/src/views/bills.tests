import test_tabs { css, open_tab }
import ../helpers { open_month, total }
import ../rules/fixtures { small_month }
import ../rules/month { Month }

with test_tabs

test "the example is behind on one promise and close to a discount" {
  expect open_tab("/").texts(css(".standing")) == [
    "420,000 min short of the 1,200,000 promised: $3,680.00 penalty",
    "70,000 min short of the discount at 1,500,000",
    "Promise of 300,000 kept, with 40,000 min to spare",
  ]
}

test "the bills show a broken promise and a missed discount" {
  tab = open_month()
  expect total(tab) == "$508.00"
  expect tab.texts(css(".total dd")) == ["$448.00", "$60.00", "$0.00", "70.0"]
  expect tab.texts(css(".bill strong")) == ["$120.00", "$108.00", "$280.00"]
  expect tab.texts(css(".volume"))
    == ["200 sent + 1,000 planned", "400 sent + 0 planned", "900 sent + 500 planned"]
}

test "the bills show thresholds that are reached exactly" {
  var month = small_month()
  month.assign(0, [300, 600, 100])
  tab = open_month(month: month)
  expect total(tab) == "$404.40"
  expect tab.texts(css(".total dd")) == ["$463.00", "$0.00", "−$58.60", "80.0"]
  expect tab.texts(css(".standing"))
    == ["Promise of 1,000 kept, with 0 min to spare", "$58.60 discount earned, with 0 min to spare"]
}

test "a gauge draws the sent and planned minutes against the threshold" {
  tab = open_month()
  widths = ["sent", "planned", "notch"].map(
    part => tab.attribute(css(".bill:last-child .{part}"), "style")
  )
  expect widths == ["width: 48%;", "width: 74.67%;", "left: 80%;"]
}

test "an empty month costs nothing" {
  tab = open_month(month: Month())
  expect tab.texts(css(".total dd")) == ["$0.00", "$0.00", "$0.00", "–"]
}

test "a broken promise is in red, but a discount that's out of reach isn't" {
  expect open_month().texts(css(".standing.bad"))
    == ["600 min short of the 1,000 promised: $60.00 penalty"]
}

test "a gauge's notch has the icon of its own promise or discount" {
  tab = open_month()
  icons = [(2, "promise"), (3, "discount")].map(((place, goal)) => {
    bill = ".bill:nth-child({place})"
    drawn = tab.attribute(css("{bill} .notch.{goal} path"), "d")
    expect drawn is not none and drawn == tab.attribute(css("{bill} .standing path"), "d")
    drawn
  })

  expect icons[0] != icons[1]
}

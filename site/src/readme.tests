// Follows README.md's worked example.
import test_tabs { css, open_tab }
import ./helpers { total }
import ./views/report_helpers { paste_report }

const readme: Str = embed "../../README.md"

// The example's report is README.md's first fenced block.
fn example_report() -> Text { readme.split_text("```\n").list()[1] }

test "the worked example runs as it's shown" with test_tabs {
  tab = open_tab("/")
  expect total(tab) == "$180,171.50"
  expect tab.is_visible("420,000 min short of the 1,200,000 promised: $3,680.00 penalty")
  expect tab.texts(css(".suggestions li:first-child :is(p, button)")) == [
    "Move 420,000 min of UK mobile to Northlight",
    "That's $0.0139 a minute, against $0.0112 with Kestrel. Calls cost $1,134.00 more, but penalties fall by $3,680.00.",
    "Save $2,546.00",
  ]
  tab.click("Save $2,546.00 with Northlight")
  expect total(tab) == "$177,625.50"
  paste_report(tab, example_report())
  expect tab.texts(css(".preview :is(p, li)")) == [
    "The month's total is $177,625.50, and would be $177,679.50.",
    "The minutes still to come are 2,820,000, and would be 2,633,000.",
    "Tidewire: 89,000 min",
    "Northlight: 65,000 min",
    "Kestrel: 21,000 min",
    "Aurum: 12,000 min",
  ]
  tab.click("Load")
  expect total(tab) == "$177,679.50"
  expect tab.is_visible("Promise of 1,200,000 kept, with 20,000 min to spare")
}

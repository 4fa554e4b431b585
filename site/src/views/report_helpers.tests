// What the page tests of reports share.
import test_tabs { BrowserTab }
import ../helpers { open_month, saved_month, total }
import ../rules/fixtures { promised_month }
import ../rules/split { Split }

pub const lowering_box = "Also lower minutes already sent"
pub const longer_box = "Count longer prefixes under my destinations"

pub const headings = "Supplier,Prefix,Minutes,Destination\n"

// These all lie inside UK mobile, and come to 1,300 minutes with Alpha and 300 with Beta.
pub const longer_lines = "Alpha,4471,700,London mobile\nAlpha,4472,600\nBeta,4471,300"

pub fn open_promised_month() -> BrowserTab { open_month(month: promised_month()) }

pub fn paste_report(tab: BrowserTab, text: Str) {
  tab.click("Traffic")
  tab.click("Load a report")
  tab.paste("Report", text)
}

pub fn load_report(tab: BrowserTab, text: Str) {
  paste_report(tab, text)
  tab.click("Load")
}

// Pastes these lines under the headings, and turns on the box for longer prefixes.
pub fn paste_with_longer(tab: BrowserTab, lines: Str) {
  paste_report(tab, headings + lines)
  tab.click(longer_box)
}

pub fn load_with_longer(tab: BrowserTab, lines: Str) {
  paste_with_longer(tab, lines)
  tab.click("Load")
}

pub fn follow_pace(tab: BrowserTab, day: Str, days: Str) {
  tab.click("Follow the pace so far")
  tab.type("Through day", day)
  tab.type("Days in the month", days)
}

// UK mobile's minutes to come, its plan, and the month's total.
pub fn standing(tab: BrowserTab) -> (Int, Split, Text) {
  uk = saved_month(tab).destinations[0]
  (uk.traffic.forecast, uk.planned, total(tab))
}

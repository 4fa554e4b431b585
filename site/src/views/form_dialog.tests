import test_tabs { BrowserTab, css }
import ../helpers { open_month }

with test_tabs

test "one press of Escape doesn't throw away a rate list" {
  tab = open_month()
  tab.click("Suppliers")
  tab.click("Add supplier")
  tab.type("Rates", "44, 0.01\n33, 0.02")
  tab.press_in("Name", "escape")
  expect tab.count(css(".form-dialog")) == 1
}

test "nor does a reload, without a question" {
  tab = open_month()
  tab.click("Suppliers")
  tab.click("Add supplier")
  tab.type("Rates", "44, 0.01\n33, 0.02")
  tab.reload()
  expect tab.browser_messages() == ["Leave site?"]
}

// Each form's screen, the button that opens it, and its fields.
const forms: List<(Text, Text, List<Text>)> = [
  ("Suppliers", "Add supplier", ["Name", "Usual quality, 0 to 100", "Rates"]),
  ("Suppliers", "Edit Birch", ["Minutes promised", "Percent off all calls", "Rates"]),
  ("Traffic", "Add destination", ["Name", "Dialing prefix"]),
  ("Traffic", "Edit France", ["Minutes still to come", "Sent with Cedar"]),
]

fn open_form(screen: Str, button: Str) -> BrowserTab {
  tab = open_month()
  tab.click(screen)
  tab.click(button)
  tab
}

test "whatever is typed in a form stays until it's saved, canceled or given up" {
  set_time_limit(120s)
  (screen, button, fields) = each(forms)
  field = each(fields)
  tab = open_form(screen, button)
  tab.type(field, "12")
  tab.press_in("Name", "escape")
  tab.click("Keep editing")
  expect tab.value(field) == "12"
  tab.reload()
  expect tab.browser_messages() == ["Leave site?"]
}

test "a form with nothing to lose asks nothing" {
  set_time_limit(120s)
  (screen, button, _) = each(forms)
  tab = open_form(screen, button)
  tab.press_in("Name", "escape")
  expect tab.count(css("dialog[open]")) == 0

  tab.click(button)
  tab.type("Name", "Typo")
  tab.press("escape")
  tab.click("Discard")
  expect tab.count(css("dialog[open]")) == 0

  tab.click(button)
  tab.reload()
  expect tab.browser_messages().is_empty()
}

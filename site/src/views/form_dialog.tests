import test_tabs { css }
import ../helpers { open_month }

with test_tabs

test "one press of Escape doesn't throw away a rate list" {
  tab = open_month()
  tab.click("Suppliers")
  tab.click("Add supplier")
  tab.type("Rates", "44, 0.01\n33, 0.02")
  tab.press_in("Name", "escape")
  expect tab.count(css(".form-dialog")) == 1
}

test "nor does a reload, without a question" {
  tab = open_month()
  tab.click("Suppliers")
  tab.click("Add supplier")
  tab.type("Rates", "44, 0.01\n33, 0.02")
  tab.reload()
  expect tab.browser_messages() == ["Leave site?"]
}

import test_tabs { css }
import ../helpers { edit_uk, open_month, saved_month, total }
import ../rules/fixtures { uk_month }
import ../rules/month { Traffic }

with test_tabs

test "a slip of 100 for 1,000 sent minutes isn't saved without a question" {
  tab = open_month(month: uk_month())
  edit_uk(tab, "Sent with Alpha", "100")
  expect total(tab) == "$200.00"
}

test "the form asks just when a sent minute would be taken off, or go to another prefix" {
  set_time_limit(120s)
  (alpha, beta) = each((0, 0), (5, 0), (0, 5), (5, 5))
  (new_alpha, new_beta) = (each(0, 4, 5, 9), each(0, 5, 6))
  (typed_code, code) = each(("+44 7", "447"), ("4479", "4479"))
  var month = uk_month()
  month.update_destination(0, Traffic { ..month.destinations[0].traffic, sent: [alpha, beta] })
  tab = open_month(month: month)
  tab.click("Traffic")
  tab.click("Edit UK mobile")
  tab.type("Name", "Britain")
  tab.type("Dialing prefix", typed_code)
  tab.type("Minutes still to come", "7")
  tab.type("Sent with Alpha", "{new_alpha}")
  tab.type("Sent with Beta", if new_beta == 0 { "" } else { "{new_beta}" })
  tab.click("Save")
  if new_alpha < alpha or new_beta < beta or (code != "447" and alpha + beta > 0) {
    expect saved_month(tab) == month
    tab.click("Save the change")
  }

  expect tab.count(css("dialog[open]")) == 0
  expect saved_month(tab).destinations[0].traffic
    == Traffic { name: "Britain", code, sent: [new_alpha, new_beta], forecast: 7 }
}

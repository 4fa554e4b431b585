import json
import test_tabs { BrowserTab, css }
import ../helpers {
  edit_uk, open_after_two_rises, open_month, save_in_other_tab, saved_month, total,
}
import ../rules/fixtures { uk_month }
import ../rules/month { Traffic }

with test_tabs

// The question's title and its detail.
fn question(tab: BrowserTab) -> List<Text> { tab.texts(css("[role=alertdialog] :is(h2, p)")) }

test "a slip of 100 for 1,000 sent minutes isn't saved without a question" {
  tab = open_month(month: uk_month())
  edit_uk(tab, "Sent with Alpha", "100")
  expect total(tab) == "$200.00"
}

test "the form asks just when a sent minute would be taken off, or go to another prefix" {
  set_time_limit(120s)
  (alpha, beta) = each((0, 0), (5, 0), (0, 5), (5, 5))
  (typed_code, code) = each(("+44 7", "447"), ("4479", "4479"))
  var month = uk_month()
  month.update_destination(0, Traffic { ..month.destinations[0].traffic, sent: [alpha, beta] })
  tab = open_month(month: month)
  tab.click("Traffic")
  for new_alpha in [0, 4, 5, 9] {
    for new_beta in [0, 5, 6] {
      tab.click("Edit UK mobile")
      tab.type("Name", "Britain")
      tab.type("Dialing prefix", typed_code)
      tab.type("Minutes still to come", "7")
      tab.type("Sent with Alpha", "{new_alpha}")
      tab.type("Sent with Beta", if new_beta == 0 { "" } else { "{new_beta}" })
      tab.click("Save")
      if new_alpha < alpha or new_beta < beta or (code != "447" and alpha + beta > 0) {
        expect saved_month(tab) == month
        tab.click("Save the change")
      }

      expect tab.count(css("dialog[open]")) == 0
      expect saved_month(tab).destinations[0].traffic
        == Traffic { name: "Britain", code, sent: [new_alpha, new_beta], forecast: 7 }
      tab.store(:local, "month", json.encode(month))
    }
  }
}

test "the question gives both totals, and declining leaves the form as it was typed" {
  tab = open_after_two_rises()
  edit_uk(tab, "Sent with Alpha", "900")
  expect question(tab) == [
    "Change the minutes already sent to UK mobile?",
    "The minutes sent with Alpha would go from 1,400 to 900. The month's total is $232.00, and would be $174.00.",
  ]
  if each(false, true) { tab.press("escape") } else { tab.click("Keep editing") }
  expect question(tab).is_empty()
  expect total(tab) == "$232.00" and tab.value("Sent with Alpha") == "900"
  tab.click("Save")
  tab.click("Save the change")
  expect total(tab) == "$174.00"
}

test "a new prefix is asked about, and prices all of the sent minutes afresh" {
  tab = open_month(month: uk_month())
  edit_uk(tab, "Dialing prefix", "44")
  expect question(tab)[1]
    == "The prefix would go from +447 to +44, and all of its sent minutes would be priced afresh. The month's total is $200.00, and would be $20.00."
  tab.click("Save the change")
  expect total(tab) == "$20.00"
}

test "the question also gives the other figures that change the total" {
  tab = open_month(month: uk_month())
  tab.click("Traffic")
  tab.click("Edit UK mobile")
  tab.type("Sent with Alpha", "")
  tab.type("Sent with Beta", "1000")
  tab.type("Minutes still to come", "10")
  tab.click("Save")
  expect question(tab)[1]
    == "The minutes sent with Alpha would go from 1,000 to 0. The minutes sent with Beta would go from 0 to 1,000. The minutes still to come would go from 1,000 to 10. The month's total is $200.00, and would be $151.00."
}

test "a correction that can't be made is refused without a question" {
  tab = open_month(month: uk_month())
  edit_uk(tab, "Dialing prefix", "33")
  expect question(tab).is_empty() and saved_month(tab) == uk_month()
  expect tab.is_visible("Alpha needs a rate for UK mobile, to price the minutes already sent.")
}

test "a yes to totals that another tab has since changed saves nothing" {
  tab = open_month(month: uk_month())
  edit_uk(tab, "Sent with Alpha", "100")
  var newer = uk_month()
  newer.assign(0, [0, 1000])
  save_in_other_tab(tab, newer, each(false, true))
  tab.click("Save the change")
  expect saved_month(tab) == newer
  expect tab.is_visible("Another tab had changed the month, so nothing was saved. Try again.")
  tab.click("Save")
  expect question(tab)[1].ends_with("is $250.00, and would be $160.00.")
}

test "a second Enter doesn't answer the question with a yes" {
  tab = open_month(month: uk_month())
  tab.click("Traffic")
  tab.click("Edit UK mobile")
  tab.type("Sent with Alpha", "100")
  for _ in 0..2 { tab.press("enter") }

  expect saved_month(tab) == uk_month()
}

import test_tabs
import ../helpers { edit_uk, open_month, total }
import ../rules/fixtures { uk_month }

with test_tabs

test "a slip of 100 for 1,000 sent minutes isn't saved without a question" {
  tab = open_month(month: uk_month())
  edit_uk(tab, "Sent with Alpha", "100")
  expect total(tab) == "$200.00"
}

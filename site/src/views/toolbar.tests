import test_tabs { css, open_tab, wait }
import ../helpers {
  correction_box, edit_uk, enter, notices, open_after_two_rises, open_month, point_along,
  saved_month, total, uk_shares,
}
import ../rules/fixtures { uk_month }

with test_tabs

test "changes are undone and redone one at a time" {
  tab = open_month()
  expect tab.is_disabled("Undo") and tab.is_disabled("Redo")
  tab.click("Save $48.00 with Birch")
  tab.click("Save $55.60 with Cedar")
  tab.click("Undo")
  expect total(tab) == "$460.00"
  tab.press("ctrl+z")
  expect total(tab) == "$508.00" and tab.is_disabled("Undo")
  tab.press("ctrl+shift+z")
  tab.reload()
  expect total(tab) == "$460.00"
}

test "a slide is one step, even if it's undone before it's let go" {
  tab = open_month()
  point_along(tab, "UK mobile via Birch", 0.1)
  tab.pointer_down()
  for fraction in [0.3, 0.6] { point_along(tab, "UK mobile via Birch", fraction) }

  expect total(tab) == "$460.00"
  tab.press("ctrl+z")
  expect uk_shares(tab) == ["1,000", "0", "0"] and tab.is_disabled("Undo")
}

test "an entry that changes nothing isn't a step" {
  tab = open_month()
  enter(tab, "Minutes for UK mobile via Ash", "1000")
  expect tab.is_disabled("Undo")
}

test "two tabs share the month, and neither can undo over the other's work" {
  first = open_month()
  second = open_tab("/")
  first.click("Save $48.00 with Birch")
  second.click("Save $55.60 with Cedar")
  expect total(first) == "$404.40" and total(second) == "$404.40"
  expect first.is_disabled("Undo") and second.is_enabled("Undo")
}

test "the page goes on working if the browser can't save, and says so" {
  tab = open_month()
  tab.set_storage_full(true)
  tab.click("Save $48.00 with Birch")
  expect total(tab) == "$460.00"
  expect tab.has_text(css("#notices"), "Your changes couldn't be saved on this device.")
}

test "holding an arrow key across a slider doesn't put an earlier change out of Undo's reach" {
  tab = open_month()
  tab.click("Save $55.60 with Cedar")
  tab.focus("UK mobile via Birch")
  tab.key_down("right")
  for _ in 0..100 { tab.key_repeat("right") }

  tab.key_up("right")
  expect uk_shares(tab) == ["0", "1,000", "0"]
  while tab.is_enabled("Undo") { tab.press("ctrl+z") }

  expect total(tab) == "$508.00"
}

test "a key that's held is one step, which is saved however the hold ends" {
  set_time_limit(120s)
  (key, is_fine) = (each("right", "up", "left", "down", "PageUp", "PageDown"), each(false, true))
  tab = open_month()
  enter(tab, "Minutes for UK mobile via Birch", "700")
  tab.focus("UK mobile via Birch")
  if is_fine { tab.key_down("shift") }
  tab.key_down(key)
  for _ in 0..3 { tab.key_repeat(key) }

  shown = total(tab)
  if each(false, true) { tab.key_up(key) } else { tab.focus("Month") }
  expect saved_month(tab).destinations[0].planned[1] != 700 and total(tab) == shown
  tab.click("Undo")
  expect uk_shares(tab) == ["300", "700", "0"]
}

test "Undo on the Plan screen doesn't take back 500 sent minutes without a word" {
  tab = open_month(month: uk_month())
  edit_uk(tab, "Sent with Alpha", "1,500")
  tab.click("Plan")
  tab.click("Undo")
  expect total(tab) == "$200.00"
  expect tab.is_visible("Undo changed the minutes already sent to UK mobile.")
}

test "Undo brings back the kept prices of minutes that were taken off" {
  tab = open_after_two_rises()
  edit_uk(tab, "Sent with Alpha", "900")
  tab.click("Save the change")
  tab.click("Plan")
  tab.click("Undo")
  expect total(tab) == "$232.00"
  expect tab.is_visible("Undo changed the minutes already sent to UK mobile.")
}

test "Undo brings back the prices that the box corrected" {
  tab = open_after_two_rises()
  tab.click("Edit Alpha")
  tab.click(correction_box)
  tab.click("Save")
  tab.click("Undo")
  expect total(tab) == "$232.00"
  expect tab.is_visible("Undo changed the price of the minutes already sent with Alpha.")
}

test "in a run of steps, the message comes with just the one that changes sent minutes" {
  tab = open_month(month: uk_month())
  enter(tab, "Minutes for UK mobile via Beta", "100")
  edit_uk(tab, "Sent with Alpha", "1,500")
  tab.click("Plan")
  enter(tab, "Minutes for UK mobile via Beta", "200")
  tab.focus("Month")
  for keys in ["ctrl+z", "ctrl+shift+z", "ctrl+z"] {
    for messages in [0, 1, 0] {
      wait(10s)
      tab.press(keys)
      expect notices(tab).size == messages
    }
  }
}

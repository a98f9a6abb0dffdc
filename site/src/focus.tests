// Where the keyboard is when a verdict or the results arrive.
import test_tabs { BrowserTab, css, wait }
import ./playing { open_at, progress, sapling_41 }

with test_tabs

const ridge_count = css("[role=menuitem]", text: "Ridge count")

fn move_to_ridge_count(tab: BrowserTab) {
  tab.press_in("Practice", "enter")
  tab.press("down")
  expect tab.is_focused(ridge_count)
}

test "a verdict leaves the keyboard in the open Practice menu, and otherwise takes it" {
  set_time_limit(120s)
  tab = open_at(sapling_41)
  for button in ["Horn D", "Anticlockwise"] { tab.click(button) }
  move_to_ridge_count(tab)
  wait(8s)
  expect tab.is_visible("Next hole") and tab.is_focused(ridge_count)
  tab.press("enter")
  expect tab.address() == "/?practice=ridges"

  tab.click("Leave practice")
  expect progress(tab) == "Hole 1 of 6 · 1 perfect" and tab.is_focused("Next hole")
  for button in ["Next hole", "Horn C", "Anticlockwise"] { tab.click(button) }
  wait(8s)
  expect tab.is_focused("Next hole")
}

// Where the keyboard is when a verdict or the results arrive.
import test_tabs { BrowserTab, css, wait }
import ./dice { Dice }
import ./helpers/oaks { sapling_41 }
import ./helpers/page { answer, open_at, open_still, progress }
import ./helpers/practices { CountingDice, complete }

with test_tabs, Dice = CountingDice {}

const ridge_count = css("[role=menuitem]", text: "Ridge count")

fn move_to_ridge_count(tab: BrowserTab) {
  tab.press_in("Practice", "enter")
  tab.press("down")
  expect tab.is_focused(ridge_count)
}

test "a verdict leaves the keyboard in the open Practice menu, and otherwise takes it" {
  set_time_limit(120s)
  tab = open_at(sapling_41)
  for button in ["Horn D", "Anticlockwise"] { tab.click(button) }
  move_to_ridge_count(tab)
  wait(8s)
  expect tab.is_visible("Next hole") and tab.is_focused(ridge_count)
  tab.press("enter")
  expect tab.address() == "/?practice=ridges"

  tab.click("Leave practice")
  expect progress(tab) == "Hole 1 of 6 · 1 perfect" and tab.is_focused("Next hole")
  for button in ["Next hole", "Horn C", "Anticlockwise"] { tab.click(button) }
  wait(8s)
  expect tab.is_focused("Next hole")
}

// Everything that comes to the page by itself, some time after the last press there.
type Arrival = verdict | practice_verdict | other_tabs_verdict | results

test "whatever arrives by itself takes the focus just when the menu is closed" {
  set_time_limit(240s)
  (arrival, is_open) = (Arrival.all[each(0..Arrival.all.size)], each(false, true))
  tab = open_at(if arrival == :practice_verdict { "/?practice=twist" } else { sapling_41 })
  match arrival {
    :verdict | :practice_verdict => for button in ["Horn A", "Clockwise"] { tab.click(button) }
    :other_tabs_verdict => {}
    :results => {
      answer(tab, "D↺ C↺ C↺ A↺ D↻ B↻")
      tab.click("Unscrew Humphrey clockwise")
    }
  }

  taker = if arrival == :results { css("h2", showing: "Humphrey is free!") } else { "Next hole" }
  if is_open { move_to_ridge_count(tab) }
  expect tab.count(taker) == 0
  if arrival == :other_tabs_verdict { answer(open_at(sapling_41), "A↻") }
  wait(8s)
  expect tab.is_focused(taker) == not is_open
  if not is_open { return }

  // Nor has it only been waiting for the menu to close.
  expect tab.is_focused(ridge_count)
  tab.press("escape")
  expect tab.is_focused("Practice")
}

test "a summary takes the focus" {
  set_time_limit(120s)
  tab = open_still("/?practice=twist")
  _ = complete(tab, :twist, "+++++++")
  expect tab.is_focused(css("h2"))
}

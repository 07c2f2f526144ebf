// Page tests of how the evening opens and ends.
import test_tabs { BrowserTab, css, wait }
import ./playing { open_later, page_shown, pass, stone, text, write }

with test_tabs

fn end_day(tab: BrowserTab) {
  for button in ["End the day", "Pack up"] { tab.click(button) }
  wait(2s)
}

// Whether it's this day's evening, with no other dialog over it.
fn is_evening(tab: BrowserTab, day_number: Int) -> Bool {
  text(tab, "dialog h2") == "Evening, day {day_number}"
}

test "Escape closes the copybook and leaves the evening, and the keyboard finds the next morning" {
  set_time_limit(120s)
  tab = open_later(2, 20)
  write(tab, :gather, ["D4", "C4"])
  pass(tab, 5s)
  end_day(tab)
  for key in ["b", "escape", "escape", "escape", "escape"] { tab.press(key) }
  expect is_evening(tab, 2)
  tab.click("Open the copybook")
  tab.click("Keep today's arrangement")
  expect page_shown(tab) == "1 Gather D4, 2 Gather C4"
  for key in ["escape", "tab"] { tab.press(key) }
  expect tab.is_focused("Next morning")
  tab.press("enter")
  expect text(tab, "header h2") == "Day 3 Showery"
}

test "Enter on a stone through dusk, and then Space, leave the evening as it is" {
  set_time_limit(120s)
  tab = open_later(2, 0)
  tab.press_in(stone("D4"), "enter")
  pass(tab, 118s)
  expect text(tab, "#time-left") == "0:02"
  for _ in 0..14 {
    tab.press("enter")
    wait(0.5s)
  }

  tab.press("space")
  expect is_evening(tab, 2)
}

// Page tests of how the evening opens and ends.
import random
import test_tabs { BrowserTab, css, wait }
import ./playing { open_later, page_shown, pass, stone, text, write }

with test_tabs

fn end_day(tab: BrowserTab) {
  for button in ["End the day", "Pack up"] { tab.click(button) }
  wait(2s)
}

// Whether it's this day's evening, with no other dialog over it.
fn is_evening(tab: BrowserTab, day_number: Int) -> Bool {
  text(tab, "dialog h2") == "Evening, day {day_number}"
}

test "Escape closes the copybook and leaves the evening, and the keyboard finds the next morning" {
  set_time_limit(120s)
  tab = open_later(2, 20)
  write(tab, :gather, ["D4", "C4"])
  pass(tab, 5s)
  end_day(tab)
  for key in ["b", "escape", "escape", "escape", "escape"] { tab.press(key) }
  expect is_evening(tab, 2)
  tab.click("Open the copybook")
  tab.click("Keep today's arrangement")
  expect page_shown(tab) == "1 Gather D4, 2 Gather C4"
  for key in ["escape", "tab"] { tab.press(key) }
  expect tab.is_focused("Next morning")
  tab.press("enter")
  expect text(tab, "header h2") == "Day 3 Showery"
}

test "Enter on a stone through dusk, and then Space, leave the evening as it is" {
  set_time_limit(120s)
  tab = open_later(2, 0)
  tab.press_in(stone("D4"), "enter")
  pass(tab, 118s)
  expect text(tab, "#time-left") == "0:02"
  for _ in 0..14 {
    tab.press("enter")
    wait(0.5s)
  }

  tab.press("space")
  expect is_evening(tab, 2)
}

// Tab isn't here, since it moves to a button.
const stray_keys = "escape escape enter space b 1 r w c o f p h up left backspace"

test "no run of keys, nor another tab's save, ends the evening, or takes its arrangement" {
  set_time_limit(180s)
  var rng = random.new(each(1..=3))
  tab = open_later(2, 20)
  tab.set_frame_rate(1)
  tab.click(stone("D4"))
  pass(tab, 3s)
  for button in ["End the day", "Pack up"] { tab.click(button) }
  keys = stray_keys.words().list()
  for step in 0..40 {
    tab.press(keys[rng.below(keys.size)])
    if step % 8 == 0 { wait(1s) }
    if step == 20 { playing.store_diary(tab, 5, 400) }
    expect text(tab, "main > header h2") == "Day 2 Sunny"
  }

  tab.press("escape")
  wait(2s)
  for key in ["escape", "escape", "enter", "space"] { tab.press(key) }
  expect is_evening(tab, 2)
  for button in ["Open the copybook", "Keep today's arrangement"] { tab.click(button) }
  expect page_shown(tab) == "1 Gather D4"
}

// Page tests of how the evening opens and ends.
import random
import test_tabs { wait }
import ./playing {
  end_day, is_evening, open_later, pack_up, page_shown, pass, press_keys, save_in_other_tab, stone,
  text, write,
}

with test_tabs

test "Escape closes the copybook and leaves the evening, and the keyboard finds the next morning" {
  tab = open_later(2, 20)
  write(tab, :gather, ["D4", "C4"])
  pass(tab, 5s)
  end_day(tab)
  press_keys(tab, "b escape escape escape escape")
  expect is_evening(tab, 2)
  tab.click("Open the copybook")
  tab.click("Keep today's arrangement")
  expect page_shown(tab) == "1 Gather D4, 2 Gather C4"
  press_keys(tab, "escape tab")
  expect tab.is_focused("Next morning")
  tab.press("enter")
  expect text(tab, "header h2") == "Day 3 Showery"
}

test "Enter on a stone through dusk, and then Space, leave the evening as it is" {
  tab = open_later(2, 0)
  tab.press_in(stone("D4"), "enter")
  pass(tab, 118s)
  expect text(tab, "#time-left") == "0:02"
  for _ in 0..14 {
    tab.press("enter")
    wait(0.5s)
  }

  tab.press("space")
  expect is_evening(tab, 2)
}

// Tab isn't here, since it moves to a button.
const stray_keys = "escape escape enter space b 1 r w c o f p h up left backspace"

test "no run of keys, nor another tab's save, ends the evening, or takes its arrangement" {
  set_time_limit(180s)  // It reads the page after each of 40 keys.
  var rng = random.new(each(1..=3))
  tab = open_later(2, 20)
  tab.set_frame_rate(1)
  tab.click(stone("D4"))
  pass(tab, 3s)
  pack_up(tab)
  keys = stray_keys.words().list()
  for step in 0..40 {
    tab.press(keys[rng.below(keys.size)])
    if step % 8 == 0 { wait(1s) }
    if step == 20 { save_in_other_tab(tab, 5, 400) }
    expect text(tab, "main > header h2") == "Day 2 Sunny"
  }

  tab.press("escape")
  wait(2s)
  press_keys(tab, "escape escape enter space")
  expect is_evening(tab, 2)
  for button in ["Open the copybook", "Keep today's arrangement"] { tab.click(button) }
  expect page_shown(tab) == "1 Gather D4"
}

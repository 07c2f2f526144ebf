// Page tests of how the evening opens and ends.
import random
import test_tabs { BrowserTab, css, wait }
import ./playing {
  end_day, is_evening, is_inside, open_later, open_touch_screen, pack_up, page_shown, pass,
  press_keys, save_in_other_tab, stone, text, window, write,
}
import ./rules/kinds { Kind }
import ./rules/square

with test_tabs

test "Escape closes the copybook and leaves the evening, and the keyboard finds the next morning" {
  set_time_limit(120s)
  tab = open_later(2, 20)
  write(tab, :gather, ["D4", "C4"])
  pass(tab, 5s)
  end_day(tab)
  press_keys(tab, "b escape escape escape escape")
  expect is_evening(tab, 2)
  tab.click("Open the copybook")
  tab.click("Keep today's arrangement")
  expect page_shown(tab) == "1 Gather D4, 2 Gather C4"
  press_keys(tab, "escape tab")
  expect tab.is_focused("Next morning")
  tab.press("enter")
  expect text(tab, "header h2") == "Day 3 Showery"
}

test "Enter on a stone through dusk, and then Space, leave the evening as it is" {
  set_time_limit(120s)
  tab = open_later(2, 0)
  tab.press_in(stone("D4"), "enter")
  pass(tab, 118s)
  expect text(tab, "#time-left") == "0:02"
  for _ in 0..14 {
    tab.press("enter")
    wait(0.5s)
  }

  tab.press("space")
  expect is_evening(tab, 2)
}

// Tab isn't here, since it moves to a button.
const stray_keys = "escape escape enter space b 1 r w c o f p h up left backspace"

test "no run of keys, nor another tab's save, ends the evening, or takes its arrangement" {
  set_time_limit(180s)
  var rng = random.new(each(1..=3))
  tab = open_later(2, 20)
  tab.set_frame_rate(1)
  tab.click(stone("D4"))
  pass(tab, 3s)
  pack_up(tab)
  keys = stray_keys.words().list()
  for step in 0..40 {
    tab.press(keys[rng.below(keys.size)])
    if step % 8 == 0 { wait(1s) }
    if step == 20 { save_in_other_tab(tab, 5, 400) }
    expect text(tab, "main > header h2") == "Day 2 Sunny"
  }

  tab.press("escape")
  wait(2s)
  press_keys(tab, "escape escape enter space")
  expect is_evening(tab, 2)
  for button in ["Open the copybook", "Keep today's arrangement"] { tab.click(button) }
  expect page_shown(tab) == "1 Gather D4"
}

// Whether all of something shows in the evening's dialog, as it's scrolled now.
fn shows(tab: BrowserTab, target: Str, width: Int, height: Int) -> Bool {
  box = tab.bounding_box(target)
  is_inside(box, tab.bounding_box(css("dialog"))) and is_inside(box, window(width, height))
}

fn shows_earnings(tab: BrowserTab, width: Int, height: Int) -> Bool {
  ["dialog h2", "#earned", ".pressed"].all(part => shows(tab, css(part), width, height))
}

fn finish_signs(tab: BrowserTab, kinds: [Kind]) {
  for i, kind in kinds {
    write(tab, kind, [square.name(square.center + i - kinds.size / 2)])
  }

  pass(tab, 20s)
}

test "on a phone the evening opens at its applause and seal, and scrolls to Next morning" {
  set_time_limit(120s)
  (day_number, gathers, kind_count, width, height) =
    each((1, 0, 1, 667, 375), (8, 3000, 7, 360, 640))
  tab = open_touch_screen(day_number, gathers, width, height)
  finish_signs(tab, Kind.all[..kind_count])
  end_day(tab)
  expect is_evening(tab, day_number) and tab.count(css("dialog li")) == kind_count
  expect shows_earnings(tab, width, height)
  tab.scroll_by(css("dialog"), 0.0, 2000.0)
  expect shows(tab, "Next morning", width, height)
  tab.tap("Next morning")
  expect text(tab, "header h2").starts_with("Day {day_number + 1} ")
}

test "in any window the longest evening opens at its top, stays there, and scrolls to its buttons" {
  set_time_limit(180s)
  (width, height) = each((360, 260), (640, 280), (375, 553), (844, 340), (1280, 400))

  // Day 1's evening also points out the copybook.
  tab = open_touch_screen(1, 3000, width, height)
  finish_signs(tab, Kind.all)
  end_day(tab)
  expect shows_earnings(tab, width, height)
  top = tab.bounding_box(css("dialog h2"))
  press_keys(tab, "space enter b escape escape escape")
  wait(1s)
  expect tab.bounding_box(css("dialog h2")) == top

  tab.scroll_by(css("dialog"), 0.0, 2000.0)
  press_keys(tab, "escape escape escape")
  expect ["Open the copybook", "Next morning"].all(button => shows(tab, button, width, height))
}

// Page tests of what lasts: through an evening, a shower, a reload and a hidden tab.
import test_tabs { BrowserTab, css, wait }
import ./playing {
  diary_keys, label, open_later, open_park, open_with, pack_up, pass, stone, text, write,
}

with test_tabs

test "evening adds up the day, and the next morning has only the practice" {
  set_time_limit(120s)  // It paints a whole day.
  tab = open_later(1, 9)
  tab.set_frame_rate(1)
  write(tab, :gather, ["D4"])
  write(tab, :spring, ["D3", "D5"])
  wait(60s)
  earned = text(tab, "#applause")
  expect label(tab, "D2") == "D2: under leaves" and not tab.is_visible("Next morning")
  wait(64s)
  expect text(tab, "#earned") == "{earned} applause"
    and text(tab, "#crowd") == "The crowd reached 3."
  expect text(tab, "dialog li strong") == "Gather +1|Spring +2"
  expect text(tab, "dialog li small") == "438 ml → 434 ml|540 ml → 528 ml"
  expect text(tab, ".stamp") == "Wet Brush" and text(tab, "#forecast") == "Tomorrow: Sunny"
  expect text(tab, "#goal") == "The next seal takes 1,000 applause."
  expect text(tab, "#reach")
    == "You'll have 13 stones, 4 more than today. The next four take 38 more signs."

  tab.click("Next morning")
  expect text(tab, "#applause") == "0" and text(tab, "#water") == "5,000 ml"
  expect label(tab, "D2") == "D2: bare"
  expect text(tab, ".written") == "written 10×|written 2×|written 0×"
}

test "a shower takes the signs and leaves the practice" {
  tab = open_later(3, 0)
  tab.set_frame_rate(1)
  tab.click(stone("D4"))
  wait(30s)
  tab.click(stone("D4"))
  wait(9s)
  expect text(tab, "#onlookers") == "3 onlookers"
  wait(4s)
  expect label(tab, "D4") == "D4: bare" and text(tab, ".written") == "written 2×|written 0×"
  tab.click(stone("D4"))
  wait(9s)
  expect text(tab, "#onlookers") == "3 onlookers × 2"
}

test "a reload keeps each finished sign, and not one that was half written" {
  tab = open_park()
  write(tab, :gather, ["D4", "D3"])
  wait(3s)
  tab.reload()
  expect text(tab, ".written") == "written 1×|written 0×" and label(tab, "D4") == "D4: bare"
}

test "practice reaches the next morning even if the browser can't save it" {
  tab = open_park()
  tab.set_storage_full(true)
  tab.click(stone("D4"))
  wait(1s)

  // The day goes on while its tab is hidden.
  pass(tab, 1h)
  wait(3s)
  tab.click("Next morning")
  expect text(tab, "#sign-gather .written") == "written 1×"
}

test "a day that ends in a hidden tab is saved, though the tab is never shown again" {
  tab = open_park()
  write(tab, :gather, ["D4", "D3", "C3"])
  wait(1s)
  tab.hide()
  wait(1h)
  tab.close()
  later = open_park()
  expect text(later, "#sign-gather .written") == "written 3×"
  expect text(later, "header h2") == "Day 2 Sunny"
}

fn saved_texts(tab: BrowserTab) -> List<Text> {
  diary_keys(tab).filter_map(key => tab.stored(:local, key))
}

test "a hidden tab saves what a watched one does, whenever it's hidden and at any speed" {
  set_time_limit(120s)  // It paints two tabs.
  (delay, button) = (each(0s, 2s), each("Mute", "Hurry", "Pause"))
  (hidden, watched) = (open_park(), open_with([], browser: "other"))
  for tab in [watched, hidden] {
    tab.set_frame_rate(1)
    tab.click(button)
    write(tab, :gather, ["D4", "D3", "C3"])
  }

  wait(delay)
  hidden.hide()

  // The three signs take six seconds of the day.
  wait(if button == "Hurry" { 4s } else { 8s })
  expect saved_texts(hidden) == saved_texts(watched)
  expect saved_texts(hidden).is_empty() == (button == "Pause")
}

test "the diary lists each day, newest first, with the seals that were earned" {
  tab = open_later(2, 0)
  write(tab, :spring, ["D4", "D3"])
  wait(5s)
  pack_up(tab)

  // A move that comes as night falls mustn't save the day again.
  tab.press("w")
  wait(2s)
  expect text(tab, "#crowd") == "The crowd reached 0. Your best day earned 900."
  tab.click("Next morning")
  tab.click("Diary")
  expect text(tab, "tbody :is(th, td)") == "2|Sunny|2|0|1|Mild|5|900"
  expect text(tab, ".stamp:not(.unearned)") == "Wet Brush"
}

test "a new diary says what will go in it" {
  tab = open_park()
  tab.click("Diary")
  expect tab.is_visible("Your first evening will be written here.")
  expect tab.count(css(".unearned")) == 7
}

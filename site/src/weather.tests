// Page tests of the weather's hint.
import test_tabs { BrowserTab, css, wait }
import ./playing { is_on, open_later, open_touch_screen, pass, stone }

with test_tabs

const gale_hint = "Nothing will last without a Hush in its row."

fn shows_hint(tab: BrowserTab, hint: Str) -> Bool {
  popup = css(".floating-panel")
  tab.texts(popup) == [hint] and not tab.overflows_horizontally(popup)
}

// Whether the hint shows on the way back from the square to the top of the page.
fn keyboard_finds(tab: BrowserTab, hint: Str) -> Bool {
  tab.focus(stone("D4"))
  for _ in 0..4 {
    tab.press("shift+tab")
    wait(0.5s)
    if shows_hint(tab, hint) { return true }
  }

  false
}

test "a tap on the weather shows its hint once the day has begun" {
  tab = open_touch_screen(7, 20, 360, 700)
  tab.tap(stone("D4"))
  wait(1s)
  expect not shows_hint(tab, gale_hint)
  tab.tap(css("header h2 small"))
  wait(1s)
  expect shows_hint(tab, gale_hint)
}

test "the keyboard alone shows the weather's hint once the day has begun" {
  tab = open_later(7, 20)
  tab.press_in(stone("D4"), "enter")
  expect not shows_hint(tab, gale_hint)
  expect keyboard_finds(tab, gale_hint)
}

test "the hint opens and closes by a tap or by keys at any time of day, and the game goes on" {
  hint = "Rain will wash the stones, and then a rainbow doubles the applause."

  // These are before the first sign, in the shower and just before dusk.
  time = each(0s, 44s, 126s)
  tab = open_touch_screen(3, 20, 360, 700)
  if time > 0s { tab.tap(stone("D4")) }
  pass(tab, time)
  for is_shown in [true, false] {
    tab.tap(css("header h2 small"))
    wait(0.5s)
    expect shows_hint(tab, hint) == is_shown
  }

  expect keyboard_finds(tab, hint)
  tab.press("enter")
  tab.press("p")
  expect shows_hint(tab, hint) and is_on(tab, "Pause")
  tab.press("escape")
  wait(0.5s)
  expect not shows_hint(tab, hint)
}

test "every tooltip is on a button, where the keyboard can reach it" {
  tab = open_later(7, 300)
  expect tab.count(css("[data-tip]")) > 0
  expect tab.count(css("[data-tip]:not(button)")) == 0
}

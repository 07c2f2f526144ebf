// Page tests of the weather's hint.
import test_tabs { BrowserTab, css, wait }
import ./playing { open_later, stone, store_diary }

with test_tabs

const gale_hint = "Nothing will last without a Hush in its row."

fn open_phone(day_number: Int) -> BrowserTab {
  tab = test_tabs.open_blank_tab()
  tab.add_touch_screen()
  tab.resize(360, 700)
  store_diary(tab, day_number, 20)
  tab.visit("/")
  tab.set_frame_rate(1)
  tab
}

// Whether the hint shows on the way back from the square to the top of the page.
fn keyboard_finds(tab: BrowserTab, hint: Str) -> Bool {
  tab.focus(stone("D4"))
  for _ in 0..4 {
    tab.press("shift+tab")
    if tab.count(css("h2 :focus")) == 1 { tab.press("enter") }
    if tab.is_visible(hint) { return true }
  }

  false
}

test "a tap on the weather shows its hint once the day has begun" {
  tab = open_phone(7)
  tab.tap(stone("D4"))
  wait(1s)
  expect not tab.is_visible(gale_hint)
  tab.tap(css("header h2 small"))
  wait(1s)
  expect tab.is_visible(gale_hint)
}

test "the keyboard alone shows the weather's hint once the day has begun" {
  tab = open_later(7, 20)
  tab.press_in(stone("D4"), "enter")
  expect not tab.is_visible(gale_hint)
  expect keyboard_finds(tab, gale_hint)
}

// Steps that the page tests share.
//
// Stet gives each run of a test 30 seconds, and painting the canvas in Chromium is slow. So a test
// that can take near a third of that sets a longer limit, for slower machines, and says why.
import json
import test_tabs { BrowserTab, css, open_blank_tab, wait }
import ./rules/copybook { Copybook }
import ./rules/diary { Diary, Line }
import ./rules/fixtures { at, book_of, practiced, short_page }
import ./rules/kinds { Kind }

// Opens the page in a browser that has these keys and texts in its storage. `touch_screen` is the
// width and height of a phone.
pub fn open_with(
  stored: [(Str, Text)],
  browser: Str = "tab",
  touch_screen: (Int, Int)? = none,
) -> BrowserTab {
  tab = open_blank_tab(browser: browser)
  if touch_screen is some((width, height)) {
    tab.add_touch_screen()
    tab.resize(width, height)
  }

  for (key, value) in stored { tab.store(:local, key, value) }
  tab.visit("/")

  // Fewer frames make a wait quicker.
  tab.set_frame_rate(if touch_screen is none { 4 } else { 1 })
  tab
}

pub fn open_park() -> BrowserTab { open_with([]) }

// Opens the morning of a later day, for someone who has written Gather this many times.
pub fn open_later(day_number: Int, gathers: Int) -> BrowserTab {
  open_with([(other_visit, part_before(day_number, gathers))])
}

pub fn open_touch_screen(day_number: Int, gathers: Int, width: Int, height: Int) -> BrowserTab {
  open_with([(other_visit, part_before(day_number, gathers))], touch_screen: (width, height))
}

// Opens the page with this text as the part of the save that belongs to no visit.
pub fn open_saved(part: Str) -> BrowserTab { open_with([("diary", part)]) }

pub const other_visit = "diary/other"

pub fn part_text(gathers: Int, days: [Line]) -> Text {
  json.encode(Diary { practice: practiced(:gather, gathers), days })
}

// A part of a save, with all the days before this one.
pub fn part_before(day_number: Int, gathers: Int) -> Text {
  line = Line { weather: :mild, applause: 900, signs_finished: 5 }
  part_text(gathers, List.filled(day_number - 1, line))
}

// The numbers are all that the other tab has earned, and replace any that `open_later` was given.
pub fn save_in_other_tab(tab: BrowserTab, day_number: Int, gathers: Int, key: Str = other_visit) {
  tab.store(:local, key, part_before(day_number, gathers))
}

// Where practice and the diary are kept, with any copies of damaged text.
pub fn diary_keys(tab: BrowserTab) -> List<Text> {
  tab.stored_keys(:local).filter(key => key.starts_with("diary"))
}

// The button over the stone with a name such as "D4".
pub fn stone(name: Str) -> Text { css("#stone-{at(name)}") }

pub fn label(tab: BrowserTab, name: Str) -> Text {
  tab.attribute(stone(name), "aria-label") else ""
}

pub fn works(tab: BrowserTab, name: Str, title: Str) -> Bool {
  label(tab, name).starts_with("{name}: {title}, dries in")
}

pub fn text(tab: BrowserTab, selector: Str) -> Text { tab.texts(css(selector)).join("|") }

pub fn write(tab: BrowserTab, kind: Kind, names: [Str]) {
  tab.click(css("#sign-{kind.name}"))
  for name in names { tab.click(stone(name)) }
}

// Presses each of a row of keys, such as "p o 2".
pub fn press_keys(tab: BrowserTab, keys: Str) {
  for key in keys.words() { tab.press(key) }
}

pub fn is_on(tab: BrowserTab, button: Str) -> Bool {
  match tab.attribute(button, "aria-pressed") else "" {
    "true" => true
    "false" => false
    else => panic("that button isn't a switch")
  }
}

pub fn swept_count(tab: BrowserTab) -> Int { tab.count(css(".stones > :not(.unswept)")) }

// Ends the day early, and returns as night begins to fall.
pub fn pack_up(tab: BrowserTab) {
  for button in ["End the day", "Pack up"] { tab.click(button) }
}

// Packs up, and waits for the evening to show.
pub fn end_day(tab: BrowserTab) {
  pack_up(tab)
  wait(2s)
}

// Whether it's this day's evening, with no other dialog over it.
pub fn is_evening(tab: BrowserTab, day_number: Int) -> Bool {
  text(tab, "dialog h2") == "Evening, day {day_number}"
}

// Saves the copybook as another tab's edit would.
pub fn store_book(tab: BrowserTab, book: Copybook, is_heard: Bool = true) {
  tab.store(:local, "copybook", json.encode(book), is_heard: is_heard)
}

pub fn follow_short_page() -> BrowserTab {
  tab = open_park()
  store_book(tab, book_of(short_page))
  tab.click("Follow")
  tab
}

// The button for a stone in the copybook.
pub fn entry(name: Str) -> Text { css("#entry-{at(name)}") }

pub fn turn_to(tab: BrowserTab, title: Str) { tab.click(test_tabs.role(:tab, title)) }

// Puts entries on the page that's open.
pub fn plan(tab: BrowserTab, entries: [(Str, Kind)]) {
  for (name, kind) in entries {
    tab.click(css("#plan-{kind.name}"))
    tab.click(entry(name))
  }
}

// The page that's open, as in "1 Gather D4, 2 Spring D3", by its stones' numbers and labels.
pub fn page_shown(tab: BrowserTab) -> Text {
  List
    .filled_by(tab.count(css(".sheet b")), position => {
      label = tab.attribute(css(".sheet button", text: "{position + 1}"), "aria-label") else ""
      parts = label.replace(":", "").replace(",", "").words().list()
      "{parts[3]} {parts[1]} {parts[0]}"
    })
    .join(", ")
}

// A hidden tab draws nothing, so a long wait is quick.
pub fn pass(tab: BrowserTab, time: Duration) {
  tab.hide()
  wait(time)
  tab.show()
}

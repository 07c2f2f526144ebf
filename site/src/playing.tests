// Steps that the page tests share.
import json
import test_tabs { BoundingBox, BrowserTab, css, open_blank_tab, open_tab }
import ./rules/copybook { Copybook }
import ./rules/diary { Diary, Line }
import ./rules/fixtures { at, practiced }
import ./rules/kinds { Kind }

pub fn open_park() -> BrowserTab {
  tab = open_tab("/")
  tab.set_frame_rate(4)
  tab
}

// Opens the morning of a later day, for someone who has written Gather this many times.
pub fn open_later(day_number: Int, gathers: Int) -> BrowserTab {
  tab = open_blank_tab()
  store_diary(tab, day_number, gathers)
  tab.visit("/")
  tab.set_frame_rate(4)
  tab
}

pub fn open_touch_screen(day_number: Int, gathers: Int, width: Int, height: Int) -> BrowserTab {
  tab = open_blank_tab()
  tab.add_touch_screen()
  tab.resize(width, height)
  store_diary(tab, day_number, gathers)
  tab.visit("/")
  tab.set_frame_rate(1)
  tab
}

pub fn open_saved(save: Str) -> BrowserTab {
  tab = open_blank_tab()
  tab.store(:local, "diary", save)
  tab.visit("/")
  tab.set_frame_rate(4)
  tab
}

// A page that's open hears this as another tab's save.
pub fn store_diary(tab: BrowserTab, day_number: Int, gathers: Int) {
  days = List.filled(day_number - 1, Line { weather: :mild, applause: 900, signs_finished: 5 })
  tab.store(:local, "diary", json.encode(Diary { practice: practiced(:gather, gathers), days }))
}

// Where practice and the diary are kept, with any copies of damaged text.
pub fn diary_keys(tab: BrowserTab) -> List<Text> {
  tab.stored_keys(:local).filter(key => key.starts_with("diary"))
}

// The button over the stone with a name such as "D4".
pub fn stone(name: Str) -> Text { css("#stone-{at(name)}") }

pub fn label(tab: BrowserTab, name: Str) -> Text {
  tab.attribute(stone(name), "aria-label") else ""
}

pub fn works(tab: BrowserTab, name: Str, title: Str) -> Bool {
  label(tab, name).starts_with("{name}: {title}, dries in")
}

pub fn text(tab: BrowserTab, selector: Str) -> Text { tab.texts(css(selector)).join("|") }

pub fn write(tab: BrowserTab, kind: Kind, names: [Str]) {
  tab.click(css("#sign-{kind.name}"))
  for name in names { tab.click(stone(name)) }
}

// A page that's open hears this as another tab's edit.
pub fn store_book(tab: BrowserTab, book: Copybook) {
  tab.store(:local, "copybook", json.encode(book))
}

// The button for a stone in the copybook.
pub fn entry(name: Str) -> Text { css("#entry-{at(name)}") }

pub fn turn_to(tab: BrowserTab, title: Str) { tab.click(test_tabs.role(:tab, title)) }

// Puts entries on the page that's open.
pub fn plan(tab: BrowserTab, entries: [(Str, Kind)]) {
  for (name, kind) in entries {
    tab.click(css("#plan-{kind.name}"))
    tab.click(entry(name))
  }
}

// The page that's open, as in "1 Gather D4, 2 Spring D3", by its stones' numbers and labels.
pub fn page_shown(tab: BrowserTab) -> Text {
  List
    .filled_by(tab.count(css(".sheet b")), position => {
      label = tab.attribute(css(".sheet button", text: "{position + 1}"), "aria-label") else ""
      parts = label.replace(":", "").replace(",", "").words().list()
      "{parts[3]} {parts[1]} {parts[0]}"
    })
    .join(", ")
}

// A hidden tab draws nothing, so a long wait is quick.
pub fn pass(tab: BrowserTab, time: Duration) {
  tab.hide()
  test_tabs.wait(time)
  tab.show()
}

pub fn is_inside(box: BoundingBox, outer: BoundingBox) -> Bool {
  outer.x <= box.x
    and box.x + box.width <= outer.x + outer.width
    and outer.y <= box.y
    and box.y + box.height <= outer.y + outer.height
}

pub fn window(width: Int, height: Int) -> BoundingBox {
  BoundingBox { x: 0.0, y: 0.0, width: F64(width), height: F64(height) }
}

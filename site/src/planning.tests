// Page tests of the copybook's pages.
import test_tabs { BrowserTab, css, wait }
import ./playing {
  end_day, entry, is_evening, is_on, label, open_later, open_park, open_saved, pack_up, page_shown,
  pass, plan, press_keys, stone, store_book, text, turn_to, write,
}
import ./rules/fixtures { book_of, short_page }

with test_tabs

const titles: List<Text> = [
  "Everyday", "Mild", "Sunny", "Showery", "Breezy", "Overcast", "Scorching", "Gale",
]

test "an old save opens with eight empty pages and no notice" {
  tab = open_saved(`{"practice": {"counts": [["gather", 500]]}, "days": []}`)
  expect text(tab, "#sign-gather .written") == "written 500×" and tab.count(css(".toast")) == 0
  tab.click("Copybook")
  expect tab.texts(css("[role=tab]")) == titles
  for title in titles {
    turn_to(tab, title)
    expect tab.count(css(".sheet button")) == 49 and page_shown(tab) == ""
  }
}

test "entries are added, changed and erased, and outlast a reload" {
  tab = open_park()
  tab.click("Copybook")
  expect tab.is_disabled(css("#plan-canopy"))
  plan(tab, short_page)
  expect page_shown(tab) == "1 Gather D4, 2 Gather A1, 3 Spring D3, 4 Gather C4"
  expect tab.name_of(entry("A1")) == "A1: Gather, number 2, under leaves"
  plan(tab, [("D4", :spring)])
  tab.click("Eraser")
  tab.click(entry("A1"))
  plan(tab, [("E4", :gather)])
  expect page_shown(tab) == "1 Spring D4, 2 Spring D3, 3 Gather C4, 4 Gather E4"
  tab.click("Close the copybook")
  wait(2s)
  expect text(tab, "#time-left") == "2:00" and label(tab, "D4") == "D4: bare"

  tab.reload()
  tab.click("Copybook")
  expect page_shown(tab) == "1 Spring D4, 2 Spring D3, 3 Gather C4, 4 Gather E4"
}

test "the copybook opens at today's page, and the sun waits" {
  tab = open_later(2, 0)
  tab.click(stone("D4"))
  tab.press("b")
  expect text(tab, "[role=tab][aria-selected=true]") == "Everyday"
  turn_to(tab, "Sunny")
  expect text(tab, "#page-size") == "While it's empty, Everyday is used."
  plan(tab, [("E4", :spring)])
  expect text(tab, "#page-size") == "Today's page. 1 entry."
  turn_to(tab, "Gale")
  wait(5s)
  tab.press("escape")
  wait(1.5s)
  expect text(tab, "#time-left") == "1:59"
  tab.press("b")
  expect text(tab, "[role=tab][aria-selected=true]") == "Sunny" and page_shown(tab) == "1 Spring E4"
}

test "a weather's page shows the best day in that weather" {
  days = [("mild", 700), ("sunny", 5000), ("mild", 1200), ("mild", 30)].map(
    ((sky, n)) => `{"signs_finished": 1, "weather": "` + "{sky}\", \"applause\": {n}\}"
  )
  tab = open_saved(`{"days": [` + days.join(", ") + "]}")
  tab.click("Copybook")
  turn_to(tab, "Mild")
  expect text(tab, "#page-best") == "Your best in this weather: 1,200 applause."
  turn_to(tab, "Gale")
  expect text(tab, "#page-best") == "You haven't finished a day in this weather."
}

test "a page can be planned by keyboard alone, and its keys don't reach the park" {
  tab = open_park()
  press_keys(tab, "b tab left")
  expect text(tab, "[role=tab][aria-selected=true]") == "Gale"
  for _ in 0..6 {
    if not tab.is_focused(entry("D4")) { tab.press("tab") }
  }

  press_keys(tab, "enter up 2 enter left 3 space c right enter p")

  expect page_shown(tab) == "1 Gather D4, 2 Spring C3"
  tab.press("escape")
  expect text(tab, ".signs [aria-pressed=true] strong") == "Gather"
  expect not is_on(tab, "Pause")
}

fn copy_from(tab: BrowserTab, source: Str) {
  tab.click("Copy from…")
  tab.click(source)
}

test "a page is copied onto an empty one unasked, and cleared only if the player agrees" {
  edited = "1 Spring D4, 2 Spring D3, 3 Gather C4, 4 Gather E4"
  tab = open_park()
  store_book(tab, book_of([("D4", :spring), ("D3", :spring), ("C4", :gather), ("E4", :gather)]))
  tab.click("Copybook")
  turn_to(tab, "Gale")
  copy_from(tab, "Everyday (4 entries)")
  expect tab.count(css("dialog.confirm")) == 0 and page_shown(tab) == edited
  turn_to(tab, "Everyday")
  for (answer, left) in [("Cancel", edited), ("Clear it", "")] {
    tab.click("Clear")
    expect tab.count(css("dialog.confirm")) == 1
    tab.click(answer)
    expect page_shown(tab) == left
  }

  tab.reload()
  tab.click("Copybook")
  expect page_shown(tab) == ""
  turn_to(tab, "Gale")
  expect page_shown(tab) == edited
}

test "each way to replace a page asks first, even if another tab has only just filled it" {
  way = each("Clear", "Keep today's arrangement", "Copy from…")
  tab = open_park()
  tab.click("Copybook")
  store_book(tab, book_of([("E4", :spring)]), is_heard: false)
  for is_sure in [false, true] {
    tab.press_in(way, "enter")
    if way == "Copy from…" { tab.press_in("Gale (0 entries)", "enter") }
    expect tab.is_visible("Its 1 entry will be lost.")
    if is_sure {
      tab.press_in(css(".confirm-buttons .danger"), "enter")
    } else {
      tab.press("escape")
    }

    expect page_shown(tab) == if is_sure { "" } else { "1 Spring E4" }
    expect tab.is_focused(way)
  }
}

test "the first evening points out the copybook, where the day's arrangement can be kept" {
  tab = open_park()
  write(tab, :gather, ["E4"])
  write(tab, :spring, ["D4"])
  write(tab, :gather, ["C4"])
  pass(tab, 10s)
  for target in ["Cloth", stone("C4")] { tab.click(target) }
  pass(tab, 50s)
  write(tab, :spring, ["E4"])
  write(tab, :gather, ["D5"])
  pass(tab, 64s)
  expect tab.is_visible(css("#copybook-hint"))
  tab.click("Open the copybook")
  tab.click("Keep today's arrangement")
  expect page_shown(tab) == "1 Spring E4, 2 Spring D4, 3 Gather D5"

  tab.press("escape")
  for target in ["Next morning", stone("D4")] { tab.click(target) }
  end_day(tab)
  expect tab.is_visible("Open the copybook") and not tab.is_visible(css("#copybook-hint"))
}

test "B opens the copybook as night falls and after, and closing it doesn't end the evening" {
  tab = open_park()
  tab.click(stone("D4"))
  pack_up(tab)
  wait(each(0s, 2s))
  tab.press("b")
  wait(2s)
  tab.click(entry("C3"))
  expect page_shown(tab) == "1 Gather C3"
  tab.press("escape")
  wait(2s)
  expect is_evening(tab, 1) and tab.is_focused(css("dialog h2"))
}

test "the copybook opens with the sign in hand, or Gather for the cloth, and leaves the hand alone" {
  tab = open_park()
  for target in [css("#sign-spring"), "Copybook", entry("C4"), "Close the copybook"] {
    tab.click(target)
  }

  for target in ["Cloth", "Copybook", entry("D4")] { tab.click(target) }
  expect page_shown(tab) == "1 Spring C4, 2 Gather D4"
  tab.click("Close the copybook")
  expect is_on(tab, "Cloth")
}

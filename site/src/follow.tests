// Page tests of following the copybook.
import test_tabs { wait }
import ./playing {
  follow_short_page, is_on, label, open_later, open_park, page_shown, pass, plan, press_keys, stone,
  store_book, text, turn_to, works, write,
}
import ./rules/fixtures { book_of, short_page }

with test_tabs

const short_page_shown = "1 Gather D4, 2 Gather A1, 3 Spring D3, 4 Gather C4"

test "a page is planned and followed until evening, and the next morning waits" {
  set_time_limit(120s)  // It plays a whole day.
  tab = open_park()
  tab.click("Follow")
  expect text(tab, ".caption").starts_with("Today's page has no sign on a swept stone.")
  tab.click("Copybook")
  plan(tab, short_page)
  tab.press("escape")
  wait(2s)
  expect text(tab, "#time-left") == "2:00"
    and not is_on(tab, "Follow")
    and label(tab, "D3") == "D3: bare"

  tab.click("Follow")
  wait(1s)
  expect ["D4", "A1", "D3"].map(name => label(tab, name))
    == ["D4: Gather, being written", "A1: under leaves", "D3: faint Spring, open in the copybook"]
  pass(tab, 9s)
  expect is_on(tab, "Follow") and text(tab, ".written") == "written 2×|written 1×"
  pass(tab, 114s)
  expect text(tab, "#earned") == "565 applause"
    and text(tab, "dialog li strong") == "Gather +6|Spring +3"
  tab.press("b")
  turn_to(tab, "Mild")
  expect text(tab, "#page-best") == "Your best in this weather: 565 applause."

  tab.press("escape")
  tab.click("Next morning")
  wait(2s)
  expect not is_on(tab, "Follow") and text(tab, "#time-left") == "2:00"
  tab.press("b")
  expect page_shown(tab) == short_page_shown
}

test "requests go before the page, and don't change it" {
  tab = follow_short_page()
  wait(1s)
  write(tab, :spring, ["C4"])
  write(tab, :gather, ["E4"])
  expect label(tab, "C4") == "C4: Spring, planned"
  pass(tab, 14s)
  expect works(tab, "C4", "Spring") and text(tab, "#sign-spring .written") == "written 2×"
  pass(tab, 45s)
  expect works(tab, "C4", "Gather") and label(tab, "E4") == "E4: bare"
  expect text(tab, ".written") == "written 4×|written 3×|written 0×"
  tab.press("b")
  expect page_shown(tab) == short_page_shown
}

test "a faint sign that's wiped stays away until Follow is switched on afresh" {
  tab = follow_short_page()
  wait(1s)
  for target in ["Cloth", stone("D3")] { tab.click(target) }
  pass(tab, 18s)
  expect label(tab, "D3") == "D3: bare" and text(tab, "#sign-spring .written") == "written 0×"
  wait(1s)
  press_keys(tab, "f f")
  pass(tab, 5s)
  expect works(tab, "D3", "Spring") and text(tab, "#sign-spring .written") == "written 1×"
  tab.press("b")
  expect page_shown(tab) == short_page_shown
}

test "an edit applies from her next choice, and the rain changes no page" {
  tab = open_later(3, 0)
  store_book(tab, book_of(short_page))
  tab.press("f")
  wait(1s)
  tab.press("b")
  turn_to(tab, "Showery")
  plan(tab, [("E4", :spring)])
  tab.press("escape")
  pass(tab, 9s)
  expect works(tab, "D4", "Gather")
    and works(tab, "E4", "Spring")
    and label(tab, "D3") == "D3: bare"
  pass(tab, 42s)
  expect works(tab, "E4", "Spring") and label(tab, "D4") == "D4: bare"
  tab.press("b")
  expect page_shown(tab) == "1 Spring E4"
  turn_to(tab, "Everyday")
  expect page_shown(tab) == short_page_shown
}

test "How to play explains the copybook, and lists its keys" {
  tab = open_park()
  tab.click("How to play")
  expect tab.is_visible("Plan once, in the copybook.")
    and tab.is_visible("Press Follow each morning.")
  expect text(tab, ".keys dt").contains("Copybook|Follow")
}

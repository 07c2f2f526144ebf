// Page tests of writing one sign over another.
import test_tabs { wait }
import ./playing {
  end_day, is_on, label, open_park, page_shown, pass, press_keys, stone, store_book, text, turn_to,
  works, write,
}
import ./rules/fixtures { book_of }

with test_tabs

test "Write over doesn't start the day, changes a sign in one click, and is off the next morning" {
  tab = open_park()
  expect not is_on(tab, "Write over")
  tab.click("Write over")
  wait(2s)
  expect is_on(tab, "Write over") and text(tab, "#time-left") == "2:00"
  write(tab, :gather, ["D4"])
  wait(10s)
  write(tab, :spring, ["D4"])
  wait(5s)
  expect works(tab, "D4", "Spring") and text(tab, ".written") == "written 1×|written 1×"
  expect text(tab, "#applause") == "26"
  end_day(tab)
  tab.click("Next morning")
  expect not is_on(tab, "Write over")
}

test "with Write over off, or the same sign chosen, a click is an ordinary rewrite" {
  keys = each("2", "o o 2", "o 1")
  tab = open_park()
  write(tab, :gather, ["D4"])
  wait(10s)
  press_keys(tab, keys)
  tab.click(stone("D4"))
  wait(5s)
  expect works(tab, "D4", "Gather") and text(tab, ".written") == "written 2×|written 0×"
  expect text(tab, "#applause") == "39"
}

test "Rewrite driest still rewrites, and leaves a stone that's to be written over" {
  tab = open_park()
  write(tab, :gather, ["D4", "C4"])
  wait(6s)
  press_keys(tab, "p o")
  write(tab, :spring, ["D4"])
  tab.press("r")
  expect tab.is_disabled("Rewrite driest")
  tab.press("p")
  wait(6s)
  expect works(tab, "D4", "Spring") and works(tab, "C4", "Gather")
  expect text(tab, ".written") == "written 3×|written 1×"
}

test "Enter writes over a sign, and the cloth still wipes" {
  tab = open_park()
  write(tab, :gather, ["D4", "C4"])
  wait(6s)
  press_keys(tab, "p o 2")
  for name in ["D4", "C4"] { tab.press_in(stone(name), "enter") }
  tab.press("c")
  tab.click(stone("D4"))
  tab.press("p")
  wait(6s)
  expect label(tab, "D4") == "D4: bare" and works(tab, "C4", "Spring")
  expect text(tab, ".written") == "written 2×|written 1×"
}

test "writing over a followed entry changes today's arrangement, and not the page" {
  tab = open_park()
  store_book(tab, book_of([("D4", :gather), ("C4", :gather)]))
  press_keys(tab, "f o")
  pass(tab, 10s)
  write(tab, :spring, ["D4"])
  pass(tab, 5s)
  tab.press("b")
  turn_to(tab, "Gale")
  tab.click("Keep today's arrangement")
  expect page_shown(tab) == "1 Spring D4, 2 Gather C4"
  tab.press("escape")
  pass(tab, 50s)
  expect works(tab, "D4", "Gather") and text(tab, ".written") == "written 4×|written 1×"
  tab.press("b")
  expect page_shown(tab) == "1 Gather D4, 2 Gather C4"
}

test "a stone's label names both signs while the request waits behind a rewrite and a bare stone" {
  tab = open_park()
  write(tab, :gather, ["D4", "C4"])
  wait(10s)
  tab.press("p")
  tab.click(stone("E4"))
  tab.press("o")
  write(tab, :spring, ["D4"])
  tab.press("o")
  tab.click(stone("C4"))
  tab.press("p")
  wait(3s)
  expect works(tab, "D4", "Gather") and label(tab, "D4").ends_with(" s, Spring to come")
  expect label(tab, "E4") == "E4: Gather, being written" and label(tab, "C4").ends_with(" s")
  wait(7s)
  expect works(tab, "D4", "Spring") and label(tab, "D4").ends_with(" s")
  expect text(tab, ".written") == "written 4×|written 1×"
}

test "a stopped sign's label names both until the first stroke, or until the old sign vanishes" {
  tab = open_park()
  write(tab, :gather, ["D4", "C4"])
  pass(tab, 43s)
  tab.press("o")
  write(tab, :spring, ["D4"])
  wait(0.5s)
  expect label(tab, "D4") == "D4: Gather, stopped, Spring to come"
  wait(0.75s)
  expect label(tab, "D4") == "D4: Spring, being written"
  tab.press("w")
  tab.click(stone("C4"))
  expect label(tab, "C4") == "C4: Gather, stopped, Spring to come"
  wait(6s)
  expect label(tab, "C4") == "C4: Spring, planned"
}

test "with Write over on, the advice doesn't say that a click rewrites" {
  tab = open_park()
  write(tab, :gather, ["D4"])
  pass(tab, 35s)
  expect text(tab, ".caption") == "A sign in a red frame is about to dry. Click it to rewrite it."
  tab.press("o")
  expect text(tab, ".caption") == "A sign in a red frame is about to dry. Press Rewrite driest."
}

test "How to play explains Write over, and lists its key" {
  tab = open_park()
  tab.click("How to play")
  expect tab.is_visible("Change a sign with Write over.")
  expect text(tab, ".keys dt").contains("Cloth|Write over")
}

import test_tabs { css, wait }
import ./playing { label, open_later, open_park, pass, stone, text, works, write }

with test_tabs

test "the first day goes as README.md shows" {
  set_time_limit(120s)  // It plays a whole day.
  tab = open_park()
  tab.press("p")
  for name in ["D4", "D3"] { tab.click(stone(name)) }
  tab.press("2")
  tab.click(stone("C4"))
  tab.press("p")
  pass(tab, 7s)
  expect text(tab, "#onlookers") == "6 onlookers" and text(tab, "#refill") == "+60 ml a second"
  pass(tab, 45s)
  expect text(tab, "#onlookers") == "0 onlookers"
  pass(tab, 72s)
  expect text(tab, "#earned") == "219 applause"
  expect text(tab, "dialog li strong") == "Gather +2|Spring +1"
  expect text(tab, "dialog li small").starts_with("480 ml → 469 ml")

  for button in ["Open the copybook", "Keep today's arrangement"] { tab.click(button) }
  tab.press("escape")
  for button in ["Next morning", "Follow"] { tab.click(button) }
  pass(tab, 7s)
  expect works(tab, "D4", "Gather") and works(tab, "D3", "Gather") and works(tab, "C4", "Spring")
}

test "a sign is written, works, stops and vanishes" {
  set_time_limit(120s)  // It paints a sign's whole life.
  tab = open_park()
  expect label(tab, "D4") == "D4: bare" and label(tab, "A1") == "A1: under leaves"
  tab.click(stone("D4"))
  wait(1s)
  expect label(tab, "D4") == "D4: Gather, being written"
  wait(2s)
  expect label(tab, "D4").starts_with("D4: Gather, dries in")
  wait(40s)
  expect label(tab, "D4") == "D4: Gather, stopped"
  wait(8s)
  expect label(tab, "D4") == "D4: bare"
}

test "the panel shows what two Gathers cost, draw and teach" {
  tab = open_park()
  expect text(tab, "#water") == "5,000 ml" and text(tab, "#sign-gather .cost") == "480 ml"
  write(tab, :gather, ["D4", "D3"])
  wait(5s)

  // The first takes 480 ml, the second 160 + 320 × 60/61, and the next 160 + 320 × 60/62.
  expect text(tab, "#water") == "4,045 ml" and text(tab, "#sign-gather .cost") == "469 ml"
  expect text(tab, ".written") == "written 2×|written 0×"
  expect text(tab, "#onlookers") == "6 onlookers" and text(tab, "#refill") == "+0 ml a second"
  before = text(tab, "#applause").to_int() else panic("applause is a number")
  wait(10s)
  expect text(tab, "#applause") == "{before + 60}"
}

test "a Spring refills the bucket, but only while it works" {
  set_time_limit(120s)  // It paints a sign's whole life.
  tab = open_park()
  write(tab, :spring, ["D4"])
  wait(1s)
  expect text(tab, "#water") == "4,460 ml" and text(tab, "#refill") == "+0 ml a second"
  wait(11s)
  expect text(tab, "#water") == "5,000 ml" and text(tab, "#refill") == "+60 ml a second"
  wait(31s)
  expect label(tab, "D4") == "D4: Spring, stopped" and text(tab, "#refill") == "+0 ml a second"
}

test "the sixth finished sign teaches Canopy" {
  tab = open_park()
  write(tab, :gather, ["D4", "D3", "C3", "C4", "C5"])
  wait(12s)
  expect text(tab, "#sign-canopy small") == "Finish 1 more sign to learn it."
  expect tab.is_disabled(css("#sign-canopy"))
  tab.click(stone("D4"))
  wait(3s)
  expect not tab.is_disabled(css("#sign-canopy"))
  expect tab.count(css(".toast")) == 1 and tab.has_text(css(".toast"), "You've learned Canopy.")
}

test "a double click writes once, and a planned sign can be changed" {
  tab = open_park()
  tab.double_click(stone("D4"))
  tab.double_click(stone("D3"))
  write(tab, :spring, ["D3"])
  expect label(tab, "D3") == "D3: Spring, planned"
  wait(10s)
  expect text(tab, ".written") == "written 1×|written 1×"
}

test "a stone under leaves says why it can't be used" {
  tab = open_park()
  tab.click(stone("A1"))
  expect text(tab, ".caption").starts_with("That stone is under leaves.")
  wait(4s)
  expect not text(tab, ".caption").starts_with("That stone is under leaves.")
  expect text(tab, "#water") == "5,000 ml"
}

test "pointing at a sign says what it's doing" {
  tab = open_later(1, 45)
  write(tab, :gather, ["D4"])
  write(tab, :echo, ["D3", "C4"])
  write(tab, :spring, ["C5"])
  wait(12s)
  expect text(tab, "#pointed").ends_with("It refills 120 ml a second.")
  tab.hover(stone("D4"))
  expect text(tab, "#pointed").ends_with("It draws 9 onlookers.")
}

test "a Pupil waits for applause, and then its helper keeps the signs alive" {
  tab = open_later(1, 14)
  tab.set_frame_rate(1)
  write(tab, :pupil, ["D4"])
  write(tab, :gather, ["D2"])
  wait(10s)
  expect text(tab, "#volunteers") == "0 of 0 volunteers helping. Next at 60 applause."
  expect text(tab, ".caption")
    == "A Pupil is waiting for a volunteer. More applause will bring one."
  wait(70s)
  expect text(tab, "#volunteers") == "1 of 1 volunteer helping. Next at 500 applause."
  expect text(tab, "#onlookers") == "3 onlookers"
}

test "the goals count toward the next seal and the next stones" {
  tab = open_later(2, 49)
  expect text(tab, ".goals span") == "The Early Riser seal|A morning with 17 stones"
  expect text(tab, ".goals small") == "0 of 1,000 applause|49 of 50 signs"
  write(tab, :spring, ["D4"])
  wait(3s)
  expect text(tab, ".goals small") == "0 of 1,000 applause|50 of 110 signs"
}

test "the last goal for stones goes away when it's met" {
  tab = open_later(2, 1359)
  expect text(tab, ".goals span") == "The Early Riser seal|A morning with 49 stones"
  write(tab, :spring, ["D4"])
  wait(3s)
  expect text(tab, ".goals span") == "The Early Riser seal"
}

test "random clicks break nothing" {
  set_time_limit(120s)  // It takes 40 steps, and some are reloads.
  open_later(3, 300).run_random_steps(40)
}

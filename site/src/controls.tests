// Page tests of the tools, the keys and the other buttons.
import test_tabs { BrowserTab, wait }
import ./playing { label, open_later, open_park, open_with, press_keys, stone, text, write }

with test_tabs

test "the cloth wipes a sign and a plan, but not a sign that's being written" {
  tab = open_park()
  write(tab, :gather, ["D4", "D3", "D5"])
  wait(3s)
  tab.click("Cloth")
  for name in ["D4", "D5", "D3"] { tab.click(stone(name)) }
  expect text(tab, ".caption") == "Someone is writing on that stone now."
  wait(5s)
  expect label(tab, "D4") == "D4: bare" and label(tab, "D5") == "D5: bare"
  expect text(tab, "#onlookers") == "3 onlookers"
}

test "Rewrite driest takes each sign in turn" {
  tab = open_park()
  expect tab.is_disabled("Rewrite driest")
  write(tab, :spring, ["D4"])
  write(tab, :gather, ["D3", "D5"])
  wait(8s)
  tab.click("Rewrite driest")
  tab.press("r")
  wait(3s)
  expect text(tab, ".written") == "written 2×|written 2×"
  wait(5s)
  expect text(tab, ".written") == "written 3×|written 2×"
}

fn seconds_left(tab: BrowserTab, name: Str) -> Int {
  label(tab, name).words().list()[4].to_int() else panic("the sign is working")
}

test "Rewrite driest tells apart two signs that will dry in the same second" {
  tab = open_later(1, 1000)
  write(tab, :gather, ["E4", "D4"])
  wait(4s)
  expect test_tabs.becomes_true(10s, () => seconds_left(tab, "E4") == seconds_left(tab, "D4"))

  // E4 was written first, so it's the one to be rewritten and outlast the other.
  tab.press("r")
  wait(2s)
  expect seconds_left(tab, "E4") > seconds_left(tab, "D4")
}

test "a trip to the pond brings 2,000 ml after six seconds, however often it's asked for" {
  tab = open_park()
  write(tab, :gather, ["D4", "D3", "C3", "C4", "C5"])
  wait(11s)
  tab.click("Fetch water")
  tab.press("w")
  wait(5.5s)
  expect text(tab, "#water") == "2,650 ml" and tab.is_disabled("Fetch water")
  wait(1s)
  expect text(tab, "#water") == "4,650 ml" and not tab.is_disabled("Fetch water")
}

test "a number key chooses a sign, if it has been learned" {
  tab = open_park()
  tab.press("2")
  tab.press("5")
  expect text(tab, ".signs [aria-pressed=true] strong") == "Spring"
}

test "the arrow keys move between stones and stop at the edge, and Enter writes" {
  tab = open_park()
  tab.press("p")
  tab.focus(stone("D4"))
  press_keys(tab, "up right enter right right right")
  expect label(tab, "E3") == "E3: Gather, planned" and tab.is_focused(stone("G3"))
}

test "muting outlasts a reload" {
  tab = open_park()
  tab.click("Mute")
  tab.reload()
  expect tab.is_visible("Unmute")
}

test "a tap writes one sign" {
  tab = open_with([], touch_screen: (1280, 800))
  tab.tap(stone("D4"))
  tab.tap(stone("C3"))
  wait(8s)
  expect text(tab, "#sign-gather .written") == "written 2×"
}

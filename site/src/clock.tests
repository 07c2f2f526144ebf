// Page tests of when the sun moves, and how fast.
import test_tabs { wait }
import ./playing { end_day, is_on, label, open_park, stone, text }

with test_tabs

test "the clock waits for the first sign, stops for Pause, and triples for Hurry" {
  tab = open_park()
  wait(3s)
  expect text(tab, "#time-left") == "2:00"
  tab.click(stone("D4"))
  wait(2.5s)
  tab.click("Pause")
  tab.click(stone("D3"))
  wait(5s)
  expect text(tab, "#time-left") == "1:58" and label(tab, "D3") == "D3: Gather, planned"
  tab.click("Hurry")
  tab.press("p")
  wait(2.25s)

  // That makes 2.5 + 3 × 2.25 = 9.25 seconds.
  expect text(tab, "#time-left") == "1:51"
}

test "ending the day asks first, and the sun waits for the answer" {
  tab = open_park()
  tab.click(stone("D4"))
  tab.click("End the day")
  wait(5s)
  tab.click("Cancel")
  wait(1.5s)
  expect text(tab, "#time-left") == "1:59"
  end_day(tab)
  expect tab.is_visible("No sign was finished today, so nothing got cheaper.")
  tab.reload()
  expect text(tab, "header h2") == "Day 2 Sunny"
}

test "the sun waits while the instructions are open" {
  tab = open_park()
  tab.click(stone("D4"))
  tab.click("How to play")
  wait(5s)
  tab.press("escape")
  wait(1.5s)
  expect text(tab, "#time-left") == "1:59"
}

test "B opens the copybook over the instructions, and the sun waits until both are closed" {
  tab = open_park()
  for target in [stone("D4"), "How to play"] { tab.click(target) }
  tab.press("b")
  tab.click("Close the copybook")
  wait(3s)
  tab.press("escape")
  wait(1.5s)
  expect text(tab, "#time-left") == "1:59"
}

test "closing a dialog doesn't end a pause, and ending a pause doesn't start the sun under a dialog" {
  tab = open_park()
  tab.click(stone("D4"))
  wait(2.5s)
  tab.click("Pause")
  for button in ["Diary", "Close", "Copybook", "Close the copybook", "End the day", "Cancel"] {
    tab.click(button)
    wait(3s)
    expect text(tab, "#time-left") == "1:58"
  }

  expect is_on(tab, "Pause")
  for button in ["Pause", "Diary"] { tab.click(button) }
  wait(10s)
  expect text(tab, "#time-left") == "1:58"
  tab.click("Close")
  wait(3s)
  expect text(tab, "#time-left") == "1:55"
}

import test_tabs { wait }
import ./playing { label, open_park, stone }

with test_tabs

test "a sign is written, works, stops and vanishes" {
  tab = open_park()
  expect label(tab, "D4") == "D4: bare" and label(tab, "A1") == "A1: under leaves"
  tab.click(stone("D4"))
  wait(1s)
  expect label(tab, "D4") == "D4: Gather, being written"
  wait(2s)
  expect label(tab, "D4").starts_with("D4: Gather, dries in")
  wait(40s)
  expect label(tab, "D4") == "D4: Gather, stopped"
  wait(8s)
  expect label(tab, "D4") == "D4: bare"
}

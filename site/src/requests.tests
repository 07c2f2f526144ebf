// Page tests of a request that a helper takes over.
import test_tabs { BrowserTab, wait }
import ./playing { label, open_later, stone, text, write }

with test_tabs

// The calligrapher leaves for the pond at `time`, while one helper has more than they can keep up.
fn fetch_water_at(time: Duration) -> BrowserTab {
  tab = open_later(1, 14)
  tab.set_frame_rate(1)
  write(tab, :gather, ["D3"])
  write(tab, :pupil, ["D4"])
  write(tab, :gather, ["C4", "E4", "D5"])
  wait(time)
  tab.click("Fetch water")
  tab
}

test "a request comes back when the helper who took it over loses their Pupil" {
  tab = fetch_water_at(55s)
  tab.click(stone("D3"))
  wait(11s)
  expect label(tab, "D3").starts_with("D3: Gather, dries in")
  expect text(tab, "#sign-gather .written") == "written 23×"
}

test "a sign that a helper began unasked isn't handed on" {
  tab = fetch_water_at(55s)
  wait(11s)
  expect label(tab, "D3") == "D3: Gather, stopped"
  expect text(tab, "#sign-gather .written") == "written 22×"
}

test "a request that a helper finishes isn't written again" {
  tab = fetch_water_at(26s)
  tab.click(stone("D3"))
  wait(19s)
  expect text(tab, "#sign-gather .written") == "written 22×"
  expect text(tab, "#sign-pupil .written") == "written 2×"
}

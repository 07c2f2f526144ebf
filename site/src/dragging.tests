// Page tests of drags that are too quick for the browser to report each stone.
import test_tabs { BrowserTab }
import ./playing { label, open_later, page_shown, pass, stone, text, write }
import ./rules/square

with test_tabs

const fifth_row = ["A5", "B5", "C5", "D5", "E5", "F5", "G5"]

fn jump(tab: BrowserTab, from: Str, to: Str) {
  tab.hover(stone(from))
  tab.pointer_down()
  box = tab.bounding_box(stone(to))
  tab.point_at(stone(to), box.width / 2.0, box.height / 2.0)
  tab.pointer_up()
}

// The stones that aren't bare.
fn taken(tab: BrowserTab) -> Text {
  List
    .filled_by(square.stone_count, place => square.name(place))
    .filter(name => label(tab, name) != "{name}: bare")
    .join(" ")
}

test "a jump along a row plans each of its stones, and she writes them in that order" {
  set_time_limit(120s)
  names = if each(true, false) { fifth_row.list() } else { fifth_row.reversed() }
  tab = open_later(8, 3000)
  tab.click("Pause")
  jump(tab, names[0], names[6])
  expect taken(tab) == "A5 B5 C5 D5 E5 F5 G5"
  expect names.all(name => label(tab, name) == "{name}: Gather, planned")
  tab.click("Pause")
  pass(tab, 10s)
  for button in ["Copybook", "Keep today's arrangement"] { tab.click(button) }
  expect page_shown(tab) == List.filled_by(7, i => "{i + 1} Gather {names[i]}").join(", ")
}

test "a jump from a sign rewrites the signs on its way and leaves the gaps, and the cloth wipes them" {
  set_time_limit(120s)
  tab = open_later(8, 3000)
  write(tab, :gather, ["A5", "C5", "G5"])
  pass(tab, 5s)
  tab.click("Pause")
  jump(tab, "A5", "G5")
  tab.click("Pause")
  pass(tab, 5s)
  expect taken(tab) == "A5 C5 G5" and text(tab, "#sign-gather .written") == "written 3,006×"
  for button in ["Pause", "Cloth"] { tab.click(button) }
  jump(tab, "A5", "G5")
  expect taken(tab) == ""
}

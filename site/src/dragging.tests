// Page tests of drags that are too quick for the browser to report each stone.
import random
import test_tabs { BrowserTab, css }
import ./playing {
  label, open_later, open_park, open_with, other_visit, page_shown, part_before, pass, press_keys,
  stone, store_book, text, write,
}
import ./rules/fixtures { book_of }
import ./rules/kinds { Kind }
import ./rules/square

with test_tabs

const fifth_row = ["A5", "B5", "C5", "D5", "E5", "F5", "G5"]

fn jump(tab: BrowserTab, from: Str, to: Str) {
  tab.hover(stone(from))
  tab.pointer_down()
  box = tab.bounding_box(stone(to))
  tab.point_at(stone(to), box.width / 2.0, box.height / 2.0)
  tab.pointer_up()
}

// The stones that aren't bare.
fn taken(tab: BrowserTab) -> Text {
  List
    .filled_by(square.stone_count, place => square.name(place))
    .filter(name => label(tab, name) != "{name}: bare")
    .join(" ")
}

test "a jump along a row plans each of its stones, and she writes them in that order" {
  set_time_limit(120s)
  names = if each(true, false) { fifth_row.list() } else { fifth_row.reversed() }
  tab = open_later(8, 3000)
  tab.click("Pause")
  jump(tab, names[0], names[6])
  expect taken(tab) == "A5 B5 C5 D5 E5 F5 G5"
  expect names.all(name => label(tab, name) == "{name}: Gather, planned")
  tab.click("Pause")
  pass(tab, 10s)
  for button in ["Copybook", "Keep today's arrangement"] { tab.click(button) }
  expect page_shown(tab) == List.filled_by(7, i => "{i + 1} Gather {names[i]}").join(", ")
}

test "a jump from a sign rewrites the signs on its way and leaves the gaps, and the cloth wipes them" {
  set_time_limit(120s)
  tab = open_later(8, 3000)
  write(tab, :gather, ["A5", "C5", "G5"])
  pass(tab, 5s)
  tab.click("Pause")
  jump(tab, "A5", "G5")
  tab.click("Pause")
  pass(tab, 5s)
  expect taken(tab) == "A5 C5 G5" and text(tab, "#sign-gather .written") == "written 3,006×"
  for button in ["Pause", "Cloth"] { tab.click(button) }
  jump(tab, "A5", "G5")
  expect taken(tab) == ""
}

// Pixels from the square's corner.
data Pixel { x: F64, y: F64 }

// Signs on every other stone of three rows, and then the keys that choose what a drag does.
fn open_checkered(browser: Str, keys: Str) -> BrowserTab {
  signs = "A3 C3 E3 G3 B4 D4 F4 A5 C5 E5 G5".words().list().map(name => (name, Kind.gather))
  tab = open_with([(other_visit, part_before(8, 3000))], browser: browser)
  store_book(tab, book_of(signs))
  tab.set_frame_rate(1)
  tab.press("f")
  pass(tab, 12s)
  press_keys(tab, "f p {keys}")
  tab
}

fn drag_by_mouse(tab: BrowserTab, path: [Pixel], moves_per_leg: Int) {
  tab.point_at(css(".stones"), path[0].x, path[0].y)
  tab.pointer_down()
  for leg in 1..path.size {
    (from, to) = (path[leg - 1], path[leg])
    for move in 1..=moves_per_leg {
      share = F64(move) / F64(moves_per_leg)
      tab.point_at(
        css(".stones"),
        from.x + (to.x - from.x) * share,
        from.y + (to.y - from.y) * share,
      )
    }
  }

  tab.pointer_up()
}

fn drag_by_finger(tab: BrowserTab, path: [Pixel]) {
  tab.finger_down(css(".stones"), path[0].x, path[0].y)
  for to in path[1..] { tab.finger_move(css(".stones"), to.x, to.y) }
  tab.finger_up()
}

// What the page shows each second while she works through the requests.
fn aftermath(tab: BrowserTab) -> List<Text> {
  tab.press("p")
  List.filled_by(8, _ => {
    test_tabs.wait(1s)
    tab.texts(css(".panel")).join("")
      + tab.screen().lines().filter(it => it.contains("[A1")).join("")
  })
}

test "a quick drag by mouse or finger does what a slow one does, with any tool and on any path" {
  set_time_limit(240s)
  (seed, keys, start) = each((1, "2", "D3"), (2, "2", "D4"), (3, "o 2", "C5"), (4, "c", "E3"))
  var rng = random.new(seed)
  var outcomes = List<List<Text>>(), path = List<Pixel>()
  for pace in ["slow", "mouse", "finger"] {
    tab = open_checkered(pace, keys)
    if path.is_empty() { path = drawn_path(tab, start, edit rng) }
    match pace {
      "slow" => drag_by_mouse(tab, path, 16)
      "mouse" => drag_by_mouse(tab, path, 1)
      else => drag_by_finger(tab, path)
    }

    outcomes.push(aftermath(tab))
    tab.close()
  }

  expect outcomes[1] == outcomes[0] and outcomes[2] == outcomes[0]
}

// From a stone, out past the square's right side, back past its left, and then to somewhere on it.
fn drawn_path(tab: BrowserTab, start: Str, edit rng: random.Rng) -> List<Pixel> {
  (whole, first) = (tab.bounding_box(css(".stones")), tab.bounding_box(stone(start)))
  size = whole.width
  [
    Pixel { x: first.x - whole.x + 30.0, y: first.y - whole.y + 30.0 },
    Pixel { x: size + 100.0, y: size * (0.25 + 0.5 * rng.float()) },
    Pixel { x: -100.0, y: size * (0.25 + 0.5 * rng.float()) },
    Pixel { x: size * rng.float(), y: size * rng.float() },
  ]
}

test "a drag does nothing under a dialog that opens during it" {
  set_time_limit(120s)
  tab = open_later(8, 3000)
  tab.click("Pause")
  tab.hover(stone("A5"))
  tab.pointer_down()
  tab.point_at(stone("B5"), 20.0, 20.0)
  tab.press("b")
  tab.point_at(css(".sheet"), 200.0, 200.0)
  tab.pointer_up()
  tab.press("escape")
  expect taken(tab) == "A5 B5"
}

test "a drag from under leaves plans bare stones, and a drag never changes a planned sign" {
  tab = open_park()
  tab.click("Pause")
  jump(tab, "A4", "G4")
  expect ["C4", "D4", "E4"].all(name => label(tab, name) == "{name}: Gather, planned")
  expect tab.count(css(".complaint")) == 0
  tab.click(css("#sign-spring"))
  jump(tab, "D4", "D5")
  expect ["D4", "D5"].map(name => label(tab, name)) == ["D4: Gather, planned", "D5: bare"]
  jump(tab, "D3", "D5")
  expect ["D3", "D4", "D5"].map(name => label(tab, name))
    == ["D3: Spring, planned", "D4: Gather, planned", "D5: Spring, planned"]
}

// Page tests of dragging over the stones, by mouse and by finger.
import random
import test_tabs { BrowserTab, css, wait }
import ./playing {
  follow_short_page, label, open_later, open_park, open_with, other_visit, page_shown, part_before,
  pass, press_keys, stone, store_book, text, works, write,
}
import ./rules/fixtures { book_of }
import ./rules/kinds { Kind }
import ./rules/square

with test_tabs

type Pointer = mouse | finger

// Pixels from the square's corner.
data Pixel { x: F64, y: F64 }

// A path that the browser reports only at these stones, such as "A5 G5".
fn path_over(tab: BrowserTab, names: Str) -> List<Pixel> {
  whole = tab.bounding_box(css(".stones"))
  names.words().list().map(name => {
    box = tab.bounding_box(stone(name))
    Pixel { x: box.x - whole.x + box.width / 4.0, y: box.y - whole.y + box.height / 4.0 }
  })
}

// Presses at the start of a path, moves along it, and is still held at its end.
fn hold(tab: BrowserTab, path: [Pixel], pointer: Pointer = :mouse) {
  for i, at in path {
    match pointer {
      :mouse => {
        tab.point_at(css(".stones"), at.x, at.y)
        if i == 0 { tab.pointer_down() }
      }
      :finger if i == 0 => tab.finger_down(css(".stones"), at.x, at.y)
      :finger => tab.finger_move(css(".stones"), at.x, at.y)
    }
  }
}

fn drag(tab: BrowserTab, path: [Pixel], pointer: Pointer = :mouse) {
  hold(tab, path, pointer: pointer)
  if pointer == :mouse { tab.pointer_up() } else { tab.finger_up() }
}

// The stones that aren't bare.
fn taken(tab: BrowserTab) -> Text {
  List
    .filled_by(square.stone_count, place => square.name(place))
    .filter(name => label(tab, name) != "{name}: bare")
    .join(" ")
}

test "a drag from a bare stone writes, and one from a sign only rewrites" {
  tab = open_park()
  drag(tab, path_over(tab, "C3 D3 E3 F3"))
  wait(8s)
  expect text(tab, "#onlookers") == "9 onlookers"
  drag(tab, path_over(tab, "C3 C4 D4 D3"))
  wait(10s)
  expect text(tab, "#onlookers") == "9 onlookers"
    and text(tab, ".written") == "written 5×|written 0×"
}

test "a drag that comes back to its first stone doesn't write it twice" {
  tab = open_park()
  hold(tab, path_over(tab, "D4 D3"))
  wait(3s)
  tab.point_at(stone("D4"), 20.0, 20.0)
  tab.pointer_up()
  wait(4s)
  expect text(tab, "#water") == "4,045 ml"
}

// The page after a gesture with the brush, and then after the same one with the cloth.
fn write_and_wipe(tab: BrowserTab, gesture: fn()) -> List<Text> {
  ["1", "c"].map(tool => {
    tab.press(tool)
    gesture()

    // This clears the line about the stone that's pointed at.
    for target in [stone("A1"), css("h1")] { tab.hover(target) }
    tab.screen()
  })
}

test "a drag does just what one click on each of its stones would, and leaves them usable" {
  set_time_limit(120s)  // It reads the whole page after each of four gestures.
  names = each("D4", "D4 D3 C3", "D4 D3 C3 C4 D4", "D4 D3 C3 D3")
  pointer = each(Pointer.mouse, Pointer.finger)
  tab = open_park()
  tab.click("Pause")
  dragged = write_and_wipe(tab, () => drag(tab, path_over(tab, names), pointer: pointer))
  tab.press_in(stone("D4"), "enter")
  expect text(tab, ".caption").starts_with("There's nothing to wipe there.")
  clicked = write_and_wipe(tab, () => {
    for name in Set.of(names.words().list()) { tab.click(stone(name)) }
  })

  expect dragged == clicked
}

test "a drag that's let go outside the square is over" {
  tab = open_park()
  hold(tab, path_over(tab, "C3 D3"))
  tab.point_at(css("h1"), 5.0, 5.0)
  tab.pointer_up()
  tab.hover(stone("E5"))
  expect label(tab, "D3") == "D3: Gather, planned" and label(tab, "E5") == "E5: bare"
  tab.click(stone("E5"))
  expect label(tab, "E5") == "E5: Gather, planned"
}

test "a finger drags over stones on a phone" {
  tab = open_park()
  tab.resize(360, 700)
  drag(tab, path_over(tab, "D5 D4 D3"), pointer: :finger)
  wait(7s)
  expect text(tab, "#onlookers") == "9 onlookers"
}

test "a pinch presses no stone" {
  tab = open_park()
  tab.finger_down(stone("C3"), 20.0, 20.0)
  tab.finger_down(stone("D4"), 20.0, 20.0, finger: 2)
  tab.finger_move(stone("E5"), 20.0, 20.0, finger: 2)
  for finger in [1, 2] { tab.finger_up(finger: finger) }
  expect ["C3", "D4", "E5"].map(name => label(tab, name)) == ["C3: bare", "D4: bare", "E5: bare"]
}

test "a drag over faint signs wipes them with the cloth, and asks for signs with the brush" {
  (key, state) = each(("c", "bare"), ("2", "Spring, planned"))
  tab = follow_short_page()
  press_keys(tab, "p {key}")
  drag(tab, path_over(tab, "D3 C3 C4"), pointer: :finger)
  for name in ["D3", "C3", "C4"] { expect label(tab, name) == "{name}: {state}" }
  expect tab.count(css(".complaint")) == 0
}

test "on a small phone, a tap or a drag writes over signs, and the drag leaves the gaps" {
  (width, height) = each((360, 640), (640, 360))
  tab = open_with([], touch_screen: (width, height))
  for name in ["C3", "E3", "D5"] { tab.tap(stone(name)) }
  wait(8s)
  for target in ["Write over", css("#sign-spring"), stone("D5")] { tab.tap(target) }
  drag(tab, path_over(tab, "C3 D3 E3"), pointer: :finger)
  wait(9s)
  expect ["C3", "E3", "D5"].all(name => works(tab, name, "Spring"))
  expect label(tab, "D3") == "D3: bare"
}

test "a drag from under leaves plans bare stones, and a drag never changes a planned sign" {
  tab = open_park()
  tab.click("Pause")
  drag(tab, path_over(tab, "A4 G4"))
  expect ["C4", "D4", "E4"].all(name => label(tab, name) == "{name}: Gather, planned")
  expect tab.count(css(".complaint")) == 0
  tab.click(css("#sign-spring"))
  drag(tab, path_over(tab, "D4 D5"))
  expect ["D4", "D5"].map(name => label(tab, name)) == ["D4: Gather, planned", "D5: bare"]
  drag(tab, path_over(tab, "D3 D5"))
  expect ["D3", "D4", "D5"].map(name => label(tab, name))
    == ["D3: Spring, planned", "D4: Gather, planned", "D5: Spring, planned"]
}

test "a drag does nothing under a dialog that opens during it" {
  tab = open_later(8, 3000)
  tab.click("Pause")
  hold(tab, path_over(tab, "A5 B5"))
  tab.press("b")
  tab.point_at(css(".sheet"), 200.0, 200.0)
  tab.pointer_up()
  tab.press("escape")
  expect taken(tab) == "A5 B5"
}

const fifth_row = ["A5", "B5", "C5", "D5", "E5", "F5", "G5"]

test "a jump along a row plans each of its stones, and she writes them in that order" {
  names = if each(true, false) { fifth_row.list() } else { fifth_row.reversed() }
  tab = open_later(8, 3000)
  tab.click("Pause")
  drag(tab, path_over(tab, "{names[0]} {names[6]}"))
  expect taken(tab) == "A5 B5 C5 D5 E5 F5 G5"
  expect names.all(name => label(tab, name) == "{name}: Gather, planned")
  tab.click("Pause")
  pass(tab, 10s)
  for button in ["Copybook", "Keep today's arrangement"] { tab.click(button) }
  expect page_shown(tab) == List.filled_by(7, i => "{i + 1} Gather {names[i]}").join(", ")
}

test "a jump from a sign rewrites the signs on its way and leaves the gaps, and the cloth wipes them" {
  tab = open_later(8, 3000)
  write(tab, :gather, ["A5", "C5", "G5"])
  pass(tab, 5s)
  tab.click("Pause")
  drag(tab, path_over(tab, "A5 G5"))
  tab.click("Pause")
  pass(tab, 5s)
  expect taken(tab) == "A5 C5 G5" and text(tab, "#sign-gather .written") == "written 3,006×"
  for button in ["Pause", "Cloth"] { tab.click(button) }
  drag(tab, path_over(tab, "A5 G5"))
  expect taken(tab) == ""
}

// Signs on every other stone of three rows, and then the keys that choose what a drag does.
fn open_checkered(browser: Str, keys: Str) -> BrowserTab {
  signs = "A3 C3 E3 G3 B4 D4 F4 A5 C5 E5 G5".words().list().map(name => (name, Kind.gather))
  tab = open_with([(other_visit, part_before(8, 3000))], browser: browser)
  store_book(tab, book_of(signs))
  tab.set_frame_rate(1)
  tab.press("f")
  pass(tab, 12s)
  press_keys(tab, "f p {keys}")
  tab
}

// What the page shows each second while she works through the requests.
fn aftermath(tab: BrowserTab) -> List<Text> {
  tab.press("p")
  List.filled_by(8, _ => {
    wait(1s)
    tab.texts(css(".panel")).join("")
      + tab.screen().lines().filter(it => it.contains("[A1")).join("")
  })
}

test "a quick drag by mouse or finger does what a slow one does, with any tool and on any path" {
  set_time_limit(240s)  // It paints three tabs, and one drag has 48 moves.
  (seed, keys, start) = each((1, "2", "D3"), (2, "2", "D4"), (3, "o 2", "C5"), (4, "c", "E3"))
  var rng = random.new(seed)
  var outcomes = List<List<Text>>(), path = List<Pixel>()
  for pace in ["slow", "mouse", "finger"] {
    tab = open_checkered(pace, keys)
    if path.is_empty() { path = drawn_path(tab, start, edit rng) }
    match pace {
      "slow" => drag(tab, in_small_steps(path))
      "mouse" => drag(tab, path)
      else => drag(tab, path, pointer: :finger)
    }

    outcomes.push(aftermath(tab))
    tab.close()
  }

  expect outcomes[1] == outcomes[0] and outcomes[2] == outcomes[0]
}

// From a stone, out past the square's right side, back past its left, and then to somewhere on it.
fn drawn_path(tab: BrowserTab, start: Str, edit rng: random.Rng) -> List<Pixel> {
  size = tab.bounding_box(css(".stones")).width
  path_over(tab, start) + [
    Pixel { x: size + 100.0, y: size * (0.25 + 0.5 * rng.float()) },
    Pixel { x: -100.0, y: size * (0.25 + 0.5 * rng.float()) },
    Pixel { x: size * rng.float(), y: size * rng.float() },
  ]
}

// The same path, with sixteen moves for each of its legs.
fn in_small_steps(path: [Pixel]) -> List<Pixel> {
  var steps: List<Pixel> = [path[0]]
  for leg in 1..path.size {
    (from, to) = (path[leg - 1], path[leg])
    for move in 1..=16 {
      share = F64(move) / 16.0
      steps.push(Pixel { x: from.x + (to.x - from.x) * share, y: from.y + (to.y - from.y) * share })
    }
  }

  steps
}

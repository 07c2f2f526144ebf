// Page tests that read the canvas back.
import test_tabs { BrowserTab, TestColor, css, wait }
import ./playing { label, open_later, open_park, press_keys, stone, store_book, works, write }
import ./rules/fixtures { book_of }
import ./rules/kinds { Kind }
import ./scene/crowd
import ./scene/layout

with test_tabs

// The color under a stone's button, at a point in the stone's own 104 units. Going by the button
// also checks that the buttons lie over the stones that they stand for.
fn color(tab: BrowserTab, name: Str, x: F64, y: F64) -> TestColor {
  (button, canvas) = (tab.bounding_box(stone(name)), tab.bounding_box(css("canvas")))
  scale = button.width / 104.0
  tab.color_at(css("canvas"), button.x - canvas.x + x * scale, button.y - canvas.y + y * scale)
}

// The pointer tints the stones that it's over, so it's moved away.
fn write_and_leave(tab: BrowserTab, kind: Kind, names: [Str]) {
  write(tab, kind, names)
  tab.hover(css("h1"))
}

// Whether each of Gather's three strokes is darker than bare stone.
fn strokes_shown(tab: BrowserTab, name: Str) -> List<Bool> {
  bare = color(tab, name, 52.0, 14.0).g
  [(24.0, 39.0), (81.0, 39.0), (53.0, 45.0)].map(((x, y)) => color(tab, name, x, y).g < bare - 20)
}

test "strokes appear on the stone that was clicked, and vanish one at a time" {
  set_time_limit(120s)  // It paints a sign's whole life.
  tab = open_park()
  wait(1s)
  expect strokes_shown(tab, "E3") == [false, false, false]
  write_and_leave(tab, :gather, ["E3", "C4"])
  wait(6s)
  expect strokes_shown(tab, "E3") == [true, true, true]
  expect strokes_shown(tab, "C5") == [false, false, false]
  wait(33s)
  expect label(tab, "E3") == "E3: Gather, stopped"
  expect strokes_shown(tab, "E3") == [false, true, true]
  wait(4.5s)
  expect strokes_shown(tab, "E3") == [false, false, true]
  wait(5s)
  expect strokes_shown(tab, "E3") == [false, false, false]
}

test "a gauge is as long as the time that's left, and turns red near the end" {
  set_time_limit(120s)  // It paints a sign's whole life.
  tab = open_park()
  write_and_leave(tab, :spring, ["D4"])
  expect test_tabs.becomes_true(40s, () => label(tab, "D4") == "D4: Spring, dries in 20 s")
  (filled, empty) = (color(tab, "D4", 46.0, 94.5), color(tab, "D4", 60.0, 94.5))
  expect filled.b > filled.r + 60 and empty.b < empty.r
  wait(15s)
  for urgent in [color(tab, "D4", 15.0, 94.5), color(tab, "D4", 3.5, 70.0)] {
    expect urgent.r > urgent.b + 80
  }
}

test "shade is painted around a Canopy and no further" {
  tab = open_later(1, 6)
  wait(1s)
  before = ["D4", "E4"].map(name => color(tab, name, 8.0, 97.0).r)
  write_and_leave(tab, :canopy, ["C3"])
  wait(4s)
  after = ["D4", "E4"].map(name => color(tab, name, 8.0, 97.0).r)
  expect after[0] < before[0] - 15 and (after[1] - before[1]).abs() < 5
}

test "the bucket's level and the sun's place follow the day" {
  tab = open_later(1, 300)
  tab.set_frame_rate(1)
  write(tab, :crane, ["D4"])
  wait(19s)

  // That leaves 3,200 of 5,000 ml, a tenth of the way through a day of 180 seconds.
  level = tab.bounding_box(css(".level")).height / tab.bounding_box(css(".bucket")).height
  expect (level - 0.64).abs() < 0.01
  (sun, track) = (tab.bounding_box(css(".sun")), tab.bounding_box(css(".track")))
  expect ((sun.x + sun.width / 2.0 - track.x) / track.width - 0.1).abs() < 0.01
}

// Whether each of the first six onlookers' legs are in the picture.
fn onlookers_shown(tab: BrowserTab) -> List<Bool> {
  scale = tab.bounding_box(css("canvas")).width / layout.width
  crowd.spots[..6].map(feet => {
    tab.color_at(css("canvas"), (feet.x + 3.0) * scale, (feet.y - 6.0) * scale).g < 120
  })
}

test "a Gather brings three people to the square, and they leave when it's wiped" {
  tab = open_park()
  write(tab, :gather, ["D4"])
  wait(6s)
  expect onlookers_shown(tab) == [true, true, true, false, false, false]
  tab.click("Cloth")
  tab.click(stone("D4"))
  wait(4s)
  expect not onlookers_shown(tab).has(true)
}

test "an open entry is a faint tint, unlike a request, and goes when Follow is switched off" {
  tab = open_park()
  store_book(tab, book_of([("C3", :spring), ("E3", :spring)]))
  press_keys(tab, "p f")
  write_and_leave(tab, :spring, ["C3"])
  wait(0.5s)

  // This point is in Spring's first stroke.
  (asked, faint) = (color(tab, "C3", 57.0, 60.0), color(tab, "E3", 57.0, 60.0))
  bare = color(tab, "E5", 57.0, 60.0)
  expect faint.b > faint.r + 15 and bare.r - 80 < faint.r < bare.r - 25 and asked.r > bare.r
  tab.press("f")
  wait(0.5s)
  expect (color(tab, "E3", 57.0, 60.0).r - bare.r).abs() < 15
}

test "a sign that's to come is a badge, and none of its ink shows until the old sign is cleared" {
  set_time_limit(120s)  // It reads the canvas back many times.
  tab = open_park()
  write_and_leave(tab, :gather, ["D4"])
  wait(5s)
  press_keys(tab, "p o")
  write_and_leave(tab, :spring, ["D4"])
  wait(0.5s)
  badge = color(tab, "D4", 79.0, 86.0)
  expect badge.b > badge.r + 100 and strokes_shown(tab, "D4") == [true, true, true]

  // This point is early in Spring's first stroke, and in none of Gather's.
  bare = color(tab, "D4", 52.0, 24.0).g
  tab.press("p")
  wait(0.5s)
  expect color(tab, "D4", 27.0, 55.0).g < bare - 60
  expect works(tab, "D4", "Gather") and color(tab, "D4", 52.0, 24.0).g > bare - 20
  wait(2s)
  expect color(tab, "D4", 52.0, 24.0).g < bare - 60
  expect color(tab, "D4", 27.0, 55.0).g > bare - 20
    and color(tab, "D4", 79.0, 86.0).r > badge.r + 100
}

test "with Write over on, pointing at a sign shows what the chosen one would touch" {
  tab = open_later(1, 6)
  write(tab, :gather, ["D4"])
  wait(3s)
  press_keys(tab, "p 3")
  wait(0.5s)
  before = color(tab, "C5", 20.0, 80.0).r
  tab.press("o")
  wait(0.5s)
  expect color(tab, "C5", 20.0, 80.0).r < before - 15
}

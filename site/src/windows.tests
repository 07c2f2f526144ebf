// Page tests of what fits in a small window.
import random
import test_tabs { BrowserTab, css }
import ./playing {
  is_inside, label, open_later, open_park, open_touch_screen, open_with, stone, window,
}

with test_tabs

const small_windows = [(640, 280), (568, 260), (640, 360), (683, 500), (360, 260)]

// The stage cuts off whatever is outside it.
fn shows_whole_square(tab: BrowserTab, width: Int, height: Int) -> Bool {
  (stage, stones) = (tab.bounding_box(css(".stage")), tab.bounding_boxes(css(".stones button")))
  stones.size == 49
    and stones.all(box => is_inside(box, stage) and is_inside(box, window(width, height)))
    and stones.all(box => box.width >= 24.0 and box.height >= 24.0)
}

test "a small window shows the whole square, and its corners can be tapped" {
  set_time_limit(120s)
  (width, height) = small_windows[each(0..small_windows.size)]
  tab = open_touch_screen(8, 3000, width, height)
  expect shows_whole_square(tab, width, height)
  tab.tap("Pause")
  for name in ["A1", "G1", "A7", "G7"] {
    tab.tap(stone(name))
    expect label(tab, name) == "{name}: Gather, planned"
  }
}

test "the sun and the shower are apart at dawn in a small window" {
  set_time_limit(120s)
  tab = open_touch_screen(3, 0, 360, 640)
  for (width, height) in small_windows[..] + [(667, 375), (360, 640)] {
    tab.resize(width, height)
    expect not tab.bounding_box(css(".sun")).overlaps(tab.bounding_box(css(".shower")))
  }
}

// These have the least size, and each side of the sizes at which the layout changes.
const widths = [360, 450, 568, 660, 661, 760, 872, 900, 901, 1280, 2560]
const heights = [260, 288, 340, 400, 500, 501, 528, 720, 1400]

test "any window from 360 by 260 shows every stone, and the sun apart from the shower" {
  set_time_limit(600s)

  // A touch screen has larger buttons, and a later day a longer heading.
  tab = if each(true, false) {
    open_touch_screen(1004, 3000, 360, 260)
  } else {
    open_later(3, 3000)
  }

  tab.set_frame_rate(1)
  var rng = random.new(1)
  sizes = widths.flat_map(width => heights.map(height => (width, height)))
    + List.filled_by(40, _ => (360 + rng.below(700), 260 + rng.below(500)))
  for (width, height) in sizes {
    tab.resize(width, height)
    expect shows_whole_square(tab, width, height)
    expect not tab.overflows_horizontally(css("html"))
    (sun, shower) = (tab.bounding_box(css(".sun")), tab.bounding_box(css(".shower")))
    expect not sun.overlaps(shower)
    for other in [".weather small", "#time-left", "header .buttons", ".stones"] {
      box = tab.bounding_box(css(other))
      expect not box.overlaps(sun) and not box.overlaps(shower)
    }

    // This fails if anything lies over the stone.
    for name in ["A1", "G7"] { tab.point_at(stone(name), 12.0, 12.0) }
    tab.point_at(css("h1"), 2.0, 2.0)
  }
}

test "the square's width follows from the window's size" {
  tab = open_park()
  for (width, height, expected) in [
    (360, 260, 169.0), (360, 640, 293.0), (640, 280, 170.0), (683, 500, 316.0), (844, 390, 286.0),
    (1280, 800, 499.0),
  ] {
    tab.resize(width, height)
    expect tab.bounding_box(css(".stones")).width.round() == expected
  }
}

test "the tools are large enough to tap on a small phone" {
  (width, height) = each((360, 640), (640, 360))
  tab = open_with([], touch_screen: (width, height))
  expect not tab.overflows_horizontally(css("html"))
  expect tab.bounding_boxes(css(".tools button"))
    .all(box => box.width >= 44.0 and box.height >= 44.0)
}

// Page tests of what fits in a small window.
import test_tabs { BrowserTab, css }
import ./playing { is_inside, label, open_touch_screen, stone, window }

with test_tabs

const small_windows = [(640, 280), (568, 260), (640, 360), (683, 500), (360, 260)]

// The stage cuts off whatever is outside it.
fn shows_whole_square(tab: BrowserTab, width: Int, height: Int) -> Bool {
  (stage, stones) = (tab.bounding_box(css(".stage")), tab.bounding_boxes(css(".stones button")))
  stones.size == 49
    and stones.all(box => is_inside(box, stage) and is_inside(box, window(width, height)))
    and stones.all(box => box.width >= 24.0 and box.height >= 24.0)
}

test "a small window shows the whole square, and its corners can be tapped" {
  set_time_limit(120s)
  (width, height) = small_windows[each(0..small_windows.size)]
  tab = open_touch_screen(8, 3000, width, height)
  expect shows_whole_square(tab, width, height)
  tab.tap("Pause")
  for name in ["A1", "G1", "A7", "G7"] {
    tab.tap(stone(name))
    expect label(tab, name) == "{name}: Gather, planned"
  }
}

test "the sun and the shower are apart at dawn in a small window" {
  set_time_limit(120s)
  tab = open_touch_screen(3, 0, 360, 640)
  for (width, height) in small_windows[..] + [(667, 375), (360, 640)] {
    tab.resize(width, height)
    expect not tab.bounding_box(css(".sun")).overlaps(tab.bounding_box(css(".shower")))
  }
}

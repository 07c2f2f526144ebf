// Page tests of where the notices lie.
import test_tabs { BoundingBox, css, wait }
import ./playing { open_later, stone }

with test_tabs

fn is_inside(box: BoundingBox, outer: BoundingBox) -> Bool {
  outer.x <= box.x
    and box.x + box.width <= outer.x + outer.width
    and outer.y <= box.y
    and box.y + box.height <= outer.y + outer.height
}

fn window(width: Int, height: Int) -> BoundingBox {
  BoundingBox { x: 0.0, y: 0.0, width: F64(width), height: F64(height) }
}

test "the notice about Crane can be read without scrolling, and covers no stone" {
  set_time_limit(120s)
  tab = open_later(1, 299)
  tab.click(stone("D4"))
  wait(2s)
  expect tab.has_text(css(".toast"), "You've learned Crane.")
  for (width, height) in [(844, 390), (390, 800), (360, 700), (1280, 800)] {
    tab.resize(width, height)
    notice = tab.bounding_box(css(".toast"))
    expect not notice.overlaps(tab.bounding_box(css(".stones")))
    expect is_inside(notice, window(width, height))
      and is_inside(notice, tab.bounding_box(css(".toasts")))
  }
}

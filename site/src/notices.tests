// Page tests of where the notices lie.
import test_tabs { css, wait }
import ./playing { is_inside, open_later, open_saved, stone, store_diary, window }

with test_tabs

test "the notice about Crane can be read without scrolling, and covers no stone" {
  set_time_limit(120s)
  tab = open_later(1, 299)
  tab.click(stone("D4"))
  wait(2s)
  expect tab.has_text(css(".toast"), "You've learned Crane.")
  for (width, height) in [(844, 390), (390, 800), (360, 700), (1280, 800)] {
    tab.resize(width, height)
    notice = tab.bounding_box(css(".toast"))
    expect not notice.overlaps(tab.bounding_box(css(".stones")))
    expect is_inside(notice, window(width, height))
      and is_inside(notice, tab.bounding_box(css(".toasts")))
  }
}

test "no notice covers a stone in any window, however many there are and wherever it's scrolled" {
  set_time_limit(120s)
  is_crowded = each(false, true)
  tab = open_saved("not a diary")
  tab.set_frame_rate(1)
  if is_crowded { store_diary(tab, 1, 300) }
  expect tab.count(css(".toast")) == if is_crowded { 4 } else { 1 }

  // Some of these are on either side of a size at which the layout changes.
  for width in [360, 402, 568, 660, 661, 844, 1280, 2560] {
    for height in [320, 390, 500, 528, 700, 1400] {
      tab.resize(width, height)
      for distance in [2000.0, -2000.0] {
        tab.scroll_by(css("html"), 0.0, distance)
        (stones, list) = (tab.bounding_box(css(".stones")), tab.bounding_box(css(".toasts")))
        notices = tab.bounding_boxes(css(".toast"))
        expect notices.all(notice => not notice.overlaps(stones))
        expect is_inside(list, window(width, height))
          and notices.any(notice => is_inside(notice, list))
      }
    }
  }
}

test "the notice about a damaged copybook covers none of its stones" {
  set_time_limit(120s)
  tab = open_later(1, 0)
  tab.set_frame_rate(1)
  tab.store(:local, "copybook", "not a copybook")
  tab.press("b")
  for (width, height) in [
    (360, 640), (390, 800), (568, 320), (844, 390), (820, 1100), (1280, 720),
  ] {
    tab.resize(width, height)
    sheet = tab.bounding_box(css(".sheet"))
    expect is_inside(sheet, window(width, height))
      and not tab.bounding_box(css(".toast")).overlaps(sheet)
  }
}

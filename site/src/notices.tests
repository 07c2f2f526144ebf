// Page tests of where the notices lie.
import test_tabs { css, wait }
import ./playing { is_inside, open_later, open_saved, save_in_other_tab, stone, window }

with test_tabs

test "the notice about Crane can be read without scrolling, and covers no stone" {
  set_time_limit(120s)
  tab = open_later(1, 299)
  tab.click(stone("D4"))
  wait(2s)
  expect tab.has_text(css(".toast"), "You've learned Crane.")
  for (width, height) in [(844, 390), (390, 800), (360, 700), (1280, 800)] {
    tab.resize(width, height)
    notice = tab.bounding_box(css(".toast"))
    expect not notice.overlaps(tab.bounding_box(css(".stones")))
    expect is_inside(notice, window(width, height))
      and is_inside(notice, tab.bounding_box(css(".toasts")))
  }
}

test "no notice covers a stone in any window, however many there are and wherever it's scrolled" {
  set_time_limit(120s)
  is_crowded = each(false, true)
  tab = open_saved("not a diary")
  tab.set_frame_rate(1)
  if is_crowded { save_in_other_tab(tab, 1, 300) }
  expect tab.count(css(".toast")) == if is_crowded { 4 } else { 1 }

  // Some of these are on either side of a size at which the layout changes.
  for width in [360, 402, 568, 660, 661, 844, 1280, 2560] {
    for height in [320, 390, 500, 528, 700, 1400] {
      tab.resize(width, height)
      for distance in [2000.0, -2000.0] {
        tab.scroll_by(css("html"), 0.0, distance)
        (stones, list) = (tab.bounding_box(css(".stones")), tab.bounding_box(css(".toasts")))
        notices = tab.bounding_boxes(css(".toast"))
        expect notices.all(notice => not notice.overlaps(stones))
        expect is_inside(list, window(width, height))
          and notices.any(notice => is_inside(notice, list))
      }
    }
  }
}

test "the notice about a damaged copybook covers none of its stones" {
  set_time_limit(120s)
  tab = open_later(1, 0)
  tab.set_frame_rate(1)
  tab.store(:local, "copybook", "not a copybook")
  tab.press("b")
  for (width, height) in [
    (360, 640), (390, 800), (568, 320), (844, 390), (820, 1100), (1280, 720),
  ] {
    tab.resize(width, height)
    sheet = tab.bounding_box(css(".sheet"))
    expect is_inside(sheet, window(width, height))
      and not tab.bounding_box(css(".toast")).overlaps(sheet)
  }
}

test "the notice that a save has failed covers no stone, and can be dismissed" {
  set_time_limit(120s)
  tab = open_later(8, 3000)
  tab.set_frame_rate(1)
  tab.set_storage_full(true)
  tab.press_in(stone("D4"), "enter")
  wait(2s)
  notice = css("[role=alert]", showing: "Your changes couldn't be saved on this device.")
  for (width, height) in [(667, 375), (640, 280), (360, 640), (661, 260), (1280, 800), (360, 260)] {
    tab.resize(width, height)
    box = tab.bounding_box(notice)
    expect is_inside(box, window(width, height))
      and not box.overlaps(tab.bounding_box(css(".stones")))
  }

  tab.click("Dismiss")
  expect tab.count(notice) == 0
}

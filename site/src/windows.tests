// Page tests of what fits where, in windows of every size: the square, the controls, the evening
// and the notices.
import random
import test_tabs { BoundingBox, BrowserTab, css, wait }
import ./playing {
  end_day, entry, is_evening, label, open_later, open_park, open_saved, open_touch_screen,
  open_with, page_shown, pass, press_keys, save_in_other_tab, stone, text, works, write,
}
import ./rules/kinds { Kind }
import ./rules/square

with test_tabs

const small_windows = [(640, 280), (568, 260), (640, 360), (683, 500), (360, 260)]

fn is_inside(box: BoundingBox, outer: BoundingBox) -> Bool {
  outer.x <= box.x
    and box.x + box.width <= outer.x + outer.width
    and outer.y <= box.y
    and box.y + box.height <= outer.y + outer.height
}

fn window(width: Int, height: Int) -> BoundingBox {
  BoundingBox { x: 0.0, y: 0.0, width: F64(width), height: F64(height) }
}

// The stage cuts off whatever is outside it.
fn shows_whole_square(tab: BrowserTab, width: Int, height: Int) -> Bool {
  (stage, stones) = (tab.bounding_box(css(".stage")), tab.bounding_boxes(css(".stones button")))
  stones.size == 49
    and stones.all(box => is_inside(box, stage) and is_inside(box, window(width, height)))
    and stones.all(box => box.width >= 24.0 and box.height >= 24.0)
}

test "a small window shows the whole square, and its corners can be tapped" {
  (width, height) = small_windows[each(0..small_windows.size)]
  tab = open_touch_screen(8, 3000, width, height)
  expect shows_whole_square(tab, width, height)
  tab.tap("Pause")
  for name in ["A1", "G1", "A7", "G7"] {
    tab.tap(stone(name))
    expect label(tab, name) == "{name}: Gather, planned"
  }
}

test "the sun and the shower are apart at dawn in a small window" {
  tab = open_touch_screen(3, 0, 360, 640)
  for (width, height) in small_windows[..] + [(667, 375), (360, 640)] {
    tab.resize(width, height)
    expect not tab.bounding_box(css(".sun")).overlaps(tab.bounding_box(css(".shower")))
  }
}

// These have the least size, and each side of the sizes at which the layout changes.
const widths = [360, 450, 568, 660, 661, 760, 872, 900, 901, 1280, 2560]
const heights = [260, 288, 340, 400, 500, 501, 528, 720, 1400]

test "any window from 360 by 260 shows every stone, and the sun apart from the shower" {
  set_time_limit(600s)  // It lays the page out in 139 windows.

  // A touch screen has larger buttons, and a later day a longer heading.
  tab = if each(true, false) {
    open_touch_screen(1004, 3000, 360, 260)
  } else {
    open_later(3, 3000)
  }

  tab.set_frame_rate(1)
  var rng = random.new(1)
  sizes = widths.flat_map(width => heights.map(height => (width, height)))
    + List.filled_by(40, _ => (360 + rng.below(700), 260 + rng.below(500)))
  for (width, height) in sizes {
    tab.resize(width, height)
    expect shows_whole_square(tab, width, height)
    expect not tab.overflows_horizontally(css("html"))
    (sun, shower) = (tab.bounding_box(css(".sun")), tab.bounding_box(css(".shower")))
    expect not sun.overlaps(shower)
    for other in [".weather small", "#time-left", "header .buttons", ".stones"] {
      box = tab.bounding_box(css(other))
      expect not box.overlaps(sun) and not box.overlaps(shower)
    }

    // This fails if anything lies over the stone.
    for name in ["A1", "G7"] { tab.point_at(stone(name), 12.0, 12.0) }
    tab.point_at(css("h1"), 2.0, 2.0)
  }
}

test "the square's width follows from the window's size" {
  tab = open_park()
  for (width, height, expected) in [
    (360, 260, 169.0), (360, 640, 293.0), (640, 280, 170.0), (683, 500, 316.0), (844, 390, 286.0),
    (1280, 800, 499.0),
  ] {
    tab.resize(width, height)
    expect tab.bounding_box(css(".stones")).width.round() == expected
  }
}

test "the whole square fits in the window" {
  tab = open_later(6, 300)
  for (width, height) in [(360, 700), (844, 390), (820, 1100), (910, 720), (2560, 1000)] {
    tab.resize(width, height)
    (stones, stage) = (tab.bounding_box(css(".stones")), tab.bounding_box(css(".stage")))
    expect not tab.overflows_horizontally(css("html"))
    expect 270.0 < stones.width <= min(stage.width, stage.height)
    expect stones.y + stones.height < F64(height)
  }
}

test "the tools are large enough to tap on a small phone" {
  (width, height) = each((360, 640), (640, 360))
  tab = open_with([], touch_screen: (width, height))
  expect not tab.overflows_horizontally(css("html"))
  expect tab.bounding_boxes(css(".tools button"))
    .all(box => box.width >= 44.0 and box.height >= 44.0)
}

test "a page can be planned, copied and followed by touch on a small phone" {
  (width, height) = each((360, 640), (640, 360))
  tab = open_with([], touch_screen: (width, height))
  tab.tap("Copybook")
  expect not tab.overflows_horizontally(css("html"))
    and not tab.overflows_horizontally(css("dialog"))
  expect tab.bounding_boxes(css(".sheet button"))
    .all(box => box.width >= 40.0 and box.height >= 40.0)
  for target in [
    entry("G7"), css("#plan-spring"), entry("E4"), entry("A1"), "Eraser", entry("G7"),
  ] {
    tab.tap(target)
  }

  for target in ["Mild", "Copy from…", "Everyday (2 entries)"] { tab.tap(target) }
  expect page_shown(tab) == "1 Spring E4, 2 Spring A1"
  for target in ["Close the copybook", "Follow"] { tab.tap(target) }
  wait(3s)
  expect works(tab, "E4", "Spring")
}

test "the diary fits a small phone" {
  tab = open_later(2, 0)
  tab.click(stone("D4"))
  end_day(tab)
  for button in ["Next morning", "Diary"] { tab.click(button) }
  tab.resize(360, 700)
  expect tab.bounding_box(css("table")).width < tab.bounding_box(css("dialog")).width
}

// Whether all of something shows in the evening's dialog, as it's scrolled now.
fn evening_shows(tab: BrowserTab, target: Str, width: Int, height: Int) -> Bool {
  box = tab.bounding_box(target)
  is_inside(box, tab.bounding_box(css("dialog"))) and is_inside(box, window(width, height))
}

fn shows_earnings(tab: BrowserTab, width: Int, height: Int) -> Bool {
  ["dialog h2", "#earned", ".pressed"].all(part => evening_shows(tab, css(part), width, height))
}

fn finish_signs(tab: BrowserTab, kinds: [Kind]) {
  for i, kind in kinds {
    write(tab, kind, [square.name(square.center + i - kinds.size / 2)])
  }

  pass(tab, 20s)
}

test "on a phone the evening opens at its applause and seal, and scrolls to Next morning" {
  (day_number, gathers, kind_count, width, height) =
    each((1, 0, 1, 667, 375), (8, 3000, 7, 360, 640))
  tab = open_touch_screen(day_number, gathers, width, height)
  finish_signs(tab, Kind.all[..kind_count])
  end_day(tab)
  expect is_evening(tab, day_number) and tab.count(css("dialog li")) == kind_count
  expect shows_earnings(tab, width, height)
  tab.scroll_by(css("dialog"), 0.0, 2000.0)
  expect evening_shows(tab, "Next morning", width, height)
  tab.tap("Next morning")
  expect text(tab, "header h2").starts_with("Day {day_number + 1} ")
}

test "in any window the longest evening opens at its top, stays there, and scrolls to its buttons" {
  set_time_limit(180s)  // It writes all seven signs on a full square.
  (width, height) = each((360, 260), (640, 280), (375, 553), (844, 340), (1280, 400))

  // Day 1's evening also points out the copybook.
  tab = open_touch_screen(1, 3000, width, height)
  finish_signs(tab, Kind.all)
  end_day(tab)
  expect shows_earnings(tab, width, height)
  top = tab.bounding_box(css("dialog h2"))
  press_keys(tab, "space enter b escape escape escape")
  wait(1s)
  expect tab.bounding_box(css("dialog h2")) == top

  tab.scroll_by(css("dialog"), 0.0, 2000.0)
  press_keys(tab, "escape escape escape")
  expect ["Open the copybook", "Next morning"].all(
    button => evening_shows(tab, button, width, height)
  )
}

test "the notice about Crane can be read without scrolling, and covers no stone" {
  tab = open_later(1, 299)
  tab.click(stone("D4"))
  wait(2s)
  expect tab.has_text(css(".toast"), "You've learned Crane.")
  for (width, height) in [(844, 390), (390, 800), (360, 700), (1280, 800)] {
    tab.resize(width, height)
    notice = tab.bounding_box(css(".toast"))
    expect not notice.overlaps(tab.bounding_box(css(".stones")))
    expect is_inside(notice, window(width, height))
      and is_inside(notice, tab.bounding_box(css(".toasts")))
  }
}

test "no notice covers a stone in any window, however many there are and wherever it's scrolled" {
  set_time_limit(120s)  // It lays the page out in 48 windows.
  is_crowded = each(false, true)
  tab = open_saved("not a diary")
  tab.set_frame_rate(1)
  if is_crowded { save_in_other_tab(tab, 1, 300) }
  expect tab.count(css(".toast")) == if is_crowded { 4 } else { 1 }

  // Some of these are on either side of a size at which the layout changes.
  for width in [360, 402, 568, 660, 661, 844, 1280, 2560] {
    for height in [320, 390, 500, 528, 700, 1400] {
      tab.resize(width, height)
      for distance in [2000.0, -2000.0] {
        tab.scroll_by(css("html"), 0.0, distance)
        (stones, list) = (tab.bounding_box(css(".stones")), tab.bounding_box(css(".toasts")))
        notices = tab.bounding_boxes(css(".toast"))
        expect notices.all(notice => not notice.overlaps(stones))
        expect is_inside(list, window(width, height))
          and notices.any(notice => is_inside(notice, list))
      }
    }
  }
}

test "the notice about a damaged copybook covers none of its stones" {
  tab = open_later(1, 0)
  tab.set_frame_rate(1)
  tab.store(:local, "copybook", "not a copybook")
  tab.press("b")
  for (width, height) in [
    (360, 640), (390, 800), (568, 320), (844, 390), (820, 1100), (1280, 720),
  ] {
    tab.resize(width, height)
    sheet = tab.bounding_box(css(".sheet"))
    expect is_inside(sheet, window(width, height))
      and not tab.bounding_box(css(".toast")).overlaps(sheet)
  }
}

test "the notice that a save has failed covers no stone, and can be dismissed" {
  tab = open_later(8, 3000)
  tab.set_frame_rate(1)
  tab.set_storage_full(true)
  tab.press_in(stone("D4"), "enter")
  wait(2s)
  notice = css("[role=alert]", showing: "Your changes couldn't be saved on this device.")
  for (width, height) in [(667, 375), (640, 280), (360, 640), (661, 260), (1280, 800), (360, 260)] {
    tab.resize(width, height)
    box = tab.bounding_box(notice)
    expect is_inside(box, window(width, height))
      and not box.overlaps(tab.bounding_box(css(".stones")))
  }

  tab.click("Dismiss")
  expect tab.count(notice) == 0
}

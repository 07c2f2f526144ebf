// Page tests of several tabs that share one save.
import json
import random
import test_tabs { BrowserTab, css, wait }
import ./playing {
  diary_keys, end_day, is_on, label, open_later, open_park, open_with, other_visit, pack_up,
  page_shown, part_before, plan, press_keys, save_in_other_tab, stone, store_book, swept_count,
  text, turn_to, write,
}
import ./rules/fixtures { book_of, layout }
import ./rules/kinds { Kind }
import ./rules/square

with test_tabs

test "a tab takes up another's save at once before its day begins, and otherwise the next morning" {
  tab = open_park()
  save_in_other_tab(tab, 2, 20, key: "diary/a")
  expect text(tab, "header h2") == "Day 2 Sunny" and swept_count(tab) == 13
  expect text(tab, "#sign-gather .written") == "written 20×"
  tab.click(stone("D4"))
  wait(3s)
  save_in_other_tab(tab, 2, 30, key: "diary/b")
  expect text(tab, "header h2") == "Day 2 Sunny"
  expect text(tab, "#sign-gather .written") == "written 21×"
  end_day(tab)
  tab.click("Next morning")
  expect text(tab, "header h2") == "Day 4 Breezy" and swept_count(tab) == 17
  expect text(tab, "#sign-gather .written") == "written 51×"
}

test "two tabs that play at once both add to the practice, and an idle one catches up" {
  set_time_limit(120s)  // It paints three tabs.
  (first, second, idle) = (open_park(), open_park(), open_park())
  write(first, :gather, ["D4"])
  wait(1s)
  write(second, :gather, ["D4", "D3"])
  wait(6s)
  expect text(idle, "#sign-gather .written") == "written 3×"
  first.reload()
  expect text(first, "#sign-gather .written") == "written 3×"
}

test "the forecast is right when two tabs have played the same day" {
  set_time_limit(120s)  // It paints two tabs.
  tabs = [open_park(), open_park()]
  for tab in tabs { tab.click(stone("D4")) }
  for tab in tabs { pack_up(tab) }

  wait(2s)
  expect text(tabs[1], "#forecast") == "Tomorrow: Showery"
  tabs[1].click("Next morning")
  expect text(tabs[1], "header h2") == "Day 3 Showery"
}

test "the morning is as the evening says, whatever another tab has saved and whenever" {
  ((day_number, gathers), delay) = (each((1, 0), (1, 60), (5, 400)), each(0s, 2s))
  key = each(other_visit, "diary")
  tab = open_with([(key, part_before(1, 10))])
  tab.click(stone("D4"))
  pack_up(tab)
  wait(delay)
  save_in_other_tab(tab, day_number, gathers, key: key)
  wait(2s - delay)
  (forecast, reach) = (text(tab, "#forecast"), text(tab, "#reach"))

  tab.click("Next morning")
  (weather, swept) = (text(tab, "header h2 small"), swept_count(tab))
  expect forecast == "Tomorrow: {weather}" and reach.starts_with("You'll have {swept} stones")
}

test "a tab stays paused while another finishes a sign" {
  (busy, paused) = (open_park(), open_park())
  busy.click(stone("D4"))
  paused.click("Pause")
  wait(3s)
  paused.click(stone("D4"))
  wait(1s)
  expect label(paused, "D4") == "D4: Gather, planned"
}

test "whatever is switched on outlasts another tab's save, and the clock's buttons last a day" {
  (has_begun, day_number) = (each(false, true), each(1, 4))
  tab = open_park()
  if has_begun { tab.click(stone("D4")) }
  press_keys(tab, "p h 2")
  save_in_other_tab(tab, day_number, 3)
  for button in ["Pause", "Hurry", css("#sign-spring")] { expect is_on(tab, button) }

  tab.click(stone("D3"))
  end_day(tab)
  tab.click("Next morning")
  for button in ["Pause", "Hurry"] { expect not is_on(tab, button) }
}

test "another tab's save switches Write over off only if it brings a new morning" {
  tab = open_later(1, 0)
  tab.press("o")
  save_in_other_tab(tab, 1, 1)
  expect is_on(tab, "Write over") and text(tab, "#sign-gather .written") == "written 1×"
  save_in_other_tab(tab, 2, 1)
  expect not is_on(tab, "Write over")
}

test "two tabs that edit different pages keep both edits, while a third saves practice" {
  set_time_limit(120s)  // It paints three tabs.
  (first, second, third) = (open_park(), open_park(), open_park())
  third.click(stone("D4"))
  for tab in [first, second] { tab.click("Copybook") }
  turn_to(second, "Gale")
  for name in ["C3", "D3"] {
    plan(first, [(name, :gather)])
    plan(second, [(name, :spring)])
    wait(1s)
  }

  third.reload()
  third.click("Copybook")
  expect page_shown(third) == "1 Gather C3, 2 Gather D3"
  turn_to(third, "Gale")
  expect page_shown(third) == "1 Spring C3, 2 Spring D3"
  expect text(third, "#sign-gather .written") == "written 1×"
}

test "an edit keeps another tab's that this one hasn't heard of yet" {
  tab = open_park()
  tab.click("Copybook")
  turn_to(tab, "Gale")
  store_book(tab, book_of([("E4", :spring)]), is_heard: false)
  plan(tab, [("D4", :gather)])
  expect page_shown(tab) == "1 Gather D4"
  turn_to(tab, "Everyday")
  expect page_shown(tab) == "1 Spring E4"
}

test "signs that there was no room for are saved with the next, whatever another tab has saved" {
  tab = open_park()
  tab.set_storage_full(true)
  tab.click(stone("D4"))
  wait(3s)
  expect tab.has_text(css("body"), "Your changes couldn't be saved on this device.")
  tab.set_storage_full(false)
  save_in_other_tab(tab, 1, 5)
  tab.click(stone("D3"))
  wait(3s)
  tab.reload()
  expect text(tab, "#sign-gather .written") == "written 7×"
}

// A real tab works on its own copy of the storage, and hears of the others' writes a little later.
// So below, each has a browser to itself, and hears nothing until `exchange`.
type Tabs { all: List<BrowserTab>, agreed: Map<Text, Text> }

fn open_tabs(count: Int, stored: [(Str, Text)]) -> Tabs {
  all = List.filled_by(count, i => open_with(stored, browser: "copy {i}"))
  for tab in all { tab.set_frame_rate(1) }
  Tabs { all, agreed: Map.of(stored, ((key, value)) => ("{key}", value)) }
}

// Of two writes to one key, the later tab's stands.
fn Tabs.exchange(edit self) {
  var written = Map<Text, Text?>()
  for tab in @all {
    for key in tab.stored_keys(:local) + @agreed.keys() {
      value = tab.stored(:local, key)
      if value != @agreed.get(key) { written[key] = value }
    }
  }

  for key, value in written {
    if value is some(kept) { @agreed[key] = kept } else { _ = @agreed.swap_remove(key) }
    for tab in @all { tab.store(:local, key, value) }
  }
}

// A part with four days, whose lines have no `order`.
fn old_save(counts: Str) -> Text {
  line = `{"weather":"mild","applause":900,"signs_finished":5}`
  `{"practice":{"counts":[` + counts + `]},"days":[` + List.filled(4, line).join(",") + "]}"
}

test "two tabs that each finish a Gather at the same instant add two to an old save" {
  var tabs = open_tabs(2, [("diary", old_save(`["gather",500]`))])
  for tab in tabs.all {
    expect text(tab, "header h2") == "Day 5 Overcast" and tab.count(css(".toast")) == 0
    expect text(tab, "#sign-gather .written") == "written 500×"
    tab.click(stone("D4"))
  }

  wait(3s)
  tabs.exchange()
  for tab in tabs.all {
    tab.reload()
    expect text(tab, "#sign-gather .written") == "written 502×"
    tab.close()
  }

  later = open_with([], browser: "copy 0")
  expect text(later, "#sign-gather .written") == "written 502×" and later.count(css(".toast")) == 0
}

test "a tab that mends another's damaged part costs it none of the signs that it saves meanwhile" {
  var tabs = open_tabs(2, [])
  tabs.all[0].click(stone("D4"))
  wait(3s)
  key = diary_keys(tabs.all[0])[0]
  tabs.all[0].store(:local, key, "not a diary")
  tabs.exchange()
  for tab in tabs.all { tab.click(stone("D3")) }
  wait(3s)
  tabs.exchange()
  tabs.all[1].reload()
  expect text(tabs.all[1], "#sign-gather .written") == "written 3×"
}

// The whole layout, from the middle outward.
fn full_book() -> Text {
  places = List
    .filled_by(square.stone_count, place => place)
    .sorted_by(place => square.steps(square.center, place))
  names = places.map(place => square.name(place))
  json.encode(book_of(List.filled_by(places.size, i => (names[i][..], layout[places[i]]))))
}

test "two hidden tabs that follow a full page save both days and all 326 signs" {
  set_time_limit(120s)  // It plays two whole days on a full square.
  counts = Kind.all.map(kind => "[\"{kind.name}\",300]").join(",")
  var tabs = open_tabs(2, [("diary", old_save(counts)), ("copybook", full_book())])
  for tab in tabs.all {
    tab.press("f")
    tab.hide()
    wait(9s)
  }

  // Chromium wakes its hidden tabs together, once a minute.
  for _ in 0..4 {
    wait(1m)
    tabs.exchange()
  }

  tab = tabs.all[0]
  tab.show()
  for _ in 0..2 {
    tab.reload()
    expect text(tab, "header h2") == "Day 7 Gale" and tab.count(css(".toast")) == 0
    expect text(tab, ".written").replace("written ", "") == "324×|338×|338×|348×|392×|332×|354×"
    tab.click("Diary")
    expect text(tab, "tbody tr > :nth-child(3)") == "163|163|5|5|5|5"
  }
}

// What a tab does between two exchanges.
data Turn { gathers: Int where 0 <= it <= 2, ends_day: Bool, reloads: Bool }

// Returns the signs in the day that it ended, if it did. `signs_today` counts those so far.
fn play_turn(tab: BrowserTab, turn: Turn, edit signs_today: Int) -> Int? {
  for _ in 0..turn.gathers {
    tab.click(stone("D4"))
    wait(2s)
    signs_today += 1
  }

  ended = if turn.ends_day and signs_today > 0 { some(signs_today) } else { none }
  if ended is not none { end_day(tab) }

  if turn.reloads { tab.reload() } else if ended is not none { tab.click("Next morning") }
  if turn.reloads or ended is not none { signs_today = 0 }
  ended
}

test "every sign and day is saved once and in order, whatever three tabs do unheard" {
  set_time_limit(180s)  // It paints three tabs through four rounds.
  var rng = random.new(each(1..=3))
  var tabs = open_tabs(3, [("diary", old_save(`["gather",500]`))])
  var gathers = 500, signs_today = [0, 0, 0], days_by_round = List<List<Int>>()
  for _ in 0..4 {
    var days = List<Int>()
    for i, tab in tabs.all {
      turn = Turn { gathers: rng.below(3), ends_day: rng.below(2) == 0, reloads: rng.below(4) == 0 }
      gathers += turn.gathers
      if play_turn(tab, turn, edit signs_today[i]) is some(signs) { days.push(signs) }
    }

    days_by_round.push(days)
    tabs.exchange()
  }

  for tab in tabs.all {
    tab.reload()
    expect text(tab, "#sign-gather .written") == "written {gathers}×"
    expect tab.count(css(".toast")) == 0
    tab.click("Diary")
    var listed = tab.texts(css("tbody tr > :nth-child(3)")).filter_map(it => it.to_int()).reversed()

    // Days of one round ended unheard, so they may come in any order.
    for days in [[5, 5, 5, 5]] + days_by_round {
      expect listed.size >= days.size and listed[..days.size].sorted() == days.sorted()
      listed.remove_range(0, days.size)
    }

    expect listed.is_empty()
  }
}

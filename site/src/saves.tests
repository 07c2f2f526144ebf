// Page tests of reading a save, which may have been damaged.
import json
import test_tabs { BrowserTab, css, wait }
import ./playing {
  diary_keys, is_evening, open_park, open_saved, open_with, pack_up, page_shown, part_text, pass,
  plan, stone, store_book, swept_count, text, write,
}
import ./rules/diary { Line }
import ./rules/fixtures { book_of, short_page }

with test_tabs

const sound_part = `{"practice": {"counts": [["gather", 500]]}, "days": []}`

const broken_line = `{"practice": {"counts": [["gather", 500]]}, "days": [{"weather": "mild"}, {"weather": "sunny", "applause": 900, "signs_finished": 5}]}`

const huge_count =
  `{"practice": {"counts": [["gather", 9223372036854775807], ["spring", 1]]}, "days": []}`

const negative_count = `{"practice": {"counts": [["gather", -60], ["spring", 20]]}, "days": []}`

const about_diary = "Your saved diary was damaged. What could be read is kept."
const about_practice = "Your saved practice was damaged. What could be read is kept."
const about_copybook = "Your saved copybook was damaged. What could be read is kept."

const about_neither =
  "Neither your saved practice nor your diary could be read, so both start again."

fn notices(tab: BrowserTab) -> Text { text(tab, ".toast[data-kind=warning] > :not(button)") }

test "a broken diary line costs only that line" {
  tab = open_saved(broken_line)
  expect text(tab, "header h2") == "Day 2 Sunny"
  expect text(tab, "#sign-gather :is(.written, .cost)") == "written 500×|194 ml"
  expect notices(tab) == about_diary
  tab.click("Diary")
  expect text(tab, "tbody :is(th, td)") == "1|Sunny|5|900"
  tab.press("escape")

  tab.click(stone("D4"))
  wait(2s)
  tab.reload()
  expect text(tab, "#sign-gather .written") == "written 501×" and notices(tab) == ""
  expect tab.stored(:local, "diary.replaced") == broken_line
}

test "a count that's too large is read as a billion, and the day can be played" {
  tab = open_saved(huge_count)
  expect text(tab, "header h2") == "Day 1 Mild" and swept_count(tab) == 49
  expect text(tab, "#sign-gather :is(.written, .cost)") == "written 1,000,000,000×|160 ml"
  expect text(tab, "#sign-spring .written") == "written 1×" and notices(tab) == about_practice
  tab.click(stone("D4"))
  pass(tab, 5m)
  wait(2s)
  expect is_evening(tab, 1) and text(tab, "dialog li strong") == "Gather +1"
}

test "a negative count is read as 0, and the others stay" {
  tab = open_saved(negative_count)
  expect text(tab, "#sign-gather :is(.written, .cost)") == "written 0×|480 ml"
  expect text(tab, "#sign-spring :is(.written, .cost)") == "written 20×|450 ml"
  expect notices(tab) == about_practice
}

test "a damaged count makes no sign dearer" {
  tab = open_saved(`{"practice": {"counts": [["gather", -60]]}}`)
  expect text(tab, "#sign-gather .cost") == "480 ml"
}

test "text that can't be read at all starts a new game, and is kept" {
  tab = open_saved("not a diary")
  expect text(tab, "header h2") == "Day 1 Mild" and text(tab, ".written") == "written 0×|written 0×"
  expect notices(tab) == about_neither
  tab.click(stone("D4"))
  wait(3s)
  expect tab.stored(:local, "diary.unread") == "not a diary"
}

test "a first visit has no notice" { expect open_park().count(css(".toast")) == 0 }

test "the notice names both parts, and stays through a save and a night until it's dismissed" {
  tab = open_saved(broken_line.replace("500", "-1"))
  tab.click(stone("D4"))
  wait(3s)
  pack_up(tab)
  wait(30s)
  tab.click("Next morning")
  expect notices(tab) == "Your saved practice and diary were damaged. What could be read is kept."
  tab.click("Dismiss")
  tab.click(stone("D4"))
  wait(3s)
  expect tab.count(css(".toast")) == 0
}

test "damage that comes while the page is open is told once, and its text outlasts later saves" {
  (save, notice, key) = each(
    (broken_line, about_diary, "diary.replaced"),
    (broken_line.replace(`"mild"}`, `"mi`), about_diary, "diary.replaced"),
    (huge_count, about_practice, "diary.replaced"),
    (negative_count, about_practice, "diary.replaced"),
    ("not a diary", about_neither, "diary.unread"),
  )
  tab = open_park()
  write(tab, :gather, ["D4"])
  write(tab, :spring, ["D3"])
  is_heard = each(true, false)
  tab.store(:local, "diary", save, is_heard: is_heard)
  if is_heard { expect notices(tab) == notice }
  pass(tab, 6s)
  expect notices(tab) == notice
  tab.reload()
  expect notices(tab) == "" and tab.stored(:local, key) == save
}

test "damage to what a visit saved is told until the next save, and costs no other entry" {
  is_over = each(false, true)
  tab = open_saved(sound_part)
  write(tab, :gather, ["D4"])
  write(tab, :spring, ["D3"])
  wait(4s)
  if is_over { tab.reload() }
  key = diary_keys(tab)[1]
  damaged = (tab.stored(:local, key) else panic("it's listed")).replace("spring", "sprung")
  tab.store(:local, key, damaged)
  expect notices(tab) == about_practice
  if is_over {
    tab.reload()
    expect notices(tab) == about_practice
  }

  write(tab, :gather, ["C4"])
  wait(2s)
  tab.reload()
  expect notices(tab) == "" and text(tab, ".written").starts_with("written 502×|written 0×")
  expect tab.stored(:local, if is_over { key } else { "{key}.replaced" }) == damaged
}

test "an open page saves again all that has become unreadable, however often that happens" {
  tab = open_saved(broken_line.replace(`{"weather": "mild"}, `, ""))
  for target in [stone("D4"), "Hurry"] { tab.click(target) }
  wait(1s)
  pack_up(tab)
  tab.reload()
  for ruin in ["first ruin", "second ruin"] {
    for key in diary_keys(tab).filter(key => not key.contains(".unread")) {
      tab.store(:local, key, ruin)
    }

    expect notices(tab) != ""
    tab.click(stone("D4"))
    wait(2s)
    tab.reload()
    expect notices(tab) == "" and text(tab, "header h2") == "Day 3 Showery"
  }

  expect text(tab, "#sign-gather .written") == "written 503×"
  expect tab.stored(:local, "diary.unread") == "first ruin"
  expect tab.stored(:local, "diary.unread.2") == "second ruin"
}

test "a part that's ruined again as soon as it's mended is still saved again" {
  tab = open_saved(`{"days": []}`)
  tab.store(:local, "diary/another", `{"practice": {"counts": [["gather", 500]]}}`)
  for key in ["diary/another", "diary/another.mended"] {
    tab.store(:local, key, "not a diary")
    tab.click(stone("D4"))
    wait(2s)
  }

  tab.reload()
  expect text(tab, "#sign-gather .written") == "written 502×" and notices(tab) == ""
}

test "a part that can't be read at all isn't said to cost the rest of the save" {
  tab = open_saved(sound_part)
  tab.store(:local, "diary/another", "not a diary")
  tab.reload()
  expect notices(tab) == "Your saved practice and diary were damaged. What could be read is kept."
  expect text(tab, "#sign-gather .written") == "written 500×"
}

test "the largest numbers that a diary line can hold stop nothing" {
  most = "{Int.max_value()}"
  tab = open_saved(broken_line.replace("900", most).replace(": 5}", ": {most}\}"))
  tab.click("Diary")
  expect text(tab, "tbody :is(th, td)") == "1|Sunny|{most}|9,223,372,036,854,775,807"
}

test "a damaged entry of the copybook costs only that entry, and is told of until the next save" {
  tab = open_saved(sound_part)
  tab.click("Copybook")
  plan(tab, short_page)
  sound = tab.stored(:local, "copybook") else panic("the page has been saved")
  damaged = sound.replace(`"A1"`, each(`"A9"`, `"A1`))
  tab.store(:local, "copybook", damaged, is_heard: false)
  tab.reload()
  expect notices(tab) == about_copybook and text(tab, "#sign-gather .written") == "written 500×"
  tab.click("Copybook")
  expect page_shown(tab) == "1 Gather D4, 2 Spring D3, 3 Gather C4"

  tab.reload()
  expect notices(tab) == about_copybook
  tab.click(stone("D4"))
  wait(2s)
  tab.reload()
  expect notices(tab) == "" and tab.stored(:local, "copybook.replaced") == damaged
  tab.click("Copybook")
  expect page_shown(tab) == "1 Gather D4, 2 Spring D3, 3 Gather C4"
}

test "damage to the copybook while it's open is told once, and its text outlasts later edits" {
  is_heard = each(true, false)
  tab = open_park()
  tab.click("Copybook")
  tab.store(:local, "copybook", "not a copybook", is_heard: is_heard)
  if is_heard { expect notices(tab) == about_copybook }
  plan(tab, [("D4", :gather), ("C4", :gather)])
  expect notices(tab) == about_copybook and page_shown(tab) == "1 Gather D4, 2 Gather C4"
  expect tab.stored(:local, "copybook.replaced") == "not a copybook"
}

test "a diary that can't be read costs no page of the copybook" {
  tab = open_saved("not a diary")
  store_book(tab, book_of([("E4", :spring)]))
  tab.reload()
  tab.click("Copybook")
  expect notices(tab) == about_neither and page_shown(tab) == "1 Spring E4"
}

test "a save's parts add up, with their days in order, and the copies beside them don't count" {
  day = Line { weather: :mild, applause: 900, signs_finished: 5 }
  tab = open_with([
    ("diary", part_text(500, [day])),
    ("diary/a", part_text(20, [Line { ..day, weather: :showery, applause: 3000, order: 2 }])),
    ("diary/b", part_text(7, [Line { ..day, weather: :sunny, applause: 1200, order: 1 }])),
    ("diary.replaced", part_text(1000, [])),
    ("diary/a.replaced", part_text(1000, [])),
    ("diary/b.mended", part_text(1000, [])),
  ])
  expect text(tab, "header h2") == "Day 4 Breezy" and tab.count(css(".toast")) == 0
  expect text(tab, "#sign-gather .written") == "written 527×"
  tab.click("Diary")
  expect text(tab, "tbody :is(th, td)") == "3|Showery|5|3,000|2|Sunny|5|1,200|1|Mild|5|900"
}

test "saving a day with no finished sign mends both the diary and the copybook" {
  diary_text = `{"practice": {"counts": [["gather", 500], ["spring", -1]]}, "days": []}`
  book_text =
    json.encode(book_of([("D4", :gather), ("G7", :gather), ("C4", :spring)])).replace("G7", "H9")
  tab = open_with([("diary", diary_text), ("copybook", book_text)])
  expect notices(tab) == "{about_copybook}|{about_practice}"
  for target in ["Pause", stone("D4")] { tab.click(target) }
  pack_up(tab)
  tab.reload()
  expect text(tab, "header h2") == "Day 2 Sunny" and tab.count(css(".toast")) == 0
  expect text(tab, "#sign-gather .written") == "written 500×"
  tab.click("Copybook")
  expect page_shown(tab) == "1 Gather D4, 2 Spring C4"
  expect tab.stored(:local, "diary.replaced") == diary_text
  expect tab.stored(:local, "copybook.replaced") == book_text
}

// Keeps practice and the diary in the browser, in the parts that rules/save.stet describes.
import json
import page
import storage
import widgets/toasts
import ./rules/diary { Diary }
import ./rules/salvage
import ./rules/save { Part }
import ./words

pub helper saved_diary(on.outside_change) {
  var own_key = save.visit_key(page.uuid())

  // Before it saves over damaged text, the slot copies that as `mend` does.
  live own = storage.slot(@own_key, Diary {}, from_text: readable_part)
  live other_tabs = storage.watch(save.old_key, on.outside_change: hear_other_tab())

  var parts = stored_parts(Map())
  live counted = save.counted_keys(@parts)
  live other_keys = @counted.filter(key => not key.starts_with(@own_key))

  // The slot also has what the browser has had no room for.
  pub live value = diary.sum(@other_keys.map(key => @parts[key].kept) + [@own.value])

  task check_first_save { report_damage(Map()) }

  pub fn add(change: pure fn(edit Diary)) {
    read_again()
    damaged = @other_keys.filter(key => @parts[key].is_damaged())
    for key in damaged { mend(@parts[key]) }

    // A tab doesn't hear of its own writes.
    if not damaged.is_empty() { read_again() }
    @own.change(change)

    // Another tab may have mended this one's part, which is now sound again.
    _ = Storage.set(:local, save.mended_key(@own_key), none)
  }

  pub fn read_again() {
    before = @parts
    @parts = stored_parts(before)
    report_damage(before)
  }

  fn hear_other_tab() {
    read_again()
    on.outside_change()
  }

  fn report_damage(told: Map<Text, Part>) {
    is_news =
      @counted.any(key => @parts[key].is_damaged() and @parts[key].text != told.get(key)?.text)
    if is_news and words.damage(@counted.map(key => @parts[key])) is some(notice) {
      toasts.show(notice, kind: :warning, duration: 0s)
    }
  }
}

fn readable_part(text: Str) -> Diary? { salvage.read(text)?.diary }

fn stored_parts(known: Map<Text, Part>) -> Map<Text, Part> {
  var parts = Map<Text, Part>()
  for key in Storage.keys(:local).filter(key => save.is_part_key(key)) {
    text = Storage.get(:local, key) else continue
    if known.get(key) is some(part) {
      parts[key] = if part.text == text { part } else { Part(key, text, before: part.kept) }
    } else {
      parts[key] = Part(key, text)
    }
  }

  parts
}

// This adds nothing to the part, so it does no harm if two tabs do it at once.
fn mend(part: Part) {
  if save.is_visit_key(part.key) {
    _ = Storage.set(:local, save.mended_key(part.key), json.encode(part.kept))
  } else {
    _ = Storage.set(:local, key_for_copy(part), part.text)
    _ = Storage.set(:local, part.key, json.encode(part.kept))
  }
}

// Text that can't be read at all may hold a whole save, so one such copy never replaces another.
fn key_for_copy(part: Part) -> Text {
  if part.found is not none { return "{part.key}.replaced" }
  var key = "{part.key}.unread", number = 1
  while Storage.get(:local, key) is some(text) and text != part.text {
    number += 1
    key = "{part.key}.unread.{number}"
  }

  key
}

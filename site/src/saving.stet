// Keeps the diary and the copybook in the browser, under the keys that rules/save.stet gives. Each
// keeps what it can read of damaged text, tells the player once, and is mended at the next save.
import json
import page
import storage
import widgets/toasts
import ./rules/copybook { Copybook }
import ./rules/diary { Diary }
import ./rules/salvage
import ./rules/save { Part }
import ./words

pub helper saved_diary(on.outside_change) {
  var own_key = save.visit_key(page.uuid())

  // Before it saves over damaged text, the slot copies that as `mend_part` does.
  live own = storage.slot(@own_key, Diary {}, from_text: readable_part)
  live other_tabs = storage.watch(save.diary_prefix, on.outside_change: hear_other_tab())

  var parts = stored_parts(Map())
  live counted = save.counted_keys(@parts)
  live other_keys = @counted.filter(key => not key.starts_with(@own_key))

  // The slot also has what the browser has had no room for.
  pub live value = diary.sum(@other_keys.map(key => @parts[key].kept) + [@own.value])

  task check_first_save { report_damage(Map()) }

  pub fn add(change: pure fn(edit Diary)) {
    read_again()
    mend()
    @own.change(change)

    // Another tab may have mended this one's part, which is now sound again.
    _ = Storage.set(:local, save.mended_key(@own_key), none)
  }

  pub fn read_again() {
    before = @parts
    @parts = stored_parts(before)
    report_damage(before)
  }

  fn mend() {
    damaged = @other_keys.filter(key => @parts[key].is_damaged())
    for key in damaged { mend_part(@parts[key]) }

    // A tab doesn't hear of its own writes.
    if not damaged.is_empty() { read_again() }
  }

  fn hear_other_tab() {
    read_again()
    on.outside_change()
  }

  fn report_damage(told: Map<Text, Part>) {
    is_news =
      @counted.any(key => @parts[key].is_damaged() and @parts[key].text != told.get(key)?.text)
    if is_news and words.diary_damage(@counted.map(key => @parts[key])) is some(notice) {
      warn(notice)
    }
  }
}

// The copybook's text as it was last looked at.
data CheckedBook { text: Text, needs_mending: Bool }

pub helper saved_copybook() {
  live slot = storage.slot(save.book_key, Copybook(), from_text: readable_book)

  // The slot doesn't tell of new text that gives the same value, so this watches the text itself.
  live other_tabs = storage.watch(save.book_key, on.outside_change: report_damage())

  var checked: CheckedBook? = none

  pub live value = @slot.value

  task check_first_save { report_damage() }

  pub fn change(make_change: pure fn(edit Copybook)) {
    report_damage()
    @slot.change(make_change)
  }

  pub fn read_again() { @slot.read_again() }

  // The slot saves only what has changed, so without this a player who never edits a page again
  // would be told of the damage on every load.
  pub fn mend() {
    if @checked?.needs_mending != true { return }
    if edit @checked is some(latest) { latest.needs_mending = false }
    text = Storage.get(:local, save.book_key) else return
    found = salvage.read_copybook(text)
    if found.is_damaged {
      save_over(save.book_key, text, save.replaced_key(save.book_key), json.encode(found.book))
    }
  }

  fn report_damage() {
    text = Storage.get(:local, save.book_key) else return
    if text == @checked?.text { return }
    is_damaged = salvage.read_copybook(text).is_damaged
    @checked = CheckedBook { text, needs_mending: is_damaged }
    if is_damaged { warn(words.book_damage) }
  }
}

fn readable_part(text: Str) -> Diary? { salvage.read_diary(text)?.diary }

fn readable_book(text: Str) -> Copybook? { salvage.read_copybook(text).book }

// The notice stays until it's dismissed.
fn warn(notice: Str) { toasts.show(notice, kind: :warning, duration: 0s) }

fn save_over(key: Str, damaged: Str, copy_key: Str, mended: Str) {
  _ = Storage.set(:local, copy_key, damaged)
  _ = Storage.set(:local, key, mended)
}

fn stored_parts(known: Map<Text, Part>) -> Map<Text, Part> {
  var parts = Map<Text, Part>()
  for key in Storage.keys(:local).filter(key => save.is_part_key(key)) {
    text = Storage.get(:local, key) else continue
    if known.get(key) is some(part) {
      parts[key] = if part.text == text { part } else { Part(key, text, before: part.kept) }
    } else {
      parts[key] = Part(key, text)
    }
  }

  parts
}

// This adds nothing to the part, so it does no harm if two tabs do it at once.
fn mend_part(part: Part) {
  if save.is_visit_key(part.key) {
    _ = Storage.set(:local, save.mended_key(part.key), json.encode(part.kept))
  } else {
    save_over(part.key, part.text, key_for_copy(part), json.encode(part.kept))
  }
}

// Text that can't be read at all may hold a whole save, so one such copy never replaces another.
fn key_for_copy(part: Part) -> Text {
  if part.found is not none { return save.replaced_key(part.key) }
  var number = 1
  while Storage.get(:local, save.unread_key(part.key, number)) is some(text) and text != part.text {
    number += 1
  }

  save.unread_key(part.key, number)
}

// The keys that a save is kept under. Practice and the diary are in parts, which add up. A browser
// can't lock its storage, so of two tabs that wrote one key together, one would lose. So each visit
// adds only to a part of its own.
import ./diary { Diary }
import ./salvage { DiarySalvage }

// The key of every part begins with this, and so does that of every copy of one.
pub const diary_prefix = "diary"

// A browser may have a part here that belongs to no visit. It counts, but no tab adds to it.
const ownerless_key = "diary"

// The copybook has a key of its own, so that a tab which is saving practice can't undo an edit.
pub const book_key = "copybook"

pub fn visit_key(visit: Str) -> Text { "{diary_prefix}/{visit}" }

// A visit may still be going on, so another tab can't mend its part in place, and uses this key.
pub fn mended_key(key: Str) -> Text { "{key}.mended" }

// Damaged text is copied here before it's saved over. Stet's slots use this name and the next too.
pub fn replaced_key(key: Str) -> Text { "{key}.replaced" }

// Text that can't be read at all is copied to one of these, which are numbered from 1.
pub fn unread_key(key: Str, number: Int) -> Text {
  if number == 1 { "{key}.unread" } else { "{key}.unread.{number}" }
}

// A visit's id has no dot. So a key with one is a copy, such as "diary/ID.replaced", which would
// count that visit's signs twice if it were taken for a part of its own.
pub fn is_visit_key(key: Str) -> Bool { key.starts_with(visit_key("")) and not key.has('.') }

pub fn is_part_key(key: Str) -> Bool {
  key == ownerless_key or is_visit_key(key.strip_suffix(mended_key("")) else key)
}

expect is_visit_key("diary/a") and not is_visit_key("diary")
expect not is_visit_key(replaced_key("diary/a")) and not is_visit_key(unread_key("diary/a", 2))
expect is_part_key(mended_key("diary/a")) and not is_part_key(replaced_key("diary"))

// `kept` is what could be read of the text, or if nothing could, what the part held before.
pub data Part { key: Text, text: Text, found: DiarySalvage?, kept: Diary }

pub fn Part.new(key: Str, text: Str, before: Diary = Diary {}) -> Part {
  found = salvage.read_diary(text)
  Part { key, text, found, kept: found?.diary else before }
}

pub fn Part.is_practice_damaged(self) -> Bool { @found?.is_practice_damaged else true }

pub fn Part.is_diary_damaged(self) -> Bool { @found?.is_diary_damaged else true }

pub fn Part.is_damaged(self) -> Bool { @is_practice_damaged() or @is_diary_damaged() }

// The keys of the parts that count. A mended part counts in place of its visit's damaged one.
pub fn counted_keys(parts: Map<Text, Part>) -> List<Text> {
  var keys = List<Text>()
  for key, part in parts {
    if key != ownerless_key and not is_visit_key(key) { continue }
    keys.push(if part.is_damaged() and parts.has(mended_key(key)) { mended_key(key) } else { key })
  }

  keys
}

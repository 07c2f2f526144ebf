// A save is kept in parts, which add up. A browser can't lock its storage, so of two tabs that
// wrote one key together, one would lose. So each visit adds only to a part of its own.
import ./diary { Diary }
import ./salvage { Salvage }

// This had the whole save before there were parts, and no tab adds to it now.
pub const old_key = "diary"

pub fn visit_key(visit: Str) -> Text { "{old_key}/{visit}" }

// A visit may still be going on, so another tab can't mend its part in place, and uses this key.
pub fn mended_key(key: Str) -> Text { "{key}.mended" }

pub fn is_visit_key(key: Str) -> Bool { key.starts_with(visit_key("")) and not key.has('.') }

pub fn is_part_key(key: Str) -> Bool {
  key == old_key or is_visit_key(key.strip_suffix(mended_key("")) else key)
}

// `kept` is what could be read of the text, or if nothing could, what the part held before.
pub data Part { key: Text, text: Text, found: Salvage?, kept: Diary }

pub fn Part.new(key: Str, text: Str, before: Diary = Diary {}) -> Part {
  found = salvage.read(text)
  Part { key, text, found, kept: found?.diary else before }
}

pub fn Part.is_practice_damaged(self) -> Bool { @found?.is_practice_damaged else true }

pub fn Part.is_diary_damaged(self) -> Bool { @found?.is_diary_damaged else true }

pub fn Part.is_damaged(self) -> Bool { @is_practice_damaged() or @is_diary_damaged() }

// The keys of the parts that count. A mended part counts in place of its visit's damaged one.
pub fn counted_keys(parts: Map<Text, Part>) -> List<Text> {
  var keys = List<Text>()
  for key, part in parts {
    if key != old_key and not is_visit_key(key) { continue }
    keys.push(if part.is_damaged() and parts.has(mended_key(key)) { mended_key(key) } else { key })
  }

  keys
}

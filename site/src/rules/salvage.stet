// Reads a save that may have been damaged, and keeps all of it that can be read.
import json { Json, RawJson }
import ./copybook { Copybook }
import ./diary { Diary, Line, count_limit }
import ./kinds { Kind }
import ./practice { Practice }

pub data DiarySalvage {
  diary: Diary,
  is_practice_damaged: Bool = false,
  is_diary_damaged: Bool = false,
}

pub data BookSalvage { book: Copybook, is_damaged: Bool = false }

// Returns none if nothing can be read.
pub fn read_diary(text: Str) -> DiarySalvage? {
  // The harm to rule out is a save that stops the page, here or when its counts are added up.
  claim never panics
  claim if result is some(found) {
    every kind: Kind { found.diary.practice.count(kind) <= 1_000_000_000 }
  }

  if read_sound(text) is some(whole) { return DiarySalvage { diary: whole } }
  (counts, lines) = lists_in(text)
  (practice, is_exact) = read_counts(counts else scraps(text, '[', ']'))
  days = (lines else scraps(text, '{', '}')).filter_map(read_line)
  if counts is none and lines is none and practice == Practice() and days.is_empty() { return none }
  DiarySalvage {
    diary: Diary { practice, days },
    is_practice_damaged: counts is none or not is_exact,
    is_diary_damaged: lines?.size != days.size,
  }
}

// If nothing can be read, the copybook is empty.
pub fn read_copybook(text: Str) -> BookSalvage {
  claim never panics

  if json.try_decode<Copybook>(text) is some(whole) { return BookSalvage { book: whole } }
  entries =
    scraps(text, '{', '}').filter_map(scrap => json.try_decode<copybook.SavedEntry>(scrap.text()))
  BookSalvage { book: copybook.from_saved(entries), is_damaged: true }
}

fn read_sound(text: Str) -> Diary? {
  whole = json.decode_strict<Diary>(text) catch _ { return none }
  is_within_limit = Kind.all.all(kind => whole.practice.count(kind) <= count_limit)
  if is_within_limit and whole.days.all(is_possible) { whole } else { none }
}

fn is_possible(line: Line) -> Bool { line.applause >= 0 and line.signs_finished >= 0 }

// A save and its two halves, with the counts and lines left unread.
data Outline is Json { practice: Counts = Counts { counts: [] }, days: List<RawJson> = [] }
data PracticePart is Json { practice: Counts }
data DiaryPart is Json { days: List<RawJson> }
data Counts is Json { counts: List<RawJson> }

// The list of counts and the list of diary lines. Either is none if it's broken.
fn lists_in(text: Str) -> (List<RawJson>?, List<RawJson>?) {
  // A part may be left out, unless there's an unknown name that might be its own, misspelled.
  outline: Outline? = json.decode_strict<Outline>(text) catch _ { none }
  if outline is some(whole) { return (whole.practice.counts, whole.days) }

  // One stray character spoils all of a JSON text, so each half is tried alone too.
  (front, back) = text.cut_text(`"days"`)
  practice =
    json.try_decode<PracticePart>(text) else json.try_decode<PracticePart>(front + `"days": []}`)
  lines =
    json.try_decode<DiaryPart>(text) else json.try_decode<DiaryPart>(`{"days"` + (back else ""))
  (practice?.practice.counts, lines?.days)
}

// What's left of a broken list: whatever is JSON between the innermost of these brackets.
fn scraps(text: Str, open: u8, close: u8) -> List<RawJson> {
  var found = List<RawJson>()
  for piece in text.split(open) {
    (inside, some(_)) = piece.cut(close) else continue
    if RawJson.read_json("{Char(open)}{inside}{Char(close)}") is some(scrap) { found.push(scrap) }
  }

  found
}

// Also says whether every count was taken as it's written. Of two for one kind, the higher stands.
fn read_counts(pairs: [RawJson]) -> (Practice, Bool) {
  var skill = Practice(), exact = Set<Kind>()
  for pair in pairs {
    (kind, number) = json.try_decode<(Kind, json.Number)>(pair.text()) else continue
    if number.compare(json.Number.from_int(count_limit)) == 1 {
      skill.raise_to(kind, count_limit)
    } else if whole_number(number) is some(count) and 0 <= count <= count_limit {
      skill.raise_to(kind, count)
      exact.add(kind)
    }
  }

  (skill, exact.size == pairs.size)
}

// This takes 500.0 and 5e2 too.
fn whole_number(number: json.Number) -> Int? {
  value = try number.float()
  if value == value.floor() { value.to_int() } else { none }
}

fn read_line(raw: RawJson) -> Line? {
  line = try json.try_decode<Line>(raw.text())
  if is_possible(line) { line } else { none }
}

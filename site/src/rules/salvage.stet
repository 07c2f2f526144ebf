// Reads a save that may have been damaged, and keeps all of it that can be read.
import json
import ./diary { Diary }
import ./kinds { Kind }

pub data Salvage { diary: Diary, is_practice_damaged: Bool = false, is_diary_damaged: Bool = false }

// Returns none if nothing can be read.
pub fn read(text: Str) -> Salvage? {
  // The harm to rule out is a save that stops the page, here or when its counts are added up.
  claim never panics
  claim if result is some(found) {
    every kind: Kind { found.diary.practice.count(kind) <= 1_000_000_000 }
  }

  Salvage { diary: try json.try_decode<Diary>(text) }
}

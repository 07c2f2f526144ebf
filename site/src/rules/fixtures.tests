import random
import ./copybook { Copybook, Page }
import ./game { Move }
import ./job { Placement }
import ./kinds { Kind }
import ./pavement { Pavement }
import ./practice { Practice }
import ./square { Place }

pub fn practiced(kind: Kind, times: Int) -> Practice {
  var skill = Practice()
  for _ in 0..times { skill.record(kind) }
  skill
}

// The stone with a name such as "D4".
pub fn at(name: Str) -> Place { Int(name[1] - '1') * square.side + Int(name[0] - 'A') }

// A pavement with these signs freshly written on it.
pub fn written(signs: [(Str, Kind)]) -> Pavement {
  var ground = Pavement()
  for (name, kind) in signs {
    for stroke in 0..kind.strokes { ground.wet(at(name), kind, stroke) }
  }

  ground
}

pub const short_page: List<(Str, Kind)> = [
  ("D4", :gather), ("A1", :gather), ("D3", :spring), ("C4", :gather),
]

// A copybook with these entries on Everyday.
pub fn book_of(entries: [(Str, Kind)]) -> Copybook {
  var book = Copybook()
  for (name, kind) in entries {
    book.apply(:everyday, :put(Placement { place: at(name), kind }))
  }

  book
}

pub fn listed(page: Page) -> Text {
  page.entries.map(entry => "{entry.kind.title} {square.name(entry.place)}").join(", ")
}

pub fn random_move(edit rng: random.Rng) -> Move {
  place = rng.below(square.stone_count)
  match rng.below(12) {
    0 | 1 => :wipe(place)
    2 => :fetch_water
    else => :ask(place, Kind.all[rng.below(Kind.all.size)])
  }
}

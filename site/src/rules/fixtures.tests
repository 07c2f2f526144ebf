import random
import ./game { Move }
import ./kinds { Kind }
import ./pavement { Pavement }
import ./practice { Practice }
import ./square { Place }

pub fn practiced(kind: Kind, times: Int) -> Practice {
  var skill = Practice()
  for _ in 0..times { skill.record(kind) }
  skill
}

// The stone with a name such as "D4".
pub fn at(name: Str) -> Place { Int(name[1] - '1') * square.side + Int(name[0] - 'A') }

// A pavement with these signs freshly written on it.
pub fn written(signs: [(Str, Kind)]) -> Pavement {
  var ground = Pavement()
  for (name, kind) in signs {
    for stroke in 0..kind.strokes { ground.wet(at(name), kind, stroke) }
  }

  ground
}

pub fn random_move(edit rng: random.Rng) -> Move {
  place = rng.below(square.stone_count)
  match rng.below(12) {
    0 | 1 => :wipe(place)
    2 => :fetch_water
    else => :ask(place, Kind.all[rng.below(Kind.all.size)])
  }
}

// What the tests of the rules share.
import random
import ./copybook { Copybook, Page }
import ./game { Game, Move }
import ./job { Placement }
import ./kinds { Kind }
import ./pavement { Pavement }
import ./practice { Practice }
import ./square { Place }
import ./units { ticks_per_second }

pub fn practiced(kind: Kind, times: Int) -> Practice {
  var skill = Practice()
  for _ in 0..times { skill.record(kind) }
  skill
}

// The stone with a name such as "D4".
pub fn at(name: Str) -> Place { Int(name[1] - '1') * square.side + Int(name[0] - 'A') }

// A pavement with these signs freshly written on it.
pub fn written(signs: [(Str, Kind)]) -> Pavement {
  var ground = Pavement()
  for (name, kind) in signs {
    for stroke in 0..kind.strokes { ground.wet(at(name), kind, stroke) }
  }

  ground
}

// A good arrangement of the whole square.
pub const layout: [Kind; square.stone_count] = [
  :gather, :echo, :crane, :hush, :spring, :echo, :gather,
  :echo, :canopy, :echo, :pupil, :crane, :canopy, :echo,
  :spring, :pupil, :spring, :gather, :echo, :pupil, :hush,
  :hush, :echo, :crane, :canopy, :pupil, :crane, :echo,
  :spring, :crane, :echo, :spring, :echo, :spring, :hush,
  :echo, :canopy, :pupil, :crane, :pupil, :canopy, :echo,
  :gather, :echo, :spring, :echo, :hush, :crane, :gather,
]

pub const short_page: List<(Str, Kind)> = [
  ("D4", :gather), ("A1", :gather), ("D3", :spring), ("C4", :gather),
]

// A copybook with these entries on Everyday.
pub fn book_of(entries: [(Str, Kind)]) -> Copybook {
  var book = Copybook()
  for (name, kind) in entries {
    book.apply(:everyday, :put(Placement { place: at(name), kind }))
  }

  book
}

fn named(signs: [Placement]) -> Text {
  signs.map(sign => "{sign.kind.title} {square.name(sign.place)}").join(", ")
}

// A page's entries, as in "Gather D4, Spring D3".
pub fn listed(page: Page) -> Text { named(page.entries) }

// A game in which these signs have just been asked for.
pub fn game_with(signs: [(Str, Kind)], day_number: Int = 1, gathers: Int = 0) -> Game {
  var played = Game(day_number, practiced(:gather, gathers))
  ask_for(edit played, signs)
  played
}

pub fn ask_for(edit played: Game, signs: [(Str, Kind)]) {
  for (name, kind) in signs { played.play(:ask(at(name), kind)) }
}

// Names the signs that were finished in these ticks, as `listed` does.
pub fn play_ticks(edit played: Game, ticks: Int, book: Copybook = Copybook()) -> Text {
  var finished = List<Placement>()
  for _ in 0..ticks { finished.append(played.tick(book: book)) }
  named(finished)
}

// The same, until the day is this many seconds old.
pub fn play_to(edit played: Game, seconds: Int, book: Copybook = Copybook()) -> Text {
  ticks = seconds * ticks_per_second - played.today.sky.tick
  play_ticks(edit played, ticks, book: book)
}

pub fn working(played: Game, name: Str) -> Kind? { played.today.ground.working(at(name)) }

pub fn gathers_and_springs(played: Game) -> (Int, Int) {
  (played.practice.count(:gather), played.practice.count(:spring))
}

pub fn random_move(edit rng: random.Rng) -> Move {
  place = rng.below(square.stone_count)
  match rng.below(12) {
    0 | 1 => :wipe(place)
    2 => :fetch_water
    else => :ask(place, Kind.all[rng.below(Kind.all.size)])
  }
}

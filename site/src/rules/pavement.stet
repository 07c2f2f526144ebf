// What's written on each stone.
import ./kinds { Kind }
import ./sign { DryingRate, Sign, fresh_water, has_dried }
import ./square { Place, stone_count }

pub type Pavement { pub readonly stones: List<Sign?> }
  claim @stones.size == stone_count

pub fn Pavement.new() -> Pavement {
  claim result.is_bare()

  Pavement { stones: List.filled(stone_count, none) }
}

pub fn Pavement.is_bare(self) -> Bool { @stones.all(stone => stone is none) }

pub fn Pavement.kind_at(self, place: Place) -> Kind? { @stones[place]?.kind }

// Whether writing `kind` on a stone would replace a sign of another kind.
pub fn Pavement.has_other_than(self, place: Place, kind: Kind) -> Bool {
  @kind_at(place) is some(there) and there != kind
}

// The kind of sign that's at work on a stone. Every effect in the game goes by this.
pub fn Pavement.working(self, place: Place) -> Kind? {
  claim match @stones[place] {
    some(sign) if every water in sign.strokes { water > 0 } => result == sign.kind
    else => result is none
  }

  if @stones[place] is some(sign) and sign.works() { sign.kind } else { none }
}

pub spec fn Pavement.is_same_except(self, other: Pavement, changed: Place) -> Bool {
  every place in 0..stone_count { place == changed or @stones[place] == other.stones[place] }
}

// The sign on a stone, if its last stroke is so new that it hasn't begun to dry.
pub spec fn Pavement.just_finished(self, place: Place) -> Kind? {
  sign = try @stones[place]
  if sign.last_water() == fresh_water(sign.kind.strokes - 1) { sign.kind } else { none }
}

pub spec fn Pavement.all_just_finished(self) -> [Kind?] {
  range_list(0, stone_count).map(place => @just_finished(place))
}

pub spec fn Pavement.has_begun_to_dry(self) -> Bool {
  every place in 0..stone_count { @just_finished(place) is none }
}

// Lays one stroke. If this kind of sign is already there, its other strokes stay as they are, and
// any other kind is cleared.
pub fn Pavement.wet(edit self, place: Place, kind: Kind, stroke: Size) {
  require stroke < kind.strokes
  claim @stones[place] is some(sign) and sign.kind == kind and every other, water in sign.strokes {
    other == stroke or water == 0 or (old self).kind_at(place) == kind
  }

  if @kind_at(place) != kind { @stones[place] = Sign(kind) }
  if edit @stones[place] is some(sign) { sign.wet(stroke) }
}

pub fn Pavement.dry(edit self, place: Place, rate: DryingRate) {
  claim has_dried(old @stones[place], @stones[place], rate)
  claim @is_same_except(old self, place)

  if edit @stones[place] is some(sign) {
    sign.dry(rate)
    if sign.is_gone() { @wipe(place) }
  }
}

pub fn Pavement.dry_all(edit self, rates: [DryingRate]) {
  require rates.size == stone_count
  claim every place, rate in rates { has_dried((old @stones)[place], @stones[place], rate) }
  claim @has_begun_to_dry()

  for place in 0..stone_count { @dry(place, rates[place]) }
}

pub fn Pavement.wipe(edit self, place: Place) { @stones[place] = none }

// One sign on the ground, and the water that's left in each of its strokes.
import ./kinds { Kind }

const first_stroke_water = 36_000

// The brush presses harder as it goes, so a sign fades in the order that it was written.
const extra_water_per_stroke = 4500

pub type Wetness = Int where it >= 0

// How much water each stroke loses in a tick.
pub type DryingRate = Int where it > 0

pub type Sign { pub readonly kind: Kind, pub readonly strokes: List<Wetness> }
  claim @strokes.size == @kind.strokes
  claim every stroke, water in @strokes { water <= fresh_water(stroke) }

// A sign of which no stroke has been written yet.
pub fn Sign.new(kind: Kind) -> Sign {
  claim result.kind == kind and not result.works()

  Sign { kind, strokes: List.filled(kind.strokes, 0) }
}

pub fn fresh_water(stroke: Size) -> Wetness { first_stroke_water + extra_water_per_stroke * stroke }

pub fn Sign.works(self) -> Bool {
  claim result == every stroke in 0..@kind.strokes { @strokes[stroke] > 0 }

  @strokes.all(water => water > 0)
}

pub spec fn Sign.last_water(self) -> Int { @strokes[@kind.strokes - 1] }

pub fn Sign.is_gone(self) -> Bool { @strokes.all(water => water == 0) }

pub fn Sign.wet(edit self, stroke: Size) {
  require stroke < @kind.strokes

  @strokes[stroke] = fresh_water(stroke)
}

pub fn Sign.dry(edit self, rate: DryingRate) {
  claim @kind == old @kind
  claim every i, water in old @strokes { @strokes[i] == max(water - rate, 0) }

  for edit water in @strokes { water = max(water - rate, 0) }
}

// Whether each stroke on a stone has lost `loss`, and a sign that's left with no damp one is gone.
pub spec fn has_dried(before: Sign?, after: Sign?, loss: Int) -> Bool {
  was = before else return after is none
  if every water in was.strokes { water <= loss } { return after is none }
  now = after else return false
  now.kind == was.kind and every i, water in was.strokes { now.strokes[i] == max(water - loss, 0) }
}

// The ticks until its first stroke is dry, which is 0 if one already is.
pub fn Sign.ticks_left(self, rate: DryingRate) -> Int {
  claim any water in @strokes { water <= result * rate }
  claim every water in @strokes { water > (result - 1) * rate }
  claim (result > 0) == @works()

  driest = @strokes.min() else panic("every kind of sign has strokes")
  driest.ceil_div(rate)
}

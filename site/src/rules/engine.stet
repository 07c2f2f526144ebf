// What the working signs do. The effects see only an Engine, and a sign with a dry stroke never
// gets into one.
import ./helpers
import ./kinds { Kind }
import ./pavement { Pavement }
import ./sign { DryingRate, fresh_water }
import ./sky { Sky }
import ./square { Place, is_around, stone_count }
import ./units { ml, ticks_per_second }

pub const gather_onlookers = 3
pub const crane_onlookers_per_kind = 3
pub const spring_ml_per_second = 60

// A stroke loses this much in a tick even in still shade.
const seepage = 12

pub data Working { place: Place, kind: Kind, strength: Size }

pub type Engine { pub readonly signs: List<Working> }

// The working signs in the order of their stones, before any Echo is counted.
spec fn unstrengthened(ground: Pavement) -> [Working] {
  range_list(0, stone_count).filter_map(place => {
    ground.working(place).map(kind => Working { place, kind, strength: 1 })
  })
}

pub fn Engine.new(ground: Pavement) -> Engine {
  claim every sign in result.signs { ground.working(sign.place) == sign.kind }
  claim every place in 0..stone_count {
    ground.working(place) is none or any sign in result.signs { sign.place == place }
  }

  // No sign is listed twice.
  claim every later, sign in result.signs {
    every earlier in 0..later { result.signs[earlier].place < sign.place }
  }

  // A sign gets its strength from the working Echoes beside it, and from nothing else.
  spec found = unstrengthened(ground)
  claim result.signs.size == found.size
  claim every i, sign in result.signs {
    echoes =
      found.count(other => other.kind == :echo and square.steps(other.place, sign.place) == 1)
    sign.place == found[i].place
      and sign.kind == found[i].kind
      and sign.strength == if sign.kind == :echo { 1 } else { 1 + echoes }
  }

  var signs = List<Working>()
  for place in 0..stone_count {
    if ground.working(place) is some(kind) { signs.push(Working { place, kind, strength: 1 }) }
  }

  Engine { signs: signs.map(sign => Working { ..sign, strength: 1 + echoes_beside(sign, signs) }) }
}

// Whether a sign on one stone has anything to do with another stone.
pub fn touches(kind: Kind, from: Place, to: Place) -> Bool {
  match kind {
    :gather | :spring => false
    :canopy | :crane => is_around(from, to)
    :pupil => helpers.can_reach(from, to)
    :echo => square.steps(from, to) == 1
    :hush => square.row(from) == square.row(to)
  }
}

// Echoes don't strengthen each other.
fn echoes_beside(sign: Working, signs: [Working]) -> Size {
  if sign.kind == :echo { return 0 }
  signs.count(other => other.kind == :echo and touches(:echo, other.place, sign.place))
}

pub fn Engine.at(self, place: Place) -> Working? { @signs.first_where(sign => sign.place == place) }

pub fn Engine.onlookers_of(self, sign: Working) -> Int {
  match sign.kind {
    :gather => gather_onlookers * sign.strength
    :crane => crane_onlookers_per_kind * @kinds_around(sign.place) * sign.strength
    else => 0
  }
}

fn Engine.kinds_around(self, place: Place) -> Int {
  near = @signs.filter(sign => touches(:crane, place, sign.place))
  Kind.all.count(kind => near.any(sign => sign.kind == kind))
}

pub fn Engine.onlookers(self) -> Int { @signs.sum(sign => @onlookers_of(sign)) }

// The water that the springs put in the bucket each tick.
pub fn Engine.refill(self) -> Size {
  springs = @signs.sum(sign => if sign.kind == :spring { sign.strength } else { 0 })
  springs * spring_ml_per_second * ml / ticks_per_second
}

pub fn Engine.shade(self, place: Place) -> Size { @strength_on(place, :canopy) }

pub fn Engine.shelter(self, place: Place) -> Size { @strength_on(place, :hush) }

fn Engine.strength_on(self, place: Place, kind: Kind) -> Size {
  @signs.sum(sign => {
    if sign.kind == kind and touches(kind, sign.place, place) { sign.strength } else { 0 }
  })
}

pub fn Engine.drying_rate(self, place: Place, today: Sky) -> DryingRate {
  seepage + today.sun() / (1 + 2 * @shade(place)) + today.wind() / (1 + 2 * @shelter(place))
}

pub fn Engine.drying_rates(self, today: Sky) -> List<DryingRate> {
  claim result.size == stone_count
  claim every place in 0..stone_count { result[place] == @drying_rate(place, today) }

  // No stroke dries in the tick that it's written.
  claim every rate in result { rate < fresh_water(0) }

  List.filled_by(stone_count, place => @drying_rate(place, today))
}

// Whatever is around it, a sign with a dry stroke does just what a bare stone would. It gives
// nothing itself, strengthens no neighbor, and isn't counted by a Crane.
pub proof fn a_faded_sign_is_like_none(ground: Pavement, wiped: Pavement, faded: Place) {
  require ground.stones[faded] is some(sign) and sign.strokes.has(0)
  require wiped.stones[faded] is none
  require every place in 0..stone_count {
    place == faded or wiped.stones[place] == ground.stones[place]
  }

  claim Engine(ground) == Engine(wiped)

  prove every place in 0..stone_count { ground.working(place) == wiped.working(place) }
  prove unstrengthened(ground) == unstrengthened(wiped)
}

// A pavement on which every sign has a dry stroke does nothing at all.
pub proof fn faded_signs_do_nothing(ground: Pavement, place: Place) {
  require every stone in ground.stones {
    if stone is some(sign) { sign.strokes.has(0) }
  }

  claim Engine(ground).onlookers() == 0 and Engine(ground).refill() == 0
  claim Engine(ground).shade(place) == 0 and Engine(ground).shelter(place) == 0
}

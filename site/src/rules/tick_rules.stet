// What a tick has to do, in terms of the day before it and the day after. None of this runs:
// Day.tick and Game.tick claim it.
import ./bucket
import ./calligrapher { Calligrapher }
import ./copybook { Page }
import ./day { Day }
import ./engine { Engine }
import ./helpers { Helper, Situation }
import ./job { Placement }
import ./kinds { Kind }
import ./practice { Practice }
import ./sign { DryingRate }
import ./square { Place, stone_count }

// Whether a day that was under way has moved on to a moment with neither rain nor sunset.
pub spec fn is_dry(before: Day, after: Day) -> Bool {
  before.is_running() and not after.sky.is_evening() and not after.sky.is_raining()
}

// A stone dries by the tick's own sky, in the shade and shelter of the signs that work as it
// begins.
pub spec fn rates(before: Day, after: Day) -> [DryingRate] {
  Engine(before.ground).drying_rates(after.sky)
}

// Every stroke on every stone dries, and the only new ones are the next that someone had to write.
pub spec fn dries_every_sign(before: Day, after: Day) -> Bool {
  losses = rates(before, after)
  losses.size == stone_count and every place, rate in losses {
    (was, now) = (before.ground.stones[place], after.ground.stones[place])
    sign.has_dried(was, now, rate) or any busy in before.jobs() {
      busy.target.place == place and busy.has_added_stroke(was, now, rate)
    }
  }
}

// Only signs that work as a dry tick begins draw onlookers, who count double under the rainbow.
pub spec fn attention_earned(before: Day, after: Day) -> Int {
  if not is_dry(before, after) { return 0 }
  Engine(before.ground).onlookers() * if after.sky.has_rainbow() { 2 } else { 1 }
}

// The bucket gains what the working Springs give.
spec fn refilled(before: Day) -> Int {
  min(before.bucket.water + Engine(before.ground).refill(), bucket.capacity)
}

// Each sign that a helper begins is paid for.
spec fn water_after_helpers(before: Day, after: Day, skill: Practice) -> Int {
  refilled(before) - after.crew.sum(one => one.spending(before.crew, skill))
}

// No other water comes or goes, but for a sign that the calligrapher begins or a ladle that she
// pours.
pub spec fn accounts_for_water(before: Day, after: Day, skill: Practice) -> Bool {
  left = water_after_helpers(before, after, skill)
  after.bucket.water == after.calligrapher.water_left(before.calligrapher, skill, left)
}

// The sign that was finished on a stone, going by the pavement and not by anyone's word: its last
// stroke is wetter than drying would have left it.
pub spec fn finished_at(place: Place, before: Day, after: Day, loss: Int) -> Kind? {
  now = try after.ground.stones[place]
  was = match before.ground.stones[place] {
    some(earlier) if earlier.kind == now.kind => earlier.last_water()
    else => 0
  }

  if now.last_water() > max(was - loss, 0) { now.kind } else { none }
}

// What was finished on each stone. There are 49 rates, and `min` only saves proving that here.
pub spec fn finished_signs(before: Day, after: Day) -> [Kind?] {
  losses = rates(before, after)
  range_list(0, min(losses.size, stone_count))
    .map(place => finished_at(place, before, after, losses[place]))
}

// Whether `reported` has each stone's finished sign exactly once, and nothing else.
pub spec fn lists_once(reported: [Placement], finished: [Kind?]) -> Bool {
  finished.size == stone_count and every sign: Placement {
    reported.count(other => other == sign) == if finished[sign.place] == sign.kind { 1 } else { 0 }
  }
}

// Whether the player has asked for this sign on this stone, and it's waiting or in someone's hand.
pub spec fn is_owed(request: Placement, her: Calligrapher, crew: [Helper]) -> Bool {
  her.owes(request) or any one in crew { one.request() == request }
}

// A request lasts until that very sign is finished and no longer, and none appears unasked.
pub spec fn keeps_requests(
  before: Day,
  her: Calligrapher,
  crew: [Helper],
  finished: [Placement],
) -> Bool {
  opaque

  every request: Placement {
    is_owed(request, her, crew)
      == (is_owed(request, before.calligrapher, before.crew) and not finished.has(request))
  }
}

// A stone's sign gives way only to one that the player asked for, which then has just its first
// stroke.
pub spec fn replaces_cleanly(before: Day, after: Day) -> Bool {
  every place, stone in after.ground.stones {
    if stone is some(now) and before.ground.has_other_than(place, now.kind) {
      before.calligrapher.owes(Placement { place, kind: now.kind })
        and every stroke, water in now.strokes { stroke == 0 or water == 0 }
    }
  }
}

// Whether every request is for a bare stone or the sign that's there, and for no stone on which a
// helper is writing another. That's all that a day without Write over can have.
pub spec fn has_plain_requests(today: Day) -> Bool {
  every request: Placement {
    if today.calligrapher.owes(request) {
      not today.ground.has_other_than(request.place, request.kind)
        and every one in today.crew { not one.is_writing_on(request.place) }
    }
  }
}

// Each sign in a helper's hand was on its stone already, or in a helper's hand.
pub spec fn only_rewrite(crew: [Helper], before: Day) -> Bool {
  every one in crew {
    if one.job is some(busy) {
      before.ground.kind_at(busy.target.place) == busy.target.kind
        or any earlier in before.crew { earlier.job?.target == busy.target }
    }
  }
}

spec fn is_learned(kind: Kind, skill: Practice) -> Bool {
  Kind.all.sum(other => skill.count(other)) >= kind.learned_at
}

// An entry is open if its sign is learned, and its stone is swept, has no damp stroke, and isn't
// requested, in anyone's hand or passed over.
pub spec fn is_open(entry: Placement, today: Day, skill: Practice) -> Bool {
  is_learned(entry.kind, skill)
    and square.is_swept(entry.place, today.reach)
    and today.ground.stones[entry.place] is none
    and today.calligrapher.leaves_alone(entry.place)
    and not today.passed_over.has(entry.place)
    and every one in today.crew { not one.is_writing_on(entry.place) }
}

// The same, for a tick in which the calligrapher chooses and no request waits. She chooses after
// the helpers, who may have just begun on a stone or wet it.
pub spec fn is_open_in_tick(entry: Placement, before: Day, after: Day, skill: Practice) -> Bool {
  is_learned(entry.kind, skill)
    and square.is_swept(entry.place, before.reach)
    and before.ground.stones[entry.place] is none
    and after.ground.stones[entry.place] is none
    and not before.passed_over.has(entry.place)
    and every one in after.crew { not one.is_writing_on(entry.place) }
}

// The sign that she has begun from the copybook in this tick.
pub spec fn newly_copied(before: Day, after: Day) -> Placement? {
  now = after.calligrapher.copying()
  if now == before.calligrapher.copying() { none } else { now }
}

// She begins the lowest open entry, or goes for the water that it needs, just when she has nothing
// else to do.
pub spec fn follows(plan: Page, before: Day, after: Day, skill: Practice) -> Bool {
  opaque

  her = after.calligrapher
  is_free = is_dry(before, after)
    and before.calligrapher.activity == :resting
    and not before.calligrapher.wants_water
    and her.requests.is_empty()
    and her.current_job()?.is_asked != true

  lowest = plan.entries.first_where(entry => is_open_in_tick(entry, before, after, skill))
  match newly_copied(before, after) {
    some(begun) => is_free and lowest == begun
    none => if is_free and lowest is some(entry) {
      her.wants_water and after.bucket.water < skill.cost(entry.kind)
    }
  }
}

// Whether someone has a stone in hand, once the helpers in `ahead` have had their turn.
pub spec fn is_taken(place: Place, before: Day, ahead: [Helper]) -> Bool {
  before.calligrapher.is_writing_on(place)
    or any one in before.crew {
      one.is_writing_on(place) and before.ground.working(one.post) == :pupil
    }
    or any one in ahead { one.is_writing_on(place) }
}

pub spec fn situation_after(ahead: [Helper], before: Day, losses: [DryingRate]) -> Situation {
  require losses.size == stone_count

  Situation {
    rates: losses,
    in_hand: range_list(0, stone_count).filter(place => is_taken(place, before, ahead)),
  }
}

// The helpers take turns, and each idle one chooses with the stones and water that are left.
pub spec fn takes_turn(
  one: Helper,
  ahead: [Helper],
  before: Day,
  losses: [DryingRate],
  skill: Practice,
  water: Int,
) -> Bool {
  opaque

  left = water - ahead.sum(other => other.spending(before.crew, skill))
  losses.size == stone_count
    and (not one.was_idle(before.crew)
      or one.has_chosen_well(before.ground, situation_after(ahead, before, losses), skill, left))
}

pub spec fn puts_helpers_to_work(before: Day, after: Day, skill: Practice) -> Bool {
  losses = rates(before, after)
  water = refilled(before)
  every turn, one in after.crew {
    takes_turn(one, after.crew[..turn], before, losses, skill, water)
  }
}

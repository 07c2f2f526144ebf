// What a tick has to do, in terms of the day before it and the day after. None of this runs:
// Day.tick and Game.tick claim it.
import ./bucket
import ./day { Day }
import ./engine { Engine }
import ./practice { Practice }
import ./sign
import ./square { Place, stone_count }

// Whether a day that was under way has moved on to a moment with neither rain nor sunset.
pub spec fn is_dry(before: Day, after: Day) -> Bool {
  before.is_running() and not after.sky.is_evening() and not after.sky.is_raining()
}

// A stone dries by the tick's own sky, in the shade and shelter of the signs that work as it
// begins.
pub spec fn rate_at(place: Place, before: Day, after: Day) -> Int {
  Engine(before.ground).drying_rate(place, after.sky)
}

// Every stroke on every stone dries, and the only new ones are the next that someone had to write.
pub spec fn dries_every_sign(before: Day, after: Day) -> Bool {
  every place in 0..stone_count {
    (was, now) = (before.ground.stones[place], after.ground.stones[place])
    rate = rate_at(place, before, after)
    sign.has_dried(was, now, rate) or any busy in before.jobs() {
      busy.order.place == place and busy.has_added_stroke(was, now, rate)
    }
  }
}

// Only signs that work as a dry tick begins draw onlookers, who count double under the rainbow.
pub spec fn attention_earned(before: Day, after: Day) -> Int {
  if not is_dry(before, after) { return 0 }
  Engine(before.ground).onlookers() * if after.sky.has_rainbow() { 2 } else { 1 }
}

// The bucket gains what the working Springs give, and each sign that a helper begins is paid for.
pub spec fn water_after_helpers(before: Day, after: Day, skill: Practice) -> Int {
  refilled = min(before.bucket.water + Engine(before.ground).refill(), bucket.capacity)
  refilled - after.crew.sum(one => one.spending(before.crew, skill))
}

// No other water comes or goes, but for a sign that the calligrapher begins or a ladle that she
// pours.
pub spec fn accounts_for_water(before: Day, after: Day, skill: Practice) -> Bool {
  left = water_after_helpers(before, after, skill)
  after.bucket.water == after.calligrapher.water_left(before.calligrapher, skill, left)
}

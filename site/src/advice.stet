// The one most useful thing to tell the player just now.
import ./rules/day { Day }
import ./rules/engine { Engine }
import ./rules/kinds { Kind }
import ./rules/practice { Practice }
import ./rules/sky { Sky }
import ./rules/survey { Stone }
import ./rules/units { ticks_per_second }
import ./words
import ./rules/helpers

const shower_warning = 12 * ticks_per_second

pub fn now(
  today: Day,
  skill: Practice,
  running: Engine,
  stones: [Stone],
  is_writing_over: Bool = false,
) -> Text {
  if today.has_begun {
    return about_sky(today.sky)
      else about_trouble(today, skill, running, stones, is_writing_over)
      else next_step(skill, stones)
  }

  if skill.total() == 0 { return "Click a clear stone to write Gather on it in water." }
  "{words.outlook(today.sky.weather)} The day starts with your first sign."
}

fn about_sky(today: Sky) -> Text? {
  if today.is_evening() { return "Evening clears the stones. Your practice stays." }
  if today.is_raining() {
    return "The rain takes every sign, and fills the bucket. Plan what comes next."
  }

  (start, _) = try today.shower()
  if start - shower_warning <= today.tick < start { return "A shower is about to wash the stones." }
  none
}

fn about_trouble(
  today: Day,
  skill: Practice,
  running: Engine,
  stones: [Stone],
  is_writing_over: Bool,
) -> Text? {
  if today.calligrapher.activity is :fetching(_) {
    return "You're off to the pond. More Springs would save you the walk."
  }

  if running.signs.any(sign => skill.cost(sign.kind) > today.bucket.water) {
    return "The bucket is running low. Fetch water, or write more Springs."
  }

  // With Write over on, a click could replace the sign.
  remedy = if is_writing_over { "Press Rewrite driest." } else { "Click it to rewrite it." }
  if stones.any(stone => stone.condition is :faded(_) and not stone.is_tended) {
    return "One dry stroke stops a whole sign. {remedy}"
  }

  if stones.any(stone => stone.is_urgent()) {
    return "A sign in a red frame is about to dry. {remedy}"
  }

  willing = helpers.volunteers(today.applause())
  if running.signs.count(sign => sign.kind == :pupil) <= willing { return none }
  if willing == helpers.volunteer_applause.size {
    return "There are more Pupils than the park has volunteers."
  }

  "A Pupil is waiting for a volunteer. More applause will bring one."
}

fn next_step(skill: Practice, stones: [Stone]) -> Text {
  unused = Kind.all.first_where(kind => {
    skill.knows(kind) and not stones.any(stone => stone.kind() == kind)
  })

  kind = unused else return "Every sign that's finished makes the next one of its kind cheaper."
  has_room = stones.any(stone => stone.condition == :bare)
  if has_room { suggestion(kind) } else { "{suggestion(kind)} The cloth can make room." }
}

table suggestion(kind: Kind) -> Text {
  :gather => "Write Gather to draw onlookers. Each one claps once a second."
  :spring => "Try a Spring to keep the bucket filled."
  :canopy => "Signs last longer in the shade of a Canopy."
  :pupil  => "Write a Pupil, and a helper will do the rewriting near it."
  :echo   => "An Echo doubles the signs beside it, and a second one triples them."
  :hush   => "A Hush keeps the wind off a whole row."
  :crane  => "A Crane draws the most with many different signs around it."
}

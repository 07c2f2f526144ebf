// The calligrapher and her helpers. The rules put them on stones, and here they walk between.
import browser
import ../rules/bucket
import ../rules/calligrapher { pond_trip }
import ../rules/day { Day }
import ../rules/job { Job }
import ../rules/square { Place }
import ./figure { Figure, Role }
import ./ink
import ./layout { Point }
import ./shapes { Pen, oval }

pub type Writers {
  calligrapher: Figure,
  // Each helper is known by the Pupil sign that they keep to.
  helpers: Map<Place, Figure> = Map(),
}

pub fn Writers.new() -> Writers {
  Writers { calligrapher: arriving(:calligrapher, square.center) }
}

fn arriving(role: Role, place: Place) -> Figure {
  Figure { role, seed: place, feet: beside(place) }
}

// A writer stands on the joint between stones, where they hide the least.
fn beside(place: Place) -> Point { layout.center_of(place).plus(54.0, -22.0) }

pub fn Writers.animate(edit self, today: Day, seconds: F64) {
  if today.calligrapher.activity is :fetching(ticks_left) {
    fetch(edit @calligrapher, ticks_left, seconds)
  } else {
    write(edit @calligrapher, today.calligrapher.place, today.calligrapher.current_job(), seconds)
  }

  @helpers.retain((post, _) => today.crew.any(one => one.post == post))
  for one in today.crew {
    edit person = @helpers.get_or_insert(one.post, arriving(:helper, one.post))
    write(edit person, one.place, one.job, seconds)
  }
}

pub fn Writers.figures(self) -> List<Figure> { @helpers.values() + [@calligrapher] }

fn write(edit person: Figure, place: Place, busy: Job?, seconds: F64) {
  walk(edit person, beside(place), 700.0 * seconds)
  at_rest = person.feet.plus(30.0 * person.facing, 4.0)
  aim = if busy is some(job) and job.walk_left == 0 { ink.brush_tip(job) } else { at_rest }
  person.brush_tip = (person.brush_tip else aim).toward(aim, min(seconds * 35.0, 1.0))
  person.has_ladle = false
}

fn fetch(edit person: Figure, ticks_left: Int, seconds: F64) {
  goal = if ticks_left > pond_trip / 5 { layout.pond_bank } else { layout.bucket.plus(40.0, -8.0) }
  walk(edit person, goal, 260.0 * seconds)
  person.brush_tip = none
  person.has_ladle = true
}

fn walk(edit person: Figure, goal: Point, step: F64) {
  distance = person.feet.distance(goal)
  has_arrived = distance <= step
  person.facing = if not has_arrived and goal.x > person.feet.x { 1.0 } else { -1.0 }
  person.stride = if has_arrived { 0.0 } else { (distance / 14.0).sin() }
  person.feet = if has_arrived { goal } else { person.feet.toward(goal, step / distance) }
}

pub fn paint_bucket(pen: Pen, water: Int) {
  fullness = F64(water) / F64(bucket.capacity)
  base = layout.bucket
  staves = [Point(-27.0, -34.0), Point(27.0, -34.0), Point(21.0, 0.0), Point(-21.0, 0.0)]
  oval(pen, base.plus(0.0, 4.0), 28.0, 12.0, "rgb(35 40 45 / 0.2)")
  oval(pen, base, 21.0, 10.0, "#8a5f38")
  shapes.polygon(pen, base, staves, "#8a5f38")
  for x in [-13.0, 0.0, 13.0] {
    shapes.line(pen, base.plus(x * 1.2, -24.0), base.plus(x, 7.0), 1.2, "#694526")
  }

  oval(pen, base.plus(0.0, -34.0), 27.0, 15.0, "#45301e")
  if water > 0 {
    surface = base.plus(0.0, -24.0 - 9.0 * fullness)
    oval(pen, surface, 12.0 + 13.0 * fullness, 3.0 + 10.0 * fullness, "#7cc0d8")
  }

  shapes.ring(pen, base.plus(0.0, -34.0), 27.0, 15.0, 3.5, "#c09660")
}

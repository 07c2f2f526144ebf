// Checks one tick against the rules, from what an onlooker could see before and after it. It has
// its own geometry and arithmetic, so that a slip in the game's isn't repeated here.
import ./day { Day }
import ./game { Game }
import ./job { Order }
import ./kinds { Kind }
import ./pavement { Pavement }
import ./square { Place }

// How often the awkward cases came up, so that a test can tell that it reached them.
pub data Seen {
  largest_crew: Int = 0,
  // The signs that helpers began with all 49 stones written on, by the size of the crew.
  full_square_choices: Map<Int, Int> = Map(),
  // Ticks in which several helpers began a sign, and in which several people finished one.
  joint_starts: Int = 0,
  joint_finishes: Int = 0,
  waits_for_water: Int = 0,
  signs_abandoned: Int = 0,
}

pub fn Seen.choices_with_crew_of(self, size: Int) -> Int { @full_square_choices.get(size) else 0 }

// Moves the game on by a tick, and fails the test if that breaks a rule.
pub fn tick(edit played: Game, edit seen: Seen) {
  before = copy played
  reported = played.tick()
  check_practice(before, played, reported)
  if reported.size > 1 { seen.joint_finishes += 1 }
  if not played.today.is_running() or played.today.sky.is_raining() { return }
  check_posts(before.today, played.today, edit seen)
  check_choices(before, played.today, edit seen)
}

// A sign has been finished if its last stroke is wetter than it was.
fn check_practice(before: Game, after: Game, reported: [Order]) {
  var appeared = List<Order>()
  for place, stone in after.today.ground.stones {
    now = stone else continue
    was = before.today.ground.stones[place]?.strokes.last() else 0
    if now.strokes[now.kind.strokes - 1] > was { appeared.push(Order { place, kind: now.kind }) }
  }

  expect reported.sorted_by(order => order.place) == appeared
  expect after.today.signs_finished == before.today.signs_finished + appeared.size
  for kind in Kind.all {
    earned = appeared.count(order => order.kind == kind)
    expect after.practice.count(kind) == before.practice.count(kind) + earned
  }
}

fn check_posts(before: Day, after: Day, edit seen: Seen) {
  working = working_signs(before.ground)
  willing = [60, 500, 1500, 3500, 7000, 14_000, 28_000].count(needed => needed <= after.applause())
  posts = after.crew.map(one => one.post)
  expect posts.size == min(willing, working.count(kind => kind == :pupil))
  expect Set.of(posts).size == posts.size and posts.all(post => working[post] == :pupil)
  for one in before.crew {
    expect posts.has(one.post) == (working[one.post] == :pupil)
    if one.job is not none and not posts.has(one.post) { seen.signs_abandoned += 1 }
  }

  in_hand = after.jobs().map(busy => busy.order.place)
  expect Set.of(in_hand).size == in_hand.size
  seen.largest_crew = max(seen.largest_crew, posts.size)
}

// The helpers take turns, so each has the stones and the water that the ones before have left.
fn check_choices(before: Game, after: Day, edit seen: Seen) {
  (ground, working) = (before.today.ground, working_signs(before.today.ground))
  busy = before.today.crew.filter(one => one.job is not none and working[one.post] == :pupil)
  var taken = busy.filter_map(one => one.job?.order.place), starts = 0
  if before.today.calligrapher.current_job() is some(hers) { taken.push(hers.order.place) }
  springs = strength_within(working, :spring, 24, rows: 3, columns: 3)
  var water = min(before.today.bucket.water + 3000 * springs, 5_000_000)
  urgent = urgent_signs(ground, after)

  for one in after.crew {
    if busy.any(other => other.post == one.post) { continue }
    free =
      urgent.filter(((order, _)) => walk(one.post, order.place) <= 2 and not taken.has(order.place))
    least = free.map(((_, ticks)) => ticks).min()

    // The rules don't say how a tie is settled, so any of these will do.
    soonest = free.filter(((_, ticks)) => ticks == least).map(((order, _)) => order)
    if one.job is some(begun) {
      expect soonest.has(begun.order)
      water -= before.practice.cost(begun.order.kind)
      expect water >= 0
      taken.push(begun.order.place)
      starts += 1
    } else if not soonest.is_empty() {
      expect soonest.any(order => before.practice.cost(order.kind) > water)
      seen.waits_for_water += 1
    }
  }

  if starts > 1 { seen.joint_starts += 1 }
  if not ground.stones.has(none) {
    seen.full_square_choices.get_or_insert(after.crew.size, 0) += starts
  }
}

// Each sign that has 12 seconds or less to go under today's sky, with its ticks.
fn urgent_signs(ground: Pavement, today: Day) -> List<(Order, Int)> {
  working = working_signs(ground)
  var found = List<(Order, Int)>()
  for place, stone in ground.stones {
    sign = stone else continue
    shade = strength_within(working, :canopy, place, rows: 1, columns: 1)
    shelter = strength_within(working, :hush, place, rows: 0, columns: 6)
    rate = 12 + today.sky.sun() / (1 + 2 * shade) + today.sky.wind() / (1 + 2 * shelter)
    driest = sign.strokes.min() else panic("a sign has strokes")
    ticks = (driest + rate - 1) / rate
    if ticks <= 240 { found.push((Order { place, kind: sign.kind }, ticks)) }
  }

  found
}

fn working_signs(ground: Pavement) -> List<Kind?> {
  ground.stones.map(stone => if stone is some(sign) and not sign.strokes.has(0) {
    some(sign.kind)
  } else {
    none
  })
}

// Adds up the working signs of a kind within so many rows and columns, and the Echoes beside them.
fn strength_within(working: [Kind?], kind: Kind, place: Place, rows: Int, columns: Int) -> Int {
  var total = 0
  for row in max(place / 7 - rows, 0)..=min(place / 7 + rows, 6) {
    for column in max(place % 7 - columns, 0)..=min(place % 7 + columns, 6) {
      if not is_on(working, kind, row, column) { continue }
      beside = [(row - 1, column), (row + 1, column), (row, column - 1), (row, column + 1)]
      total += 1 + beside.count(((down, across)) => is_on(working, :echo, down, across))
    }
  }

  total
}

fn is_on(working: [Kind?], kind: Kind, row: Int, column: Int) -> Bool {
  0 <= row < 7 and 0 <= column < 7 and working[7 * row + column] == kind
}

fn walk(from: Place, to: Place) -> Int { (from / 7 - to / 7).abs() + (from % 7 - to % 7).abs() }

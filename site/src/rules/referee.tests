// Checks one tick against the rules, from what an onlooker could see before and after it. It has
// its own geometry and arithmetic, so that a slip in the game's isn't repeated here.
import ./copybook { Copybook }
import ./day { Day }
import ./game { Game, Move }
import ./job { Placement }
import ./kinds { Kind }
import ./pavement { Pavement }
import ./sign { Wetness }
import ./sky { Sky }
import ./square { Place }

// A day that's played in front of the referee, who sees every move and every tick.
pub type Watched {
  pub readonly game: Game,
  pub book: Copybook,
  notes: Notes = Notes {},
  pub readonly reached: Reached = Reached {},
}

// What the referee remembers and judges by, in place of asking the game.
data Notes {
  // Whether the player has Follow on, and the stones that they've wiped since.
  is_following: Bool = false,
  wiped: List<Place> = [],
  // The requests that are in helpers' hands now.
  taken_over: List<Placement> = [],
  // The onlookers in each tick so far, from which the applause follows.
  attention: Int = 0,
}

// How often each awkward case came up, so that a test can tell it reached them. Nothing is judged
// by these.
pub data Reached {
  largest_crew: Int = 0,
  // The signs that helpers began with all 49 stones written on, by the size of the crew.
  full_square_choices: Map<Int, Int> = Map(),
  // Ticks in which several helpers began a sign, and in which several people finished one.
  joint_starts: Int = 0,
  joint_finishes: Int = 0,
  waits_for_water: Int = 0,
  signs_abandoned: Int = 0,
  // How the requests that helpers took over ended.
  requests_finished: Int = 0,
  requests_returned: Int = 0,
  requests_taken_again: Int = 0,
  requests_rained_on: Int = 0,
  // The signs that were written over, and those that a helper began to rewrite in the meantime.
  signs_replaced: Int = 0,
  doomed_signs_kept_up: Int = 0,
  // Ticks in which she had to leave a request because a helper had its stone.
  requests_held_up: Int = 0,
  // What came of the calligrapher's looks at the copybook.
  entries_begun: Int = 0,
  entries_too_dear: Int = 0,
  entries_passed_over: Int = 0,
  entries_in_helpers_hands: Int = 0,
}

pub fn Reached.choices_with_crew_of(self, size: Int) -> Int {
  @full_square_choices.get(size) else 0
}

pub fn Watched.new(morning: Game, book: Copybook = Copybook()) -> Watched {
  Watched { game: morning, book }
}

// Fails as the game does if the move is refused, and then nothing is noted.
pub fn Watched.play(edit self, move: Move) {
  @game.play(move, book: @book)
  match move {
    :toggle_follow => {
      @notes.is_following = not @notes.is_following
      @notes.wiped.clear()
    }
    :wipe(place) => @notes.wiped.push(place)
    else => {}
  }
}

// Moves on by a tick, and returns the signs that it finished. A broken rule fails the test.
pub fn Watched.tick(edit self) -> List<Placement> {
  before = copy @game
  reported = @game.tick(book: @book)
  check_practice(before, @game, reported)
  check_arrangement(before.today, @game.today, reported)
  if reported.size > 1 { @reached.joint_finishes += 1 }
  check_requests(before.today, @game.today, reported, edit @notes, edit @reached)
  if not @game.today.is_running() or @game.today.sky.is_raining() { return reported }
  rates = drying_rates(before.today.ground, @game.today.sky)
  check_applause(before.today, @game.today, edit @notes)
  check_drying(before.today, @game.today, rates)
  check_kinds(before.today, @game.today, edit @reached)
  check_posts(before.today, @game.today, edit @reached)
  check_choices(before, @game.today, rates, edit @reached)
  check_progress(before.today, @game.today, reported)
  check_following(before, @game.today, @book, @notes, edit @reached)
  reported
}

// A sign has been finished if its last stroke is wetter than it was.
fn check_practice(before: Game, after: Game, reported: [Placement]) {
  var appeared = List<Placement>()
  for place, stone in after.today.ground.stones {
    now = stone else continue
    was = before.today.ground.stones[place]?.strokes.last() else 0
    if now.strokes[now.kind.strokes - 1] > was {
      appeared.push(Placement { place, kind: now.kind })
    }
  }

  expect reported.sorted_by(sign => sign.place) == appeared
  expect after.today.signs_finished == before.today.signs_finished + appeared.size
  for kind in Kind.all {
    earned = appeared.count(sign => sign.kind == kind)
    expect after.practice.count(kind) == before.practice.count(kind) + earned
  }
}

// Only a finished sign changes the arrangement, and no stone that's in it moves.
fn check_arrangement(before: Day, after: Day, reported: [Placement]) {
  was = before.arrangement.entries
  kept = was.map(entry => reported.first_where(done => done.place == entry.place) else entry)
  added = reported.filter(done => was.all(entry => entry.place != done.place))
  expect after.arrangement.entries == kept + added
}

// A request waits its turn until someone begins it, and joins the end again if they leave it.
fn check_requests(
  before: Day,
  after: Day,
  reported: [Placement],
  edit notes: Notes,
  edit reached: Reached,
) {
  var waiting = copy before.calligrapher.requests
  if after.sky.is_evening() or after.sky.is_raining() {
    expect after.calligrapher.requests == if after.sky.is_evening() { [] } else { waiting }
    if after.sky.is_raining() { reached.requests_rained_on += notes.taken_over.size }
    notes.taken_over.clear()
    return
  }

  working = working_signs(before.ground)
  left = before.crew.filter(one => working[one.post] != :pupil).filter_map(one => one.job?.target)
  returned = left.filter(sign => notes.taken_over.has(sign))
  waiting.extend(returned)
  reached.requests_returned += returned.size
  reached.requests_finished += reported.count(sign => notes.taken_over.has(sign))
  notes.taken_over.retain(request => not returned.has(request) and not reported.has(request))

  for sign in after.crew.filter_map(one => one.job?.target) {
    if waiting.has(sign) { notes.taken_over.push(sign) }
    if returned.has(sign) { reached.requests_taken_again += 1 }
    waiting.retain(other => other != sign)
  }

  check_turn(before, after, waiting, edit reached)
  if before.calligrapher.current_job() is none and after.calligrapher.current_job() is some(hers) {
    expect if hers.is_asked { waiting.has(hers.target) } else { waiting.is_empty() }
    waiting.retain(other => other != hers.target)
  }

  expect after.calligrapher.requests == waiting
}

// Of the requests that no helper is in the way of, she takes the first rewrite, or else the first.
fn check_turn(before: Day, after: Day, waiting: [Placement], edit reached: Reached) {
  (was, her) = (before.calligrapher, after.calligrapher)
  if was.activity != :resting or was.wants_water or waiting.is_empty() { return }
  free = waiting.filter(request => after.crew.all(one => one.job?.target.place != request.place))
  if free.size < waiting.size { reached.requests_held_up += 1 }
  next = free.min_by(request => before.ground.stones[request.place]?.kind != request.kind)
  expect her.current_job()?.target == if her.wants_water { none } else { next }
}

// A sign gives way only to the first stroke of one that she was asked for, and none of it is left.
fn check_kinds(before: Day, after: Day, edit reached: Reached) {
  for place, stone in after.ground.stones {
    (some(was), some(now)) = (before.ground.stones[place], stone) else continue
    if now.kind == was.kind { continue }
    hers = before.calligrapher.current_job() else panic("only she writes over a sign")
    expect hers.is_asked and hers.target == Placement { place, kind: now.kind }
    expect now.strokes[0] > 0 and now.strokes[1..].sum() == 0
    reached.signs_replaced += 1
  }
}

// She begins a sign unasked just when she's following and free, and it's the lowest open entry.
fn check_following(before: Game, after: Day, book: Copybook, notes: Notes, edit reached: Reached) {
  (was, her) = (before.today.calligrapher, after.calligrapher)
  if was.current_job() is not none { return }
  unasked = if her.current_job() is some(hers) and not hers.is_asked { hers.target } else { none }
  has_request = not her.requests.is_empty() or her.current_job()?.is_asked == true
  if not notes.is_following or has_request or was.wants_water {
    expect unasked is none
    return
  }

  own = book.page(:weather(after.sky.weather)).entries
  page = if own.is_empty() { book.page(:everyday).entries } else { own }
  var lowest: Placement? = none
  for entry in page {
    strokes = before.today.ground.stones[entry.place]?.strokes else []
    if strokes.sum() > 0 or not square.is_swept(entry.place, after.reach) { continue }
    if before.practice.total() < entry.kind.learned_at { continue }
    if notes.wiped.has(entry.place) {
      reached.entries_passed_over += 1
    } else if after.crew.any(one => one.job?.target.place == entry.place) {
      reached.entries_in_helpers_hands += 1
    } else {
      lowest = entry
      break
    }
  }

  if unasked is none and lowest is some(entry) {
    expect her.wants_water and after.bucket.water < before.practice.cost(entry.kind)
    reached.entries_too_dear += 1
  } else {
    expect unasked == lowest and not her.wants_water
    if unasked is not none { reached.entries_begun += 1 }
  }
}

fn check_applause(before: Day, after: Day, edit notes: Notes) {
  working = working_signs(before.ground)
  var crowd = 3 * strength_within(working, :gather, 24, rows: 3, columns: 3)
  for place, kind in working {
    if kind != :crane { continue }
    kinds = Kind.all.count(near => strength_within(working, near, place, rows: 1, columns: 1) > 0)
    crowd += 3 * kinds * strength_within(working, :crane, place, rows: 0, columns: 0)
  }

  notes.attention += if after.sky.has_rainbow() { 2 * crowd } else { crowd }
  expect after.applause() == notes.attention / 20
}

fn check_drying(before: Day, after: Day, rates: [Int]) {
  in_hand = before.jobs().map(busy => busy.target.place)
  for place, stone in before.ground.stones {
    if in_hand.has(place) { continue }
    left: List<Wetness> = (stone?.strokes else []).map(water => max(water - rates[place], 0))
    expect after.ground.stones[place]?.strokes == if left.sum() > 0 { some(left) } else { none }
  }
}

fn check_posts(before: Day, after: Day, edit reached: Reached) {
  working = working_signs(before.ground)
  willing = [60, 500, 1500, 3500, 7000, 14_000, 28_000].count(needed => needed <= after.applause())
  posts = after.crew.map(one => one.post)
  expect posts.size == min(willing, working.count(kind => kind == :pupil))
  expect Set.of(posts).size == posts.size and posts.all(post => working[post] == :pupil)
  for one in before.crew {
    expect posts.has(one.post) == (working[one.post] == :pupil)
    if one.job is not none and not posts.has(one.post) { reached.signs_abandoned += 1 }
  }

  in_hand = after.jobs().map(busy => busy.target.place)
  expect Set.of(in_hand).size == in_hand.size
  reached.largest_crew = max(reached.largest_crew, posts.size)
}

// The helpers take turns, so each has the stones and the water that the ones before have left.
fn check_choices(before: Game, after: Day, rates: [Int], edit reached: Reached) {
  (ground, working) = (before.today.ground, working_signs(before.today.ground))
  busy = before.today.crew.filter(one => one.job is not none and working[one.post] == :pupil)
  var taken = busy.filter_map(one => one.job?.target.place), starts = 0
  if before.today.calligrapher.current_job() is some(hers) { taken.push(hers.target.place) }
  springs = strength_within(working, :spring, 24, rows: 3, columns: 3)
  var water = min(before.today.bucket.water + 3000 * springs, 5_000_000)
  urgent = urgent_signs(ground, rates)

  for one in after.crew {
    if busy.any(other => other.post == one.post) { continue }
    free =
      urgent.filter(((sign, _)) => walk(one.post, sign.place) <= 2 and not taken.has(sign.place))
    least = free.map(((_, ticks)) => ticks).min()

    // The rules don't say how a tie is settled, so any of these will do.
    soonest = free.filter(((_, ticks)) => ticks == least).map(((sign, _)) => sign)
    if one.job is some(begun) {
      expect soonest.has(begun.target)
      water -= before.practice.cost(begun.target.kind)
      expect water >= 0
      taken.push(begun.target.place)
      if after.calligrapher.request_at(begun.target.place) is not none {
        reached.doomed_signs_kept_up += 1
      }

      starts += 1
    } else if not soonest.is_empty() {
      expect soonest.any(sign => before.practice.cost(sign.kind) > water)
      reached.waits_for_water += 1
    }
  }

  if starts > 1 { reached.joint_starts += 1 }
  if not ground.stones.has(none) {
    reached.full_square_choices.get_or_insert(after.crew.size, 0) += starts
  }
}

// A helper at a working Pupil never drops a sign or dawdles, and only working Echoes hurry them.
fn check_progress(before: Day, after: Day, reported: [Placement]) {
  working = working_signs(before.ground)
  for one in after.crew {
    was = before.crew.first_where(earlier => earlier.post == one.post)?.job else continue
    if one.job is some(now) {
      pace = 1 + strength_within(working, :pupil, one.post, rows: 0, columns: 0)
      effort = (now.strokes_done - was.strokes_done) * was.stroke_effort
        + now.effort_spent
        - was.effort_spent
      expect now.target == was.target and now.walk_left == max(was.walk_left - 1, 0)
      expect effort == if was.walk_left > 0 { 0 } else { pace }
    } else {
      expect reported.has(was.target) and after.ground.working(was.target.place) == was.target.kind
    }
  }
}

fn drying_rates(ground: Pavement, today: Sky) -> List<Int> {
  working = working_signs(ground)
  List.filled_by(49, place => {
    shade = strength_within(working, :canopy, place, rows: 1, columns: 1)
    shelter = strength_within(working, :hush, place, rows: 0, columns: 6)
    12 + today.sun() / (1 + 2 * shade) + today.wind() / (1 + 2 * shelter)
  })
}

// Each sign that has 12 seconds or less to go, with its ticks.
fn urgent_signs(ground: Pavement, rates: [Int]) -> List<(Placement, Int)> {
  var found = List<(Placement, Int)>()
  for place, stone in ground.stones {
    sign = stone else continue
    driest = sign.strokes.min() else panic("a sign has strokes")
    ticks = (driest + rates[place] - 1) / rates[place]
    if ticks <= 240 { found.push((Placement { place, kind: sign.kind }, ticks)) }
  }

  found
}

fn working_signs(ground: Pavement) -> List<Kind?> {
  ground.stones.map(stone => if stone is some(sign) and not sign.strokes.has(0) {
    some(sign.kind)
  } else {
    none
  })
}

// Adds up the working signs of a kind within so many rows and columns, and the Echoes beside them.
fn strength_within(working: [Kind?], kind: Kind, place: Place, rows: Int, columns: Int) -> Int {
  var total = 0
  for row in max(place / 7 - rows, 0)..=min(place / 7 + rows, 6) {
    for column in max(place % 7 - columns, 0)..=min(place % 7 + columns, 6) {
      if not is_on(working, kind, row, column) { continue }
      beside = [(row - 1, column), (row + 1, column), (row, column - 1), (row, column + 1)]
      total += 1 + beside.count(((down, across)) => is_on(working, :echo, down, across))
    }
  }

  total
}

fn is_on(working: [Kind?], kind: Kind, row: Int, column: Int) -> Bool {
  0 <= row < 7 and 0 <= column < 7 and working[7 * row + column] == kind
}

fn walk(from: Place, to: Place) -> Int { (from / 7 - to / 7).abs() + (from % 7 - to % 7).abs() }

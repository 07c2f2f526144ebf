// Whole days as they're played from the second week on, with a referee watching every tick.
import random { Rng }
import ./copybook { Copybook, Heading }
import ./engine { Engine }
import ./fixtures { book_of, practiced, random_move }
import ./game { Game, Move }
import ./job { Placement }
import ./kinds { Kind }
import ./practice { Practice }
import ./referee { Reached, Watched }
import ./square { center, stone_count }
import ./survey { Stone }

// There are eight Pupils, which is one more than there are ever volunteers for.
const layout: [Kind; stone_count] = [
  :gather, :echo, :crane, :hush, :spring, :echo, :gather,
  :pupil, :canopy, :echo, :pupil, :crane, :canopy, :echo,
  :spring, :pupil, :spring, :gather, :echo, :pupil, :hush,
  :hush, :echo, :crane, :canopy, :pupil, :crane, :echo,
  :spring, :crane, :echo, :spring, :echo, :spring, :hush,
  :echo, :canopy, :pupil, :crane, :pupil, :canopy, :pupil,
  :gather, :echo, :spring, :echo, :hush, :crane, :gather,
]

fn second_week(day_number: Int) -> Game {
  var skill = Practice()
  for _ in 0..300 { skill.record_all(Kind.all) }
  Game(day_number, skill)
}

// The layout is on every page, each in an order of its own.
fn full_book(edit rng: Rng) -> Copybook {
  var book = Copybook()
  var entries = List.filled_by(stone_count, place => Placement { place, kind: layout[place] })
  for heading in copybook.headings {
    rng.shuffle(edit entries)
    for entry in entries { book.apply(heading, :put(entry)) }
  }

  book
}

// Plays until evening, with a turn for the player every half second. `after_tick` is given the game
// and the signs that were finished.
fn play_day(
  edit day: Watched,
  turn: fn(edit Watched),
  after_tick: fn(Game, [Placement]) = ignore_tick,
) {
  while not day.game.today.sky.is_evening() {
    turn(edit day)
    for _ in 0..10 {
      finished = day.tick()
      after_tick(day.game, finished)
    }
  }
}

fn ignore_tick(_played: Game, _finished: [Placement]) {}

// For a move that's made without looking, and so may find its stone busy or bare.
fn attempt(edit day: Watched, move: Move) {
  day.play(move) catch :in_hand | :nothing_there {}
}

// Builds outward from the center, and rewrites only a sign that the helpers have let fade.
fn build(edit day: Watched) {
  today = day.game.today
  if today.calligrapher.requests.size > 1 { return }
  needy = List.filled_by(stone_count, place => place).filter(place => {
    is_tended = today.job_at(place) is not none or today.calligrapher.request_at(place) is not none
    today.ground.working(place) is none and not is_tended
  })

  next = needy.min_by(place => square.steps(center, place)) else return
  day.play(:ask(next, layout[next]))
}

// The working signs that have under 15 seconds to go.
fn drying(played: Game) -> List<Stone> {
  survey.stones(played.today, Engine(played.today.ground))
    .filter(stone => stone.condition is :working(_, ticks) and ticks < 300)
}

// Asks for every sign that's drying and goes to the pond, so that the helpers take them over. Now
// and then it wipes the Pupil of one who's busy.
fn meddle(edit day: Watched, edit rng: Rng) {
  for stone in drying(day.game) {
    if not stone.is_tended { day.play(:ask(stone.place, layout[stone.place])) }
  }

  day.play(:fetch_water)
  for one in copy day.game.today.crew {
    if one.job is not none and rng.chance(0.15) { attempt(edit day, :wipe(one.post)) }
  }
}

// `carelessness` is the share of clicks that land anywhere.
fn building_day(day_number: Int, carelessness: F64 = 0.0, seed: Int = 0) -> Reached {
  var watched = Watched(second_week(day_number)), rng = random.new(seed)
  play_day(edit watched, (edit day) => {
    if rng.chance(carelessness) {
      attempt(edit day, random_move(edit rng))
    } else {
      build(edit day)
    }
  })

  watched.reached
}

test "every tick of the second week keeps the rules, on 49 stones with six and seven helpers" {
  week = List.filled_by(7, day => building_day(8 + day))

  // The referee has checked the rules. These check that the week put them to the test.
  expect week.all(reached => reached.choices_with_crew_of(7) >= 30)
  expect week.sum(reached => reached.choices_with_crew_of(6)) >= 100
  expect week.all(reached => reached.joint_starts > 0 and reached.joint_finishes > 0)
  expect week.any(reached => reached.waits_for_water > 0)
}

test "a careless day keeps the rules, though water runs out and a helper leaves a sign half done" {
  reached = building_day(9, carelessness: 0.1, seed: 8)
  expect reached.largest_crew == 7 and reached.waits_for_water > 0 and reached.signs_abandoned > 0
}

test "stray clicks, wipes and trips to the pond break no rule on the whole square" {
  seed = each(0..21)
  expect building_day(8 + seed % 7, carelessness: 0.1, seed: seed).largest_crew > 0
}

// Builds for 25 seconds and meddles for 15, by turns.
fn fickle_day(day_number: Int, seed: Int) -> Reached {
  var watched = Watched(second_week(day_number)), rng = random.new(seed)
  play_day(edit watched, (edit day) => {
    if day.game.today.sky.tick % 800 < 500 { build(edit day) } else { meddle(edit day, edit rng) }
  })

  watched.reached
}

test "each request is finished once or still waits, however helpers take it over and leave" {
  days = List.filled_by(14, seed => fickle_day(8 + seed % 7, seed))

  // Again, these only check that the days reached each way in which a request can end.
  expect days.sum(reached => reached.requests_finished) >= 20
  expect days.sum(reached => reached.requests_returned) >= 20
  expect days.any(reached => reached.requests_taken_again > 0)
  expect days.any(reached => reached.requests_rained_on > 0)
  expect days.any(reached => reached.signs_abandoned > reached.requests_returned)
}

// Follows the copybook, with a stray move, an edit or a switch of Follow every few seconds.
fn following_day(morning: Game, seed: Int) -> Reached {
  var rng = random.new(seed), watched = Watched(morning, book: full_book(edit rng))
  heading = Heading.weather(morning.today.sky.weather)
  play_day(edit watched, (edit day) => {
    if rng.chance(if day.game.today.is_following { 0.02 } else { 0.3 }) { day.play(:toggle_follow) }
    if rng.chance(0.1) {
      attempt(edit day, random_move(edit rng)) catch :unswept | :unlearned {}
    }

    if rng.chance(0.02) { day.book.apply(heading, :remove(rng.below(stone_count))) }
    if rng.chance(0.002) { day.book.apply(heading, :clear) }
  })

  watched.reached
}

test "she follows the lowest open entry, among helpers, requests, wipes, edits and showers" {
  early =
    List.filled_by(7, seed => following_day(Game(1 + seed, practiced(:gather, 15 * seed)), seed))
  days = early + List.filled_by(14, seed => following_day(second_week(8 + seed % 7), seed))

  // These only check that the days reached each reason for her choice.
  expect days.all(reached => reached.entries_begun > 0)
    and days.any(reached => reached.largest_crew == 7)
  expect days.any(reached => reached.entries_too_dear > 0)
  expect days.any(reached => reached.entries_passed_over > 0)
}

// Follows the copybook and strays, and now and then writes over several signs that are drying.
fn writing_over_day(day_number: Int, seed: Int) -> Reached {
  var rng = random.new(seed), watched = Watched(second_week(day_number), book: full_book(edit rng))
  watched.play(:toggle_follow)
  play_day(edit watched, (edit day) => {
    signs = drying(day.game)
    if rng.chance(0.1) { attempt(edit day, random_move(edit rng)) }
    for stone in signs {
      if not rng.chance(0.05) { continue }
      attempt(edit day, :write_over(stone.place, Kind.all[rng.below(Kind.all.size)]))
    }
  })

  watched.reached
}

test "writing over signs breaks no rule, among helpers, rewrites, wipes and showers" {
  days = List.filled_by(14, seed => writing_over_day(8 + seed % 7, seed))

  // These only check that the days brought her and the helpers to the same stones.
  expect days.all(reached => reached.signs_replaced >= 10)
  expect days.sum(reached => reached.doomed_signs_kept_up) >= 50
  expect days.sum(reached => reached.requests_held_up) >= 20
  expect days.any(reached => reached.requests_finished > 0 and reached.signs_abandoned > 0)
}

// Random days don't reach this, since a helper has to arrive in the last second of a faded sign.
test "she leaves a sign that vanishes while a helper is on the way to it" {
  var entries_left = 0
  for pupil_tick in 800..900 by 10 {
    var day = Watched(Game(1, practiced(:spring, 14)), book: book_of([("D4", :gather)]))
    day.play(:toggle_follow)
    for tick in 0..1000 {
      if tick == pupil_tick { day.play(:ask(center + 1, :pupil)) }
      _ = day.tick()
    }

    entries_left += day.reached.entries_in_helpers_hands
  }

  expect entries_left > 0
}

// The game after each tick of a day of stray moves, with the signs that were finished in it.
fn straying_day(day_number: Int, book: Copybook, take rng: Rng) -> List<(Game, List<Placement>)> {
  var watched = Watched(second_week(day_number), book: book)
  var ticks = List<(Game, List<Placement>)>()
  play_day(
    edit watched,
    (edit day) => attempt(edit day, random_move(edit rng)),
    after_tick: (played, finished) => ticks.push((played, finished)),
  )
  ticks
}

test "with Follow off, a day with full pages goes as one with none" {
  seed = each(0..7)
  var rng = random.new(seed)
  book = full_book(edit rng)
  expect straying_day(8 + seed, book, rng) == straying_day(8 + seed, Copybook(), rng)
}

// Builds, meddles, strays and follows. Returns the applause, the signs that were finished, and a
// checksum of the water and of what was finished in each tick.
fn busy_day(day_number: Int) -> (Int, Int, Int) {
  var rng = random.new(day_number), checksum = 0
  var watched = Watched(second_week(day_number), book: full_book(edit rng))
  watched.play(:toggle_follow)
  play_day(
    edit watched,
    (edit day) => {
      if day.game.today.sky.tick % 1600 >= 1500 { meddle(edit day, edit rng) }
      if rng.chance(0.08) { attempt(edit day, random_move(edit rng)) }
    },
    after_tick: (played, finished) => {
      signs = finished.sum(sign => 1 + 7 * sign.place + Int(sign.kind))
      checksum = (31 * checksum + played.today.bucket.water + signs) % 1_000_003
    },
  )
  (watched.game.today.applause(), watched.game.today.signs_finished, checksum)
}

// These figures were recorded from a build that had no Write over.
test "with Write over off, the second week goes as it always has" {
  expect List.filled_by(7, day => busy_day(8 + day)) == [
    (12666, 132, 84467), (26611, 210, 483788), (43449, 154, 236282), (26333, 257, 77645),
    (40447, 143, 982988), (9806, 192, 801227), (4938, 156, 929575),
  ]
}

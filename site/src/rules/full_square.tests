// Whole days as they're played from the second week on, with a referee watching every tick.
import random
import ./copybook { Copybook }
import ./engine { Engine }
import ./fixtures { practiced, random_move }
import ./game { Game, Move }
import ./job { Placement }
import ./kinds { Kind }
import ./practice { Practice }
import ./referee { Seen }
import ./square { center, stone_count }
import ./survey

// There are eight Pupils, which is one more than there are ever volunteers for.
const layout: [Kind; stone_count] = [
  :gather, :echo, :crane, :hush, :spring, :echo, :gather,
  :pupil, :canopy, :echo, :pupil, :crane, :canopy, :echo,
  :spring, :pupil, :spring, :gather, :echo, :pupil, :hush,
  :hush, :echo, :crane, :canopy, :pupil, :crane, :echo,
  :spring, :crane, :echo, :spring, :echo, :spring, :hush,
  :echo, :canopy, :pupil, :crane, :pupil, :canopy, :pupil,
  :gather, :echo, :spring, :echo, :hush, :crane, :gather,
]

fn second_week(day_number: Int) -> Game {
  var skill = Practice()
  for _ in 0..300 { skill.record_all(Kind.all) }
  Game(day_number, skill)
}

// Builds outward from the center, and rewrites only a sign that the helpers have let fade.
fn click(edit played: Game) {
  today = played.today
  if today.calligrapher.requests.size > 1 { return }
  needy = List.filled_by(stone_count, place => place).filter(place => {
    is_tended = today.job_at(place) is not none or today.calligrapher.request_at(place) is not none
    today.ground.working(place) is none and not is_tended
  })

  next = needy.min_by(place => square.steps(center, place)) else return
  played.play(:ask(next, layout[next]))
}

// Plays until evening at two clicks a second. `carelessness` is the share that land anywhere.
fn watch_day(day_number: Int, carelessness: F64 = 0.0, seed: Int = 0) -> Seen {
  var played = second_week(day_number), rng = random.new(seed), seen = Seen {}
  while not played.today.sky.is_evening() {
    if rng.chance(carelessness) {
      played.play(random_move(edit rng)) catch :in_hand | :nothing_there {}
    } else {
      click(edit played)
    }

    for _ in 0..10 { referee.tick(edit played, edit seen) }
  }

  seen
}

test "every tick of the second week keeps the rules, on 49 stones with six and seven helpers" {
  set_time_limit(120s)
  week = List.filled_by(7, day => watch_day(8 + day))

  // The referee has checked the rules. These check that the week put them to the test.
  expect week.all(seen => seen.choices_with_crew_of(7) >= 30)
  expect week.sum(seen => seen.choices_with_crew_of(6)) >= 100
  expect week.all(seen => seen.joint_starts > 0 and seen.joint_finishes > 0)
  expect week.any(seen => seen.waits_for_water > 0)
}

test "a careless day keeps the rules, though water runs out and a helper leaves a sign half done" {
  set_time_limit(120s)
  seen = watch_day(9, carelessness: 0.1, seed: 8)
  expect seen.largest_crew == 7 and seen.waits_for_water > 0 and seen.signs_abandoned > 0
}

test "stray clicks, wipes and trips to the pond break no rule on the whole square" {
  set_time_limit(120s)
  seed = each(0..21)
  expect watch_day(8 + seed % 7, carelessness: 0.1, seed: seed).largest_crew > 0
}

// Asks for every sign that's drying and goes to the pond, so that the helpers take them over. Now
// and then it wipes the Pupil of one who's busy.
fn meddle(edit played: Game, edit rng: random.Rng) {
  for stone in survey.stones(played.today, Engine(played.today.ground)) {
    is_drying = stone.condition is :working(_, ticks) and ticks < 300
    if is_drying and not stone.is_tended { played.play(:ask(stone.place, layout[stone.place])) }
  }

  played.play(:fetch_water)
  for one in copy played.today.crew {
    if one.job is none or not rng.chance(0.15) { continue }
    played.play(:wipe(one.post)) catch :in_hand | :nothing_there {}
  }
}

// Builds for 25 seconds and meddles for 15, by turns.
fn watch_fickle_day(day_number: Int, seed: Int) -> Seen {
  var played = second_week(day_number), rng = random.new(seed), seen = Seen {}
  while not played.today.sky.is_evening() {
    if played.today.sky.tick % 800 < 500 {
      click(edit played)
    } else {
      meddle(edit played, edit rng)
    }

    for _ in 0..10 { referee.tick(edit played, edit seen) }
  }

  seen
}

test "each request is finished once or still waits, however helpers take it over and leave" {
  set_time_limit(120s)
  days = List.filled_by(14, seed => watch_fickle_day(8 + seed % 7, seed))

  // Again, these only check that the days reached each way in which a request can end.
  expect days.sum(seen => seen.requests_finished) >= 20
  expect days.sum(seen => seen.requests_returned) >= 20
  expect days.any(seen => seen.requests_taken_again > 0)
  expect days.any(seen => seen.requests_rained_on > 0)
  expect days.any(seen => seen.signs_abandoned > seen.requests_returned)
}

// The layout is on every page, each in an order of its own.
fn full_book(edit rng: random.Rng) -> Copybook {
  var book = Copybook()
  var entries = List.filled_by(stone_count, place => Placement { place, kind: layout[place] })
  for heading in copybook.headings {
    rng.shuffle(edit entries)
    for entry in entries { book.apply(heading, :put(entry)) }
  }

  book
}

// Follows the copybook, with a stray move, an edit or a switch of Follow every few seconds.
fn watch_following(take played: Game, seed: Int) -> Seen {
  var rng = random.new(seed), book = full_book(edit rng), seen = Seen {}
  weather = played.today.sky.weather
  while not played.today.sky.is_evening() {
    if rng.chance(if seen.is_following { 0.02 } else { 0.3 }) {
      played.play(:toggle_follow, book: book)
      seen.is_following = not seen.is_following
      seen.wiped.clear()
    }

    if rng.chance(0.1) {
      move = random_move(edit rng)
      {
        played.play(move, book: book)
        if move is :wipe(place) { seen.wiped.push(place) }
      } catch :unswept | :unlearned | :in_hand | :nothing_there {}
    }

    if rng.chance(0.02) {
      book.apply(:weather(weather), :remove(rng.below(stone_count)))
    }

    if rng.chance(0.002) { book.apply(:weather(weather), :clear) }
    for _ in 0..10 { referee.tick(edit played, edit seen, book: book) }
  }

  seen
}

test "she follows the lowest open entry, among helpers, requests, wipes, edits and showers" {
  set_time_limit(120s)
  early =
    List.filled_by(7, seed => watch_following(Game(1 + seed, practiced(:gather, 15 * seed)), seed))
  days = early + List.filled_by(14, seed => watch_following(second_week(8 + seed % 7), seed))

  // These only check that the days reached each reason for her choice.
  expect days.all(seen => seen.entries_begun > 0) and days.any(seen => seen.largest_crew == 7)
  expect days.any(seen => seen.entries_too_dear > 0)
  expect days.any(seen => seen.entries_passed_over > 0)
}

// Follows the copybook and strays, and now and then writes over several signs that are drying.
fn watch_writing_over(day_number: Int, seed: Int) -> Seen {
  var played = second_week(day_number), rng = random.new(seed), seen = Seen { is_following: true }
  book = full_book(edit rng)
  played.play(:toggle_follow, book: book)
  while not played.today.sky.is_evening() {
    var moves = if rng.chance(0.1) { [random_move(edit rng)] } else { List<Move>() }
    for stone in survey.stones(played.today, Engine(played.today.ground)) {
      if stone.condition is :working(_, ticks) and ticks < 300 and rng.chance(0.05) {
        moves.push(:write_over(stone.place, Kind.all[rng.below(Kind.all.size)]))
      }
    }

    for move in moves {
      {
        played.play(move, book: book)
        if move is :wipe(place) { seen.wiped.push(place) }
      } catch :in_hand | :nothing_there {}
    }

    for _ in 0..10 { referee.tick(edit played, edit seen, book: book) }
  }

  seen
}

test "writing over signs breaks no rule, among helpers, rewrites, wipes and showers" {
  set_time_limit(120s)
  days = List.filled_by(14, seed => watch_writing_over(8 + seed % 7, seed))

  // These only check that the days brought her and the helpers to the same stones.
  expect days.all(seen => seen.signs_replaced >= 10)
  expect days.sum(seen => seen.doomed_signs_kept_up) >= 50
  expect days.sum(seen => seen.requests_held_up) >= 20
  expect days.any(seen => seen.requests_finished > 0 and seen.signs_abandoned > 0)
}

// Random days don't reach this, since a helper has to arrive in the last second of a faded sign.
test "she leaves a sign that vanishes while a helper is on the way to it" {
  set_time_limit(120s)
  book = fixtures.book_of([("D4", :gather)])
  var seen = Seen { is_following: true }
  for pupil_tick in 800..900 by 10 {
    var played = Game(1, practiced(:spring, 14))
    played.play(:toggle_follow, book: book)
    seen.attention = 0
    for tick in 0..1000 {
      if tick == pupil_tick { played.play(:ask(center + 1, :pupil)) }
      referee.tick(edit played, edit seen, book: book)
    }
  }

  expect seen.entries_in_helpers_hands > 0
}

test "with Follow off, a day with full pages goes as one with none" {
  set_time_limit(120s)
  seed = each(0..7)
  var rng = random.new(seed), played = second_week(8 + seed), plain = copy played
  book = full_book(edit rng)
  while not played.today.sky.is_evening() {
    move = random_move(edit rng)
    played.play(move, book: book) catch :in_hand | :nothing_there {}
    plain.play(move) catch :in_hand | :nothing_there {}
    for _ in 0..10 { expect played.tick(book: book) == plain.tick() }
    expect played == plain
  }
}

// Builds, meddles, strays and follows. Returns the applause, the signs that were finished, and a
// checksum of the water and of what was finished in each tick.
fn outcome_of_busy_day(day_number: Int) -> (Int, Int, Int) {
  var played = second_week(day_number), rng = random.new(day_number), checksum = 0
  book = full_book(edit rng)
  played.play(:toggle_follow, book: book)
  while not played.today.sky.is_evening() {
    if played.today.sky.tick % 1600 >= 1500 { meddle(edit played, edit rng) }
    if rng.chance(0.08) {
      played.play(random_move(edit rng), book: book) catch :in_hand | :nothing_there {}
    }

    for _ in 0..10 {
      finished = played.tick(book: book).sum(sign => 1 + 7 * sign.place + Int(sign.kind))
      checksum = (31 * checksum + played.today.bucket.water + finished) % 1_000_003
    }
  }

  (played.today.applause(), played.today.signs_finished, checksum)
}

// These figures were recorded from the game as it was before it had Write over.
test "with Write over off, the second week goes as it always has" {
  set_time_limit(120s)
  expect List.filled_by(7, day => outcome_of_busy_day(8 + day)) == [
    (12666, 132, 84467), (26611, 210, 483788), (43449, 154, 236282), (26333, 257, 77645),
    (40447, 143, 982988), (9806, 192, 801227), (4938, 156, 929575),
  ]
}

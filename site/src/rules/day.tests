import ./fixtures { at, practiced }
import ./units { ml }

// Runs a day for a calligrapher who has no practice, and returns all that was finished.
fn run(edit today: Day, ticks: Int) -> List<Placement> {
  var finished = List<Placement>()
  for _ in 0..ticks { finished.append(today.tick(Practice(), Page())) }
  finished
}

// These are asked for as if every sign were learned.
fn day_with(signs: [(Str, Kind)], number: Int = 1) -> Day {
  var today = Day(number, Practice())
  for (name, kind) in signs { today.ask(at(name), kind, practiced(:crane, 300)) }
  today
}

test "the sun waits for the first request" {
  var today = day_with([])
  _ = run(edit today, 100)
  expect today.sky.tick == 0
}

test "a sign is paid for once, takes its time, and then draws applause" {
  var today = day_with([("D4", :gather), ("D4", :gather)])
  expect run(edit today, 36).is_empty()
  expect run(edit today, 1) == [Placement { place: at("D4"), kind: :gather }]
  expect today.applause() == 0
  expect run(edit today, 200).is_empty()
  expect today.applause() == 30 and today.bucket.water == 4520 * ml
}

test "a rewrite keeps the sign's kind, and goes ahead of new signs" {
  var today = day_with([("D4", :gather)])
  _ = run(edit today, 40)
  today.ask(at("C4"), :spring, Practice())
  today.ask(at("D4"), :spring, Practice())
  expect run(edit today, 100).map(sign => sign.kind) == [:gather, :spring]
}

test "she goes to the pond by herself when the bucket runs low" {
  var today = day_with([("D4", :crane), ("D3", :crane), ("D5", :crane)])
  expect run(edit today, 200).size == 2
  expect today.calligrapher.activity is :fetching(_) and today.bucket.water == 1400 * ml
  expect run(edit today, 200).size == 1
  expect today.bucket.water == 1600 * ml
}

test "a request that makes no sense is refused" {
  var today = day_with([("D4", :gather)])
  _ = run(edit today, 5)
  expect today.ask(at("A1"), :gather, Practice()) fails Refusal.unswept
  expect today.ask(at("D3"), :echo, Practice()) fails Refusal.unlearned
  expect today.wipe(at("D4"), Practice(), Page()) fails Refusal.in_hand
  expect today.wipe(at("D3"), Practice(), Page()) fails Refusal.nothing_there
  today.end()
  expect today.ask(at("D4"), :gather, Practice()) fails Refusal.evening
}

test "rain washes away a half-written sign and fills the bucket, and other requests wait" {
  var today = day_with([("D4", :crane)], number: 3)
  _ = run(edit today, 770)
  today.ask(at("C4"), :spring, Practice())
  today.ask(at("C3"), :gather, Practice())
  expect run(edit today, 169).is_empty()
  expect today.ground.is_bare() and today.bucket.water == bucket.capacity
  expect run(edit today, 40) == [Placement { place: at("C3"), kind: :gather }]

  // Under the rainbow, three onlookers clap like six.
  before = today.applause()
  _ = run(edit today, 100)
  expect today.applause() == before + 30
}

test "more practice gives a longer day on more stones" {
  today = Day(2, practiced(:gather, 50))
  expect today.reach == 2 and today.sky.sunset == 144 * ticks_per_second
}

// How many ticks a helper spends on the first sign that they rewrite.
fn first_rewrite_ticks(take today: Day) -> Int {
  var ticks = 0
  while today.is_running() {
    _ = run(edit today, 1)
    if today.crew.any(one => one.job is not none) { ticks += 1 } else if ticks > 0 { break }
  }

  ticks
}

test "an echo beside a Pupil quickens its helper" {
  // It's 3 ticks to the Gather, and then 108 units of effort at 2 or 3 a tick.
  expect first_rewrite_ticks(day_with([("D3", :gather), ("D4", :pupil)])) == 3 + 54
  expect first_rewrite_ticks(day_with([("D3", :gather), ("D4", :pupil), ("D5", :echo)])) == 3 + 36
}

import random
import ./engine
import ./fixtures { ask_for, at, game_with, listed, play_ticks, practiced, random_move, working }
import ./pavement
import ./sky
import ./survey

test "a sign counts once it's finished, and outlasts a shower and the sunset" {
  var played = Game(3, Practice())
  played.play(:ask(at("D4"), :spring))
  _ = play_ticks(edit played, 36)
  expect played.practice.total() == 0
  _ = play_ticks(edit played, 1)
  expect played.practice.count(:spring) == 1
  _ = play_ticks(edit played, 2400)
  expect played.today.sky.is_evening() and played.today.sky.has_rainbow()
  expect played.practice.count(:spring) == 1 and played.practice.total() == 1
}

test "a sign that evening interrupts doesn't count" {
  var played = Game(1, Practice())
  played.play(:ask(at("D4"), :spring))
  _ = play_ticks(edit played, 36)
  played.play(:pack_up)
  _ = play_ticks(edit played, 10)
  expect played.practice.total() == 0 and played.today.ground.is_bare()
}

test "today's arrangement has each stone's last kind, in the order first finished, but for a wipe" {
  var played = game_with([("E4", :gather), ("D4", :spring), ("C4", :gather)])
  _ = play_ticks(edit played, 200)
  played.play(:wipe(at("C4")))
  _ = play_ticks(edit played, 1000)
  expect played.today.ground.is_bare()
  played.play(:ask(at("E4"), :spring))
  played.play(:ask(at("D5"), :gather))
  _ = play_ticks(edit played, 1200)
  expect played.today.sky.is_evening()
  expect listed(played.today.arrangement) == "Spring E4, Spring D4, Gather D5"
  played.wake(2, Practice())
  expect played.today.arrangement.is_empty()
}

test "the arrangement outlasts a shower, and a stone that's wiped and written again goes last" {
  var played = game_with([("C4", :gather), ("D4", :gather)], day_number: 3)
  _ = play_ticks(edit played, 200)
  played.play(:wipe(at("C4")))
  played.play(:ask(at("C4"), :spring))
  _ = play_ticks(edit played, 590)

  // The rain comes before this one is finished.
  played.play(:ask(at("E4"), :gather))
  _ = play_ticks(edit played, 400)
  expect played.today.ground.is_bare()
    and listed(played.today.arrangement) == "Gather D4, Spring C4"
}

test "a helper keeps a modest arrangement going until evening with no more moves" {
  plan: List<(Str, Kind)> = [
    ("D3", :gather), ("D4", :canopy), ("C4", :spring), ("E4", :spring), ("D5", :pupil),
  ]
  var played = game_with(plan, gathers: 20)
  _ = play_ticks(edit played, played.today.sky.sunset - 1)
  for (name, kind) in plan { expect working(played, name) == kind }
}

// This counts finished signs its own way, by watching each stone's last stroke get wetter.
test "with several people writing at once, practice counts what appears on the ground" (seed: u8) {
  var rng = random.new(seed), played = Game(1 + seed % 7, practiced(:crane, 300))
  for name in ["D3", "D5", "C3", "E5"] { played.play(:ask(at(name), :gather)) }
  for name in ["C4", "E4"] { played.play(:ask(at(name), :pupil)) }

  var expected = copy played.practice
  for _ in 0..1400 {
    if rng.chance(0.03) {
      played.play(random_move(edit rng)) catch _ {}
    }

    before = copy played.today.ground
    _ = played.tick()
    for place, stone in played.today.ground.stones {
      now = stone else continue
      last = now.kind.strokes - 1
      was = if before.stones[place] is some(earlier) { earlier.strokes[last] } else { 0 }
      if now.strokes[last] > was { expected.record(now.kind) }
    }

    expect played.practice == expected
    in_hand = played.today.jobs().map(busy => busy.target.place)
    expect Set.of(in_hand).size == in_hand.size
  }
}

// Counts the ticks that a sign has left by drying a copy of it at the stone's present rate.
fn lifetime(ground: pavement.Pavement, today: sky.Sky, place: Place) -> Int? {
  var fading = copy (try ground.stones[place]), ticks = 0
  rate = engine.Engine(ground).drying_rate(place, today)
  while fading.works() {
    fading.dry(rate)
    ticks += 1
  }

  ticks
}

test "in any weather, each sign that a helper begins is the free one in reach with the least time" {
  var played = Game(each(1..=7), practiced(:crane, 300)), choices = 0
  ask_for(edit played, [
    ("D4", :crane), ("C3", :canopy), ("D3", :spring), ("D5", :spring), ("E5", :hush),
    ("C4", :pupil), ("E4", :pupil), ("F4", :spring), ("B4", :gather),
  ])

  for _ in 0..2000 {
    before = copy played.today
    _ = played.tick()
    for one in played.today.crew {
      begun = one.job else continue
      if before.job_at(begun.target.place) is not none { continue }
      chosen =
        lifetime(before.ground, played.today.sky, begun.target.place) else panic("it has a sign")
      expect square.steps(one.post, begun.target.place) <= 2
      for place in 0..square.stone_count {
        is_free = before.job_at(place) is none and played.today.job_at(place) is none
        if not is_free or square.steps(one.post, place) > 2 { continue }
        if lifetime(before.ground, played.today.sky, place) is some(other) {
          expect chosen <= other
        }
      }

      choices += 1
    }
  }

  expect choices > 0
}

test "no untended sign dries sooner than the one that's offered as the driest" (seed: u8) {
  var rng = random.new(seed), played = Game(1 + seed % 7, practiced(:crane, 300))
  played.play(:ask(at("D4"), :gather))
  for _ in 0..60 {
    played.play(random_move(edit rng)) catch :unswept | :in_hand | :nothing_there {}
    _ = play_ticks(edit played, 23)
    today = played.today
    stones = survey.stones(today, engine.Engine(today.ground))
    untended = stones.filter(stone => not stone.is_tended)
    least = untended.filter_map(stone => lifetime(today.ground, today.sky, stone.place)).min()
    if survey.driest(stones) is some(place) {
      expect least is not none and not stones[place].is_tended
      expect lifetime(today.ground, today.sky, place) == least
    } else {
      expect least is none
    }
  }
}

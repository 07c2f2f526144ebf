import random
import ./fixtures { at, practiced }

fn wait_ticks(edit played: Game, ticks: Int) {
  for _ in 0..ticks { _ = played.tick() }
}

test "a sign counts once it's finished, and outlasts a shower and the sunset" {
  var played = Game(3, Practice())
  played.play(:ask(at("D4"), :spring))
  wait_ticks(edit played, 36)
  expect played.practice.total() == 0
  wait_ticks(edit played, 1)
  expect played.practice.count(:spring) == 1
  wait_ticks(edit played, 2400)
  expect played.today.sky.is_evening() and played.today.sky.has_rainbow()
  expect played.practice.count(:spring) == 1 and played.practice.total() == 1
}

test "a sign that evening interrupts doesn't count" {
  var played = Game(1, Practice())
  played.play(:ask(at("D4"), :spring))
  wait_ticks(edit played, 36)
  played.play(:pack_up)
  wait_ticks(edit played, 10)
  expect played.practice.total() == 0 and played.today.ground.is_bare()
}

test "a helper keeps a modest arrangement going until evening with no more moves" {
  var played = Game(1, practiced(:gather, 20))
  plan: List<(Str, Kind)> = [
    ("D3", :gather), ("D4", :canopy), ("C4", :spring), ("E4", :spring), ("D5", :pupil),
  ]
  for (name, kind) in plan { played.play(:ask(at(name), kind)) }
  wait_ticks(edit played, played.today.sky.sunset - 1)
  for (name, kind) in plan { expect played.today.ground.working(at(name)) == kind }
}

// This counts finished signs its own way, by watching each stone's last stroke get wetter.
test "with several people writing at once, practice counts what appears on the ground" (seed: u8) {
  set_time_limit(120s)
  var rng = random.new(seed), played = Game(1 + seed % 7, practiced(:crane, 300))
  for name in ["D3", "D5", "C3", "E5"] { played.play(:ask(at(name), :gather)) }
  for name in ["C4", "E4"] { played.play(:ask(at(name), :pupil)) }

  var expected = copy played.practice
  for _ in 0..1400 {
    if rng.chance(0.03) {
      played.play(random_move(edit rng)) catch _ {}
    }

    before = copy played.today.ground
    _ = played.tick()
    for place, stone in played.today.ground.stones {
      now = stone else continue
      last = now.kind.strokes - 1
      was = if before.stones[place] is some(earlier) { earlier.strokes[last] } else { 0 }
      if now.strokes[last] > was { expected.record(now.kind) }
    }

    expect played.practice == expected
    in_hand = played.today.jobs().map(busy => busy.order.place)
    expect Set.of(in_hand).size == in_hand.size
  }
}

fn random_move(edit rng: random.Rng) -> Move {
  place = rng.below(square.stone_count)
  match rng.below(12) {
    0 | 1 => :wipe(place)
    2 => :fetch_water
    else => :ask(place, Kind.all[rng.below(Kind.all.size)])
  }
}

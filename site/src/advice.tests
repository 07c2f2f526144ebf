import ./rules/fixtures { at, practiced }
import ./rules/game { Game }

// Plays to the evening with no more moves, and lists the advice each time that it changes.
fn advice_through_day(take played: Game) -> List<Text> {
  var heard = List<Text>()
  for _ in 0..=played.today.sky.sunset {
    running = Engine(played.today.ground)
    line = now(played.today, played.practice, running, survey.stones(played.today, running))
    if heard.last() != line { heard.push(line) }
    _ = played.tick()
  }

  heard
}

test "the advice follows a sign that's left to dry on a showery day" {
  var played = Game(3, Practice())
  played.play(:ask(at("D4"), :gather))
  expect advice_through_day(played) == [
    suggestion(:spring),
    "A shower is about to wash the stones.",
    "The rain takes every sign, and fills the bucket. Plan what comes next.",
    suggestion(:gather),
    "Evening clears the stones. Your practice stays.",
  ]
}

test "the advice warns of a low bucket, a drying sign and a stopped one" {
  var played = Game(1, practiced(:gather, 300))
  for name in ["D4", "D3"] { played.play(:ask(at(name), :crane)) }
  expect advice_through_day(played).any(line => line.starts_with("The bucket is running low."))

  played = Game(1, Practice())
  played.play(:ask(at("D4"), :gather))
  heard = advice_through_day(played)
  expect heard[1].starts_with("A sign in a red frame") and heard[2].starts_with("One dry stroke")
}

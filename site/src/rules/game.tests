import ./fixtures { at }

fn wait_ticks(edit played: Game, ticks: Int) {
  for _ in 0..ticks { _ = played.tick() }
}

test "a sign counts once it's finished, and outlasts a shower and the sunset" {
  var played = Game(3, Practice())
  played.play(:ask(at("D4"), :spring))
  wait_ticks(edit played, 36)
  expect played.practice.total() == 0
  wait_ticks(edit played, 1)
  expect played.practice.count(:spring) == 1
  wait_ticks(edit played, 2400)
  expect played.today.sky.is_evening() and played.today.sky.has_rainbow()
  expect played.practice.count(:spring) == 1 and played.practice.total() == 1
}

test "a sign that evening interrupts doesn't count" {
  var played = Game(1, Practice())
  played.play(:ask(at("D4"), :spring))
  wait_ticks(edit played, 36)
  played.play(:pack_up)
  wait_ticks(edit played, 10)
  expect played.practice.total() == 0 and played.today.ground.is_bare()
}

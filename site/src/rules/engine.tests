import ./fixtures { at, written }

test "an echo strengthens the four stones beside it, and no other echo" {
  running = Engine(written([("D4", :echo), ("D3", :gather), ("E5", :gather), ("C4", :echo)]))
  expect running.onlookers() == 6 + 3
  expect running.at(at("C4"))?.strength == 1
}

test "nothing reaches round the edge of the square" {
  running = Engine(written([("G1", :echo), ("A2", :gather), ("G2", :canopy)]))
  expect running.onlookers() == 3 and running.shade(at("A2")) == 0
}

test "a spring between two echoes gives three times the water" {
  running = Engine(written([("C4", :echo), ("D4", :spring), ("E4", :echo)]))
  expect running.refill() * ticks_per_second == 180 * ml
}

test "a crane counts each kind around it once, its own included" {
  ground =
    written([("D4", :crane), ("C3", :spring), ("D3", :spring), ("E5", :hush), ("F4", :canopy)])
  expect Engine(ground).onlookers() == 9
}

test "a canopy cuts the sun around it, and a hush the wind along its row" {
  running = Engine(written([("B2", :canopy), ("G3", :hush)]))
  dawn = Sky(:breezy, 120)
  expect running.drying_rate(at("D4"), dawn) == 12 + 12 + 14
  expect running.drying_rate(at("A1"), dawn) == 12 + 4 + 14
  expect running.drying_rate(at("D3"), dawn) == 12 + 12 + 4
  expect running.drying_rate(at("C3"), dawn) == 12 + 4 + 4
}

test "a sign with one dry stroke does as little as a bare stone" (kind: Kind) {
  var ground = written([("D3", :crane), ("D4", kind)])
  ground.dry(at("D4"), 36_000)
  expect ground.kind_at(at("D4")) == kind
  expect Engine(ground) == Engine(written([("D3", :crane)]))
}

test "a faded echo leaves the gather beside it as strong as the working echoes make it" {
  var ground = written([("C4", :echo), ("D4", :gather), ("E4", :echo)])
  expect Engine(ground).onlookers() == 9
  ground.dry(at("C4"), 36_000)
  expect Engine(ground).onlookers() == 6
  ground.dry(at("D4"), 36_000)
  expect Engine(ground).onlookers() == 0
}

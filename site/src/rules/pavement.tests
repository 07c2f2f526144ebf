import ./fixtures { written }
import ./square { center }

test "a new sign starts to work with its last stroke" (kind: Kind) {
  var ground = Pavement()
  for stroke in 0..kind.strokes {
    expect ground.working(center) is none
    ground.wet(center, kind, stroke)
  }

  expect ground.working(center) == kind
}

test "a sign stops with its first dry stroke, and is gone with its last" {
  var ground = written([("D4", :gather)])
  ground.dry(center, 35_999)
  expect ground.working(center) == :gather
  ground.dry(center, 1)
  expect ground.working(center) is none
  expect ground.stones[center]?.strokes == [0, 4500, 9000]
  ground.dry(center, 8999)
  expect ground.kind_at(center) == :gather
  ground.dry(center, 1)
  expect ground.is_bare()
}

test "a sign goes on working while it's rewritten" {
  var ground = written([("D4", :gather)])
  ground.dry(center, 30_000)
  ground.wet(center, :gather, 0)
  expect ground.stones[center]?.strokes == [36_000, 10_500, 15_000]
  expect ground.working(center) == :gather
}

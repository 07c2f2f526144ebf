import ./fixtures { at, written }

fn even_situation() -> Situation {
  Situation { rates: List.filled(stone_count, 100), in_hand: [] }
}

test "a wetter sign in the sun goes before a drier one in the shade" {
  var ground = written([("C4", :gather), ("E4", :spring)]), situation = even_situation()
  ground.dry(at("C4"), 30_000)
  ground.dry(at("E4"), 20_000)
  expect choose(at("D4"), ground, situation)?.kind == :gather
  situation.rates[at("C4")] = 30
  expect choose(at("D4"), ground, situation)?.kind == :spring
}

test "a helper leaves what's fresh, out of reach or in someone else's hands" {
  var ground = written([("D4", :pupil), ("B3", :gather), ("F4", :spring)])
  var situation = even_situation()
  ground.dry(at("B3"), 35_000)
  ground.dry(at("F4"), 20_000)
  expect choose(at("D4"), ground, situation)?.kind == :spring
  situation.in_hand.push(at("F4"))
  expect choose(at("D4"), ground, situation) is none
}

test "a helper who can't pay for the soonest sign doesn't take a cheaper one" {
  var ground = written([("C4", :gather), ("E4", :crane)]), pail = Bucket(), one = Helper(at("D4"))
  ground.dry(at("C4"), 20_000)
  ground.dry(at("E4"), 30_000)
  expect pail.dip(4000 * units.ml)
  one.look_for_work(ground, even_situation(), [], Practice(), edit pail)
  expect one.job is none
}

test "a Pupil needs a volunteer, and loses its helper when a stroke dries" {
  var ground = written([("C4", :pupil), ("E4", :pupil)]), crew = List<Helper>()
  take_posts(edit crew, ground, volunteers(59))
  expect crew.is_empty()
  take_posts(edit crew, ground, volunteers(60))
  expect crew == [Helper(at("C4"))]
  ground.dry(at("C4"), 36_000)
  take_posts(edit crew, ground, volunteers(500))
  expect crew == [Helper(at("E4"))]
}

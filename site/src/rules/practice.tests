import ./fixtures { practiced }

test "a sign gets cheaper and quicker with its own practice only" {
  expect Practice().cost(:gather) == 480 * ml
  expect practiced(:gather, 1).cost(:gather) == 474_754
  expect practiced(:gather, 60).cost(:gather) == 320 * ml
  expect practiced(:gather, 60).stroke_effort(:gather) == 24
  expect practiced(:gather, 60).cost(:spring) == 540 * ml
}

test "signs of any kind count toward learning a new one" {
  var skill = practiced(:gather, 5)
  expect skill.knows(:spring) and not skill.knows(:canopy)
  skill.record(:spring)
  expect skill.knows(:canopy)
}

test "practice reads back from JSON" (finished: List<Kind>) {
  var skill = Practice()
  for kind in finished { skill.record(kind) }
  expect skill.total() == finished.size
  expect json.decode<Practice>(json.encode(skill)) == skill
}

test "the cost levels off at a third, and stays there for the largest count" {
  counts = [19_199_940, 19_199_941, 19_200_000, Int.max_value()]
  costs = counts.map(
    count => Practice { counts: Map.of([Kind.gather], kind => (kind, count)) }.cost(:gather)
  )
  expect costs == [160 * ml + 1, 160 * ml, 160 * ml, 160 * ml]
}

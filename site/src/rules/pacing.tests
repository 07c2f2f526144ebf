// A plain player, who clicks once a second, shows that the game's numbers add up to progress.
import ./diary
import ./engine { Engine }
import ./fixtures { layout, play_ticks }
import ./game { Game }
import ./kinds { Kind }
import ./practice { Practice }
import ./square { center }
import ./survey
import ./units

fn click(edit played: Game) {
  all = survey.stones(played.today, Engine(played.today.ground))
  if played.today.calligrapher.requests.size > 1 { return }
  if survey.driest(all) is some(place) and all[place].is_urgent() {
    played.play(:ask(place, :gather))
    return
  }

  bare = all.filter(stone => stone.condition == :bare)
  next = bare.min_by(stone => square.steps(center, stone.place)) else return
  wanted = layout[next.place]
  played.play(:ask(next.place, if played.practice.knows(wanted) { wanted } else { :gather }))
}

fn play_day(number: Int, skill: Practice) -> Game {
  var played = Game(number, skill)
  while not played.today.sky.is_evening() {
    click(edit played)
    _ = play_ticks(edit played, units.ticks_per_second)
  }

  played
}

test "each of the first mornings reaches further, and two weeks open everything" {
  var skill = Practice(), applause = List<Int>()
  for number in 1..=14 {
    played = play_day(number, skill)
    if number <= 7 { expect played.today.reach == number - 1 }
    skill = played.practice
    applause.push(played.today.applause())
  }

  expect square.reach_for(skill.total()) == square.full_reach
  expect Kind.all.all(kind => skill.knows(kind))

  // A week later the weather is the same, so the difference is all practice.
  for i in 0..7 { expect applause[i + 7] > 2 * applause[i] }
  expect applause.any(earned => diary.seal_for(earned) == :water_master)
}

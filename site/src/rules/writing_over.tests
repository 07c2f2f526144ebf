// One sign is written over another.
import ./copybook { Copybook }
import ./day { Refusal }
import ./fixtures { at, book_of, game_with, gathers_and_springs, listed, play_to, working }
import ./game { Game }
import ./job { Placement }
import ./practice { Practice }
import ./units { ml }

fn ten_seconds_of_gather() -> Game {
  var played = game_with([("D4", :gather)])
  _ = play_to(edit played, 10)
  played
}

test "the old sign works until the first stroke clears it, and the new one from its last" {
  var played = ten_seconds_of_gather()
  played.play(:write_over(at("D4"), :spring))
  while working(played, "D4") == :gather { _ = played.tick() }
  expect played.today.sky.tick == 213 and played.today.bucket.water == (5000 - 480 - 540) * ml
  expect played.today.ground.kind_at(at("D4")) == :spring
  expect played.today.ground.stones[at("D4")]?.strokes.map(water => water > 0)
    == [true, false, false]
  while working(played, "D4") is none { _ = played.tick() }
  expect played.today.sky.tick == 237
  _ = play_to(edit played, 15)
  expect working(played, "D4") == :spring and gathers_and_springs(played) == (1, 1)
  expect played.today.applause() == 26
}

test "a plain request, the same kind, or asking again gives an ordinary rewrite" {
  d4 = at("D4")
  var played = ten_seconds_of_gather()
  match each(0..4) {
    0 => played.play(:ask(d4, :spring))
    1 => played.play(:write_over(d4, :gather))
    again => {
      played.play(:write_over(d4, :spring))
      played.play(if again == 2 { :write_over(d4, :gather) } else { :ask(d4, :spring) })
    }
  }

  expect play_to(edit played, 15) == "Gather D4" and gathers_and_springs(played) == (2, 0)
  expect working(played, "D4") == :gather and played.today.applause() == 39
}

test "it waits its turn among the bare stones, behind rewrites" {
  var played = game_with([("D4", :gather), ("C4", :gather)])
  _ = play_to(edit played, 10)
  played.play(:ask(at("E4"), :gather))
  played.play(:write_over(at("D4"), :spring))
  played.play(:ask(at("C4"), :spring))
  expect play_to(edit played, 13) == "Gather C4" and working(played, "D4") == :gather
  expect play_to(edit played, 20) == "Gather E4, Spring D4"
    and gathers_and_springs(played) == (4, 1)
  expect working(played, "D4") == :spring
}

test "it goes before a later request for a bare stone, and keeps its turn when it's changed" {
  var played = game_with([("D4", :gather)], gathers: 6)
  _ = play_to(edit played, 10)
  played.play(:write_over(at("D4"), :spring))
  played.play(:ask(at("E4"), :gather))
  played.play(:write_over(at("D4"), :canopy))
  expect play_to(edit played, 20) == "Canopy D4, Gather E4"
}

test "the old sign works while she fetches water for the new one" {
  var played = game_with([("E4", :gather), ("D4", :crane), ("D3", :crane)], gathers: 300)
  _ = play_to(edit played, 15)
  expect played.today.bucket.water / ml == 1206
  played.play(:write_over(at("E4"), :crane))
  _ = play_to(edit played, 19)
  expect played.today.calligrapher.activity is :fetching(_) and working(played, "E4") == :gather
  _ = play_to(edit played, 30)
  expect working(played, "E4") == :crane and played.today.bucket.water / ml == 1445
  expect played.practice.count(:crane) == 3 and played.practice.count(:gather) == 301
}

test "the cloth removes both the sign and the request" {
  var played = ten_seconds_of_gather()
  played.play(:write_over(at("D4"), :spring))
  played.play(:wipe(at("D4")))
  expect play_to(edit played, 15) == "" and played.today.ground.is_bare()
  expect gathers_and_springs(played) == (1, 0) and played.today.bucket.water == 4520 * ml
}

test "the stone keeps its place in the arrangement, and isn't passed over" {
  book = book_of([("D4", :gather), ("C4", :gather)])
  var played = Game(1, Practice())
  played.play(:toggle_follow, book: book)
  _ = play_to(edit played, 10, book: book)
  played.play(:write_over(at("D4"), :spring), book: book)
  _ = play_to(edit played, 15, book: book)
  expect working(played, "D4") == :spring
  expect listed(played.today.arrangement) == "Spring D4, Gather C4"
  _ = play_to(edit played, 65, book: book)
  expect working(played, "D4") == :gather and gathers_and_springs(played) == (4, 1)
}

test "after a shower, it's a request for a bare stone" {
  var played = game_with([("D4", :gather)], day_number: 3)
  _ = play_to(edit played, 38)
  for name in ["C4", "E4"] { played.play(:ask(at(name), :gather)) }
  played.play(:write_over(at("D4"), :spring))
  _ = play_to(edit played, 40)
  expect played.today.ground.is_bare()
  expect play_to(edit played, 55) == "Gather E4, Spring D4"
  expect working(played, "E4") == :gather and working(played, "D4") == :spring
  expect played.today.ground.kind_at(at("C4")) is none
}

test "it's refused as any other request is" {
  var played = ten_seconds_of_gather()
  expect played.play(:write_over(at("A1"), :spring)) fails Refusal.unswept
  expect played.play(:write_over(at("D4"), :echo)) fails Refusal.unlearned
  played.play(:write_over(at("D4"), :spring))
  _ = played.tick()
  expect played.play(:write_over(at("D4"), :gather)) fails Refusal.in_hand
  played.play(:pack_up)
  expect played.play(:write_over(at("D4"), :spring)) fails Refusal.evening
}

// She's just back from the pond, and a helper has begun to rewrite the Gather on D3, which she was
// asked to write a Spring over.
fn helper_in_the_way(book: Copybook) -> Game {
  var played = game_with([("D3", :gather), ("D4", :pupil)], gathers: 14)
  _ = play_to(edit played, 24)
  played.play(:fetch_water)
  played.play(:write_over(at("D3"), :spring))
  played.play(:toggle_follow, book: book)
  _ = play_to(edit played, 31, book: book)
  expect played.today.crew.map(one => one.job?.target)
    == [some(Placement { place: at("D3"), kind: :gather })]
  played
}

test "a helper keeps the old sign up meanwhile, and the copybook waits for the request" {
  book = book_of([("C3", :gather)])
  var played = helper_in_the_way(book)
  expect play_to(edit played, 34, book: book) == "Gather D3, Spring D3"
  expect working(played, "D3") == :spring and played.practice.count(:spring) == 1
}

test "she goes on to a later request while a helper has the stone" {
  book = book_of([("D3", :gather)])
  var played = helper_in_the_way(book)
  played.play(:ask(at("C3"), :gather))
  _ = played.tick(book: book)
  expect played.today.calligrapher.current_job()?.target.place == at("C3")
  _ = play_to(edit played, 38, book: book)
  expect working(played, "D3") == :spring and played.practice.count(:spring) == 1
}

test "the request outlasts a helper who loses their Pupil, and gives one sign" {
  book = book_of([("D3", :gather)])
  var played = helper_in_the_way(book)
  played.play(:wipe(at("D4")))
  expect play_to(edit played, 40, book: book) == "Spring D3"
}

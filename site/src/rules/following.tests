// The calligrapher follows a page of the copybook.
import ./copybook { Copybook }
import ./day { Refusal }
import ./fixtures { at, book_of, gathers_and_springs, play_to, practiced, short_page, working }
import ./game { Game }
import ./practice { Practice }
import ./square
import ./units { ml }

fn following(book: Copybook, day_number: Int = 1, gathers: Int = 0) -> Game {
  var played = Game(day_number, practiced(:gather, gathers))
  played.play(:toggle_follow, book: book)
  played
}

fn in_hand(played: Game) -> Text? {
  square.name(try played.today.calligrapher.current_job()?.target.place)
}

test "Follow is refused without an entry on a swept stone, and in the evening" {
  var played = Game(1, Practice())
  for book in [Copybook(), book_of([("A1", :gather)])] {
    expect played.play(:toggle_follow, book: book) fails Refusal.nothing_to_follow
  }

  expect not played.today.has_begun
  played = following(book_of(short_page))
  played.play(:pack_up)
  expect not played.today.is_following
  expect played.play(:toggle_follow, book: book_of(short_page)) fails Refusal.evening
}

test "she writes the short page in order, and each sign again once it has vanished" {
  book = book_of(short_page)
  var played = following(book)
  expect play_to(edit played, 10, book: book) == "Gather D4, Spring D3, Gather C4"
    and gathers_and_springs(played) == (2, 1)
  expect play_to(edit played, 46, book: book) == "" and in_hand(played) is none
  expect played.today.ground.stones[at("D4")] is some(sign) and not sign.works()
  _ = play_to(edit played, 48, book: book)
  expect in_hand(played) == "D4"
  _ = play_to(edit played, 120, book: book)
  expect gathers_and_springs(played) == (6, 3) and played.today.applause() == 565
}

test "requests go first, and the page takes their stones back when they vanish" {
  book = book_of(short_page)
  var played = following(book)
  _ = play_to(edit played, 1, book: book)
  played.play(:ask(at("C4"), :spring))
  played.play(:ask(at("E4"), :gather))
  expect play_to(edit played, 15, book: book) == "Gather D4, Spring C4, Gather E4, Spring D3"
    and gathers_and_springs(played) == (2, 2)
  expect working(played, "C4") == :spring
  _ = play_to(edit played, 60, book: book)
  expect working(played, "C4") == :gather and gathers_and_springs(played) == (4, 3)
  expect played.today.ground.kind_at(at("E4")) is none
}

test "a wiped entry is passed over until Follow is switched on afresh" {
  book = book_of(short_page)
  var played = following(book)
  _ = play_to(edit played, 1, book: book)
  played.play(:wipe(at("D3")), book: book)
  expect played.play(:wipe(at("D3")), book: book) fails Refusal.nothing_there
  expect play_to(edit played, 20, book: book) == "Gather D4, Gather C4"
  for _ in 0..2 { played.play(:toggle_follow, book: book) }
  expect play_to(edit played, 25, book: book) == "Spring D3"
    and gathers_and_springs(played) == (2, 1)
}

test "a wiped sign and a wiped request are passed over too, even after a shower" {
  book = book_of(short_page)
  var played = following(book, day_number: 3)
  _ = play_to(edit played, 3, book: book)
  played.play(:ask(at("C4"), :spring))
  for name in ["D4", "C4"] { played.play(:wipe(at(name)), book: book) }
  expect play_to(edit played, 60, book: book) == "Spring D3, Spring D3"
}

test "she fetches water for the lowest entry, though she could pay for a later one" {
  book = book_of([("D4", :crane), ("D3", :crane), ("C4", :crane), ("E4", :gather)])
  var played = following(book, gathers: 300)
  expect play_to(edit played, 9, book: book) == "Crane D4, Crane D3"
    and played.today.bucket.water / ml == 1419
  expect played.today.calligrapher.activity is :fetching(_)
  expect play_to(edit played, 12, book: book) == "" and in_hand(played) is none
  expect play_to(edit played, 25, book: book) == "Crane C4, Gather E4"
    and played.today.bucket.water / ml == 1445
  expect played.practice.count(:crane) == 3 and played.practice.count(:gather) == 301
}

test "she chooses afresh after the pond, from the page as it is then" {
  var book = book_of([("D4", :crane), ("D3", :crane), ("C4", :crane), ("E4", :gather)])
  var played = following(book, gathers: 300)
  _ = play_to(edit played, 12, book: book)
  book.apply(:everyday, :remove(at("C4")))
  expect play_to(edit played, 25, book: book) == "Gather E4"
}

test "switched off, she finishes the sign or the trip in hand and no more" {
  book = book_of([("D4", :crane), ("D3", :crane), ("C4", :crane)])
  (seconds, finished, water) = each((1, "Crane D4", 3200), (12, "", 3419))
  var played = following(book, gathers: 300)
  _ = play_to(edit played, seconds, book: book)
  played.play(:toggle_follow, book: Copybook())
  expect play_to(edit played, 30, book: book) == finished
    and played.today.bucket.water / ml == water
}

test "a showery day follows its own page, and writes it again after the rain" {
  var book = book_of(short_page)
  book.apply(:weather(:showery), :copy_from(:everyday))
  book.apply(:everyday, :keep(book_of([("E4", :gather)]).page(:everyday)))
  var played = following(book, day_number: 3)
  expect play_to(edit played, 40, book: book) == "Gather D4, Spring D3, Gather C4"
    and played.today.ground.is_bare()
  expect play_to(edit played, 47, book: book) == "" and in_hand(played) == "D4"
  expect play_to(edit played, 57, book: book) == "Gather D4, Spring D3, Gather C4"
    and gathers_and_springs(played) == (4, 2)
  expect ["D4", "D3", "C4"].all(name => working(played, name) is not none)
}

test "an entry waits until its sign is learned" {
  book = book_of([("D4", :canopy), ("D3", :gather), ("C4", :gather)])
  var played = following(book, gathers: 5)
  expect play_to(edit played, 10, book: book) == "Gather D3, Canopy D4, Gather C4"
}

// The calligrapher follows a page of the copybook.
import ./copybook { Copybook }
import ./day { Refusal }
import ./fixtures { at, book_of, practiced, short_page }
import ./game { Game }
import ./job { Placement }
import ./kinds { Kind }
import ./practice { Practice }
import ./square
import ./units { ml, ticks_per_second }

fn following(book: Copybook, day_number: Int = 1, gathers: Int = 0) -> Game {
  var played = Game(day_number, practiced(:gather, gathers))
  played.play(:toggle_follow, book: book)
  played
}

// Plays until the day is this many seconds old, and names the stones that were finished.
fn play_to(edit played: Game, seconds: Int, book: Copybook) -> Text {
  var finished = List<Placement>()
  for _ in played.today.sky.tick..seconds * ticks_per_second {
    finished.append(played.tick(book: book))
  }

  finished.map(sign => square.name(sign.place)).join(" ")
}

fn counts(played: Game) -> (Int, Int) {
  (played.practice.count(:gather), played.practice.count(:spring))
}

fn in_hand(played: Game) -> Text? {
  square.name(try played.today.calligrapher.current_job()?.target.place)
}

test "Follow is refused without an entry on a swept stone, and in the evening" {
  var played = Game(1, Practice())
  for book in [Copybook(), book_of([("A1", :gather)])] {
    expect played.play(:toggle_follow, book: book) fails Refusal.nothing_to_follow
  }

  expect not played.today.has_begun
  played = following(book_of(short_page))
  played.play(:pack_up)
  expect not played.today.is_following
  expect played.play(:toggle_follow, book: book_of(short_page)) fails Refusal.evening
}

test "she writes the short page in order, and each sign again once it has vanished" {
  book = book_of(short_page)
  var played = following(book)
  expect play_to(edit played, 10, book) == "D4 D3 C4" and counts(played) == (2, 1)
  expect play_to(edit played, 46, book) == "" and in_hand(played) is none
  expect played.today.ground.stones[at("D4")] is some(sign) and not sign.works()
  _ = play_to(edit played, 48, book)
  expect in_hand(played) == "D4"
  _ = play_to(edit played, 120, book)
  expect counts(played) == (6, 3) and played.today.applause() == 565
}

test "requests go first, and the page takes their stones back when they vanish" {
  book = book_of(short_page)
  var played = following(book)
  _ = play_to(edit played, 1, book)
  played.play(:ask(at("C4"), :spring))
  played.play(:ask(at("E4"), :gather))
  expect play_to(edit played, 15, book) == "D4 C4 E4 D3" and counts(played) == (2, 2)
  expect played.today.ground.working(at("C4")) == :spring
  _ = play_to(edit played, 60, book)
  expect played.today.ground.working(at("C4")) == :gather and counts(played) == (4, 3)
  expect played.today.ground.kind_at(at("E4")) is none
}

test "a wiped entry is passed over until Follow is switched on afresh" {
  book = book_of(short_page)
  var played = following(book)
  _ = play_to(edit played, 1, book)
  played.play(:wipe(at("D3")), book: book)
  expect played.play(:wipe(at("D3")), book: book) fails Refusal.nothing_there
  expect play_to(edit played, 20, book) == "D4 C4"
  for _ in 0..2 { played.play(:toggle_follow, book: book) }
  expect play_to(edit played, 25, book) == "D3" and counts(played) == (2, 1)
}

test "a wiped sign and a wiped request are passed over too, even after a shower" {
  book = book_of(short_page)
  var played = following(book, day_number: 3)
  _ = play_to(edit played, 3, book)
  played.play(:ask(at("C4"), :spring))
  for name in ["D4", "C4"] { played.play(:wipe(at(name)), book: book) }
  expect play_to(edit played, 60, book) == "D3 D3"
}

test "she fetches water for the lowest entry, though she could pay for a later one" {
  book = book_of([("D4", :crane), ("D3", :crane), ("C4", :crane), ("E4", :gather)])
  var played = following(book, gathers: 300)
  expect play_to(edit played, 9, book) == "D4 D3" and played.today.bucket.water / ml == 1419
  expect played.today.calligrapher.activity is :fetching(_)
  expect play_to(edit played, 12, book) == "" and in_hand(played) is none
  expect play_to(edit played, 25, book) == "C4 E4" and played.today.bucket.water / ml == 1445
  expect played.practice.count(:crane) == 3 and played.practice.count(:gather) == 301
}

test "she chooses afresh after the pond, from the page as it is then" {
  var book = book_of([("D4", :crane), ("D3", :crane), ("C4", :crane), ("E4", :gather)])
  var played = following(book, gathers: 300)
  _ = play_to(edit played, 12, book)
  book.apply(:everyday, :remove(at("C4")))
  expect play_to(edit played, 25, book) == "E4"
}

test "switched off, she finishes the sign or the trip in hand and no more" {
  book = book_of([("D4", :crane), ("D3", :crane), ("C4", :crane)])
  (seconds, finished, water) = each((1, "D4", 3200), (12, "", 3419))
  var played = following(book, gathers: 300)
  _ = play_to(edit played, seconds, book)
  played.play(:toggle_follow, book: Copybook())
  expect play_to(edit played, 30, book) == finished and played.today.bucket.water / ml == water
}

test "a showery day follows its own page, and writes it again after the rain" {
  var book = book_of(short_page)
  book.apply(:weather(:showery), :copy_from(:everyday))
  book.apply(:everyday, :keep(book_of([("E4", :gather)]).page(:everyday)))
  var played = following(book, day_number: 3)
  expect play_to(edit played, 40, book) == "D4 D3 C4" and played.today.ground.is_bare()
  expect play_to(edit played, 47, book) == "" and in_hand(played) == "D4"
  expect play_to(edit played, 57, book) == "D4 D3 C4" and counts(played) == (4, 2)
  expect ["D4", "D3", "C4"].all(name => played.today.ground.working(at(name)) is not none)
}

test "an entry waits until its sign is learned" {
  book = book_of([("D4", :canopy), ("D3", :gather), ("C4", :gather)])
  var played = following(book, gathers: 5)
  expect play_to(edit played, 10, book) == "D3 D4 C4"
}

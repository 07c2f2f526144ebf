// A run of days. The fields can't be written from outside, so the functions here are the only ways
// in which a game changes, and each one says what it does to practice.
import ./copybook { Copybook, Page }
import ./day { Day }
import ./job { Placement }
import ./kinds { Kind }
import ./practice { Practice }
import ./square { Place }
import ./tick_lemmas
import ./tick_rules

pub type Move =
  | ask(Place, Kind)
  | write_over(Place, Kind)
  | wipe(Place)
  | fetch_water
  | toggle_follow
  | pack_up

pub type Game { pub readonly practice: Practice, pub readonly today: Day }
  claim @today.ground.has_begun_to_dry()

pub fn Game.new(day_number: Int, skill: Practice) -> Game {
  claim result.practice == skill
  claim result.today.ground.is_bare() and result.today.applause() == 0
  claim not result.today.is_following and tick_rules.has_plain_requests(result.today)

  Game { practice: skill, today: Day(day_number, skill) }
}

// `saved` may be ahead, if another tab has been played, or behind, if the browser couldn't save.
pub fn Game.wake(edit self, day_number: Int, saved: Practice) {
  claim every kind: Kind {
    @practice.count(kind) == max((old @practice).count(kind), saved.count(kind))
  }

  claim @today.ground.is_bare() and @today.applause() == 0 and @today.crew.is_empty()
  claim not @today.is_following and tick_rules.has_plain_requests(@today)

  @practice.catch_up(saved)
  @today = Day(day_number, @practice)
}

// The page that's being followed. With Follow off it's empty, so the copybook can't affect the day.
pub fn Game.plan(self, book: Copybook) -> Page {
  claim result.entries
    == if @today.is_following { book.page_for(@today.sky.weather).entries } else { [] }

  if @today.is_following { book.page_for(@today.sky.weather) } else { Page() }
}

pub fn Game.open_entries(self, book: Copybook) -> List<Placement> {
  @plan(book).entries.filter(entry => @today.is_open(entry, @practice))
}

pub fn Game.play(edit self, move: Move, book: Copybook = Copybook()) {
  claim identical(@practice, old @practice)
  claim if tick_rules.has_plain_requests(old @today) and move is not :write_over(_, _) {
    tick_rules.has_plain_requests(@today)
  }

  match move {
    :ask(place, kind) => @today.ask(place, kind, @practice)
    :write_over(place, kind) => @today.add_request(place, kind, @practice)
    :wipe(place) => @today.wipe(place, @practice, @plan(book))
    :fetch_water => @today.fetch_water()
    :toggle_follow => @today.toggle_follow(book.page_for(@today.sky.weather))
    :pack_up => @today.end()
  }
}

// Moves on by one tick, and returns the signs that were finished in it.
pub fn Game.tick(edit self, book: Copybook = Copybook()) -> List<Placement> {
  claim every kind: Kind {
    @practice.count(kind) == (old @practice).count(kind) + result.count(sign => sign.kind == kind)
  }

  // The same again without trusting that list, by counting the signs that appeared on the stones.
  claim every kind: Kind {
    appeared = tick_rules.finished_signs(old @today, @today).count(other => other == kind)
    gain = @practice.count(kind) - (old @practice).count(kind)
    gain == if tick_rules.is_dry(old @today, @today) { appeared } else { 0 }
  }

  // The harm to rule out is that a sunset or a shower costs the player something they earned.
  claim if @today.sky.is_evening() or @today.sky.is_raining() { @practice == old @practice }

  claim (old @today).is_following or not @today.is_following
  claim tick_rules.follows((old self).plan(book), old @today, @today, old @practice)

  // The harm to rule out is a copybook that acts unbidden, keeps the player waiting, or writes over
  // a sign or on a stone that they've wiped.
  claim if tick_rules.newly_copied(old @today, @today) is some(begun) {
    (old @today).is_following
      and @today.calligrapher.requests.is_empty()
      and (old @today).ground.stones[begun.place] is none
      and not @today.passed_over.has(begun.place)
  }

  // The harm to rule out is a stone with strokes of two kinds, or a sign that's replaced unasked.
  claim tick_rules.replaces_cleanly(old @today, @today)
  claim if tick_rules.has_plain_requests(old @today) { tick_rules.has_plain_requests(@today) }

  finished = @today.tick(@practice, @plan(book))
  spec appeared = tick_rules.finished_signs(old @today, @today)
  prove every kind: Kind {
    if tick_rules.is_dry(old @today, @today) {
      finished.count(sign => sign.kind == kind) == appeared.count(other => other == kind)
    }
  } by {
    tick_lemmas.reports_add_up(finished, appeared, kind, square.stone_count)
  }

  @practice.record_all(finished.map(sign => sign.kind))
  finished
}

// With Follow off, a tick or any move but Follow does just what it would with an empty copybook.
pub proof fn unfollowed_pages_change_nothing(played: Game, move: Move, book: Copybook) {
  require not played.today.is_following and move != :toggle_follow
  claim if after_tick(played, book) is some(with_pages)
      and after_tick(played, Copybook()) is some(without) {
    identical(with_pages, without) and not with_pages.today.is_following
  }

  claim if after_move(played, move, book) is some(with_pages)
      and after_move(played, move, Copybook()) is some(without) {
    identical(with_pages, without) and not with_pages.today.is_following
  }
}

fn after_tick(take played: Game, book: Copybook) -> Game? {
  _ = played.tick(book: book)
  played
}

fn after_move(take played: Game, move: Move, book: Copybook) -> Game? {
  played.play(move, book: book) catch _ {}
  played
}

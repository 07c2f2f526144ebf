// The game that's being played, and when it's saved.
import ./rules/copybook { Edit, Heading, Page }
import ./rules/diary { Diary }
import ./rules/engine { Engine }
import ./rules/game { Game, Move }
import ./rules/kinds { Kind }
import ./rules/survey
import ./saving
import ./sound
import ./switches

live saved_diary = saving.saved_diary(on.outside_change: catch_up_with_other_tab())
live saved_book = saving.saved_copybook()

var current = Game(@saved_diary.value.next_day(), @saved_diary.value.practice)
pub var morning_skill = @saved_diary.value.practice

pub live record = @saved_diary.value
pub live book = @saved_book.value
pub live today = @current.today
pub live skill = @current.practice
pub live running = Engine(@today.ground)
pub live stones = survey.stones(@today, @running, open_entries: @current.open_entries(@book))

pub fn play(move: Move) {
  was_evening = @today.sky.is_evening()
  @current.play(move, book: @book)
  if @today.sky.is_evening() and not was_evening { save_day() }
}

pub fn advance(ticks: Int) {
  if ticks == 0 { return }
  var finished = List<Kind>()
  for _ in 0..ticks {
    finished.append(@current.tick(book: @book).map(sign => sign.kind))
  }

  // Adding to what's saved, and not replacing it, keeps what another tab has earned.
  if not finished.is_empty() { save(it => it.record_all(finished)) }
  if @today.sky.is_evening() { save_day() }
  if finished.last() is some(kind) { sound.drip(kind) }
}

// This has another tab's edits, even if they haven't been heard of yet.
pub fn newest_page(heading: Heading) -> Page {
  @saved_book.read_again()
  @book.page(heading)
}

pub fn edit_page(heading: Heading, change: Edit) {
  @saved_book.change(it => it.apply(heading, change))
}

// The game that the next morning would begin with, going by what's saved now.
pub fn tomorrow() -> Game { morning(@today.number + 1) }

fn morning(earliest_day: Int) -> Game {
  var woken = @current
  woken.wake(max(earliest_day, @record.next_day()), @record.practice)
  woken
}

pub fn next_morning() {
  if not @today.sky.is_evening() { return }
  wake_to(tomorrow())
  switches.reset_pace()
}

// A day that's under way is left alone, and catches up in the morning.
fn catch_up_with_other_tab() {
  if not @today.has_begun { wake_to(morning(@today.number)) }
}

fn wake_to(take woken: Game) {
  if woken.today.number != @today.number { switches.reset_write_over() }
  @current = woken
  @morning_skill = @skill
}

fn save_day() {
  @saved_diary.read_again()
  line = @record.line_for(@today)
  save(it => it.days.push(line))
}

fn save(change: pure fn(edit Diary)) {
  @saved_diary.add(change)
  @saved_book.mend()
}

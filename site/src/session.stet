// The game that's being played, and the clock that drives it.
import ./rules/copybook { Edit, Heading, Page }
import ./rules/diary { Diary }
import ./rules/engine { Engine }
import ./rules/game { Game, Move }
import ./rules/kinds { Kind }
import ./rules/survey
import ./rules/units { ticks_per_second }
import ./saving
import ./sound

const tick_length = 1s / ticks_per_second
pub const hurried_speed = 3

live saved_diary = saving.saved_diary(on.outside_change: follow_other_tab())
live saved_book = saving.saved_copybook()

var current = Game(@saved_diary.value.next_day(), @saved_diary.value.practice)
pub var morning_skill = @saved_diary.value.practice
pub var is_paused = false
pub var is_hurried = false
pub var is_writing_over = false
var is_reading = false
pub var is_planning = false

pub live record = @saved_diary.value
pub live book = @saved_book.value
pub live today = @current.today
pub live skill = @current.practice
pub live running = Engine(@today.ground)
pub live stones = survey.stones(@today, @running, open_entries: @current.open_entries(@book))

pub fn play(move: Move) {
  was_evening = @today.sky.is_evening()
  @current.play(move, book: @book)
  if @today.sky.is_evening() and not was_evening { save_day() }
}

// The sun waits while a dialog covers the stones.
pub fn set_reading(is_on: Bool) { @is_reading = is_on }

// The copybook can open over another dialog, so the sun waits for it separately.
pub fn set_planning(is_on: Bool) { @is_planning = is_on }

// This has another tab's edits, even if they haven't been heard of yet.
pub fn newest_page(heading: Heading) -> Page {
  @saved_book.read_again()
  @book.page(heading)
}

pub fn edit_page(heading: Heading, change: Edit) {
  @saved_book.change(it => it.apply(heading, change))
}

pub fn toggle_pause() { @is_paused = not @is_paused }

pub fn toggle_hurry() { @is_hurried = not @is_hurried }

pub fn toggle_write_over() { @is_writing_over = not @is_writing_over }

// The game that the next morning would begin with, going by what's saved now.
pub fn tomorrow() -> Game { morning(@today.number + 1) }

fn morning(earliest_day: Int) -> Game {
  var woken = @current
  woken.wake(max(earliest_day, @record.next_day()), @record.practice)
  woken
}

pub fn next_morning() {
  if not @today.sky.is_evening() { return }
  wake_to(tomorrow())
  @is_paused = false
  @is_hurried = false
}

// A day that's under way is left alone, and catches up in the morning.
fn follow_other_tab() {
  if not @today.has_begun { wake_to(morning(@today.number)) }
}

fn wake_to(take woken: Game) {
  if woken.today.number != @today.number { @is_writing_over = false }
  @current = woken
  @morning_skill = @skill
}

task keep_time {
  run while @today.is_running() and not @is_paused and not @is_reading and not @is_planning

  var last_time = Clock.monotonic(), owed = 0s
  loop {
    // A hidden tab gets no frames, and may be closed without being shown again.
    await race(() => { _ = await Window.next_frame() }, () => await sleep(1s))
    now = Clock.monotonic()
    owed += (now - last_time) * if @is_hurried { hurried_speed } else { 1 }
    last_time = now
    ticks = owed / tick_length
    owed -= tick_length * ticks
    advance(min(ticks, @today.sky.sunset - @today.sky.tick))
  }
}

fn advance(ticks: Int) {
  if ticks == 0 { return }
  var finished = List<Kind>()
  for _ in 0..ticks {
    finished.append(@current.tick(book: @book).map(sign => sign.kind))
  }

  // Adding to what's saved, and not replacing it, keeps what another tab has earned.
  if not finished.is_empty() { save(it => it.record_all(finished)) }
  if @today.sky.is_evening() { save_day() }
  if finished.last() is some(kind) { sound.drip(kind) }
}

fn save_day() {
  @saved_diary.read_again()
  entry = @record.entry_for(@today)
  save(it => it.days.push(entry))
}

fn save(change: pure fn(edit Diary)) {
  @saved_diary.add(change)
  @saved_book.mend()
}

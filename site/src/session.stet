// The game that's being played, and the clock that drives it.
import ./rules/engine { Engine }
import ./rules/game { Game, Move }
import ./rules/practice { Practice }
import ./rules/survey
import ./rules/units { ticks_per_second }

const tick_ms = 1000.0 / F64(ticks_per_second)

var current = Game(1, Practice())

pub live today = @current.today
pub live skill = @current.practice
pub live running = Engine(@today.ground)
pub live stones = survey.stones(@today, @running)

pub fn play(move: Move) { @current.play(move) }

// A hidden tab gets no frames, so its day catches up when it's shown again. That's never more than
// the rest of one day, since evening waits for the player.
task keep_time {
  run while @today.is_running()

  var last_frame = await Window.next_frame(), owed_ms = 0.0
  loop {
    now = await Window.next_frame()
    owed_ms += now - last_frame
    last_frame = now
    while owed_ms >= tick_ms and @current.today.is_running() {
      _ = @current.tick()
      owed_ms -= tick_ms
    }
  }
}

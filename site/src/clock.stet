// Turns the time that passes into the game's ticks.
import ./open_dialogs
import ./rules/units { ticks_per_second }
import ./session
import ./switches

const tick_length = 1s / ticks_per_second
pub const hurried_speed = 3

// This view draws nothing. The day goes on for as long as it's on the page.
pub view DayClock() {
  task keep_time {
    run while session.today.is_running() and not switches.is_paused and open_dialogs.is_empty

    var last_time = Clock.monotonic(), owed = 0s
    loop {
      // A hidden tab gets no frames, and may be closed without being shown again.
      await race(() => { _ = await Window.next_frame() }, () => await sleep(1s))
      now = Clock.monotonic()
      owed += (now - last_time) * if switches.is_hurried { hurried_speed } else { 1 }
      last_time = now
      ticks = owed / tick_length
      owed -= tick_length * ticks
      session.advance(min(ticks, session.today.sky.sunset - session.today.sky.tick))
    }
  }
}

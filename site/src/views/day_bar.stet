// The day, its weather and its clock.
import icons { Icon }
import widgets/dialog
import widgets/menus
import ../clock
import ../hand
import ../open_dialogs
import ../rules/sky { Sky }
import ../session
import ../switches
import ../words

pub view DayBar() {
  live sky = session.today.sky
  live outlook = words.outlook(@sky.weather)

  <header>
    <h2>
      <menus.Popover
        class="plain weather"
        popup_label="The weather"
        popup_class="outlook"
        data-tip={@outlook}
      >
        view label() {
          "Day {session.today.number} " <small>{@sky.weather.title}</small>
        }
        {@outlook}
      </menus.Popover>
    </h2>
    <SunTrack sky={@sky}/>
    <span id="time-left" role="timer" aria-label="Time until evening">
      {words.clock(@sky.sunset - @sky.tick)}
    </span>
    <div class="buttons"><TimeButtons/></div>
  </header>
}

view SunTrack(sky: Sky) {
  <div class="track" aria-hidden="true">
    if sky.shower() is some((start, _)) {
      <span class="shower" style.left="{percent(start, sky)}%">
        <Icon name={icons.cloud_rain}/>
      </span>
    }
    <span class="sun" style.left="{percent(sky.tick, sky)}%"><Icon name={icons.sun}/></span>
  </div>
}

fn percent(tick: Int, sky: Sky) -> F64 { (100.0 * F64(tick) / F64(sky.sunset)).round_to(1) }

view TimeButtons() {
  <button
    class="ghost icon"
    aria-label="Pause"
    aria-pressed={switches.is_paused}
    data-tip="Stop the sun while you plan"
    data-tip-keys="P"
    on.click={switches.toggle_pause()}
  >
    <Icon name={icons.pause}/>
  </button>
  <button
    class="ghost icon"
    aria-label="Hurry"
    aria-pressed={switches.is_hurried}
    data-tip="Run {clock.hurried_speed} times as fast"
    data-tip-keys="H"
    on.click={switches.toggle_hurry()}
  >
    <Icon name={icons.fast_forward}/>
  </button>
  <button
    class="ghost icon"
    aria-label="End the day"
    data-tip="End the day early"
    disabled={not session.today.is_running()}
    on.click={await pack_up()}
  >
    <Icon name={icons.sunset}/>
  </button>
}

fn pack_up() {
  open_dialogs.add(:ending_day)
  detail = "Every sign will be cleared. Your practice stays."
  is_sure = await dialog.confirm("End the day now?", detail: detail, accept: "Pack up")
  open_dialogs.remove(:ending_day)
  if is_sure { hand.attempt(:pack_up) }
}

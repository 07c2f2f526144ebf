// Clear buttons lie over the canvas's stones, so that a keyboard or a screen reader can use them.
import ../hand
import ../keys
import ../pointer
import ../rules/square { Place }
import ../session
import ../words

var tab_stop = square.center

pub view Stones() {
  <div class="stones" role="group" aria-label="Paving stones" on.pointerleave={hand.point_at(none)}>
    for stone in session.stones {
      <button
        id="stone-{stone.place}"
        class="plain"
        class.unswept={stone.condition == :unswept}
        aria-label={words.stone(stone)}
        tabindex={if stone.place == @tab_stop { 0 } else { -1 }}
        on.click={pointer.click(stone.place, event)}
        on.pointerdown={if event.button == 0 { pointer.begin_drag(stone.place, event) }}
        on.pointerenter={hand.point_at(stone.place)}
        on.focus={@tab_stop = stone.place}
        on.keydown={step_from(stone.place, event)}
      ></button>
    }
  </div>
}

fn step_from(place: Place, event: KeyEvent) {
  next = keys.step_from(place, event) else return
  hand.point_at(next)
  Window.focus("stone-{next}")
}

// Clear buttons lie over the canvas's stones, so that a keyboard or a screen reader can use them.
import browser
import page
import ../hand
import ../keys
import ../rules/square { Place }
import ../session
import ../trail { Spot }
import ../words

// A drag keeps to stones like its first, so that sweeping over signs to rewrite them doesn't fill
// the gaps between them. `latest` is the last stone that it was on, and `spot` is where it is now.
data Drag { pointer: Int, is_on_bare: Bool, latest: Place, spot: Spot }

var drag: Drag? = none
var tab_stop = square.center

// Whether the latest drag has left its first stone. The click that follows a drag needs this too.
var has_moved = false

task watch_drag {
  // A quick drag may be outside the square by the time that the browser reports it.
  window.on_pointermove(event => track_pointer(event), capture: true)
  window.on_pointerup(event => track_pointer(event), capture: true)
  loop {
    await Window.wait_for(["pointerup", "pointercancel", "contextmenu", "blur"])
    @drag = none
  }
}

pub view Stones() {
  <div class="stones" role="group" aria-label="Paving stones" on.pointerleave={hand.point_at(none)}>
    for stone in session.stones {
      <button
        id="stone-{stone.place}"
        class="plain"
        class.unswept={stone.condition == :unswept}
        aria-label={words.stone(stone)}
        tabindex={if stone.place == @tab_stop { 0 } else { -1 }}
        on.click={click(stone.place, event)}
        on.pointerdown={if event.button == 0 { begin_drag(stone.place, event) }}
        on.pointerenter={hand.point_at(stone.place)}
        on.focus={@tab_stop = stone.place}
        on.keydown={step_from(stone.place, event)}
      ></button>
    }
  </div>
}

fn click(place: Place, event: PointerEvent) {
  // A drag that ends where it began is a click to the browser. A key's click has no count.
  if @has_moved and event.click_count > 0 { return }

  // A finger can't hover, so a tap points at its stone too.
  hand.point_at(place)
  hand.press(place)
}

fn begin_drag(start: Place, event: PointerEvent) {
  @has_moved = false

  // A second finger makes it a pinch.
  if @drag is some(held) and held.pointer != event.id {
    @drag = none
    return
  }

  is_on_bare = hand.tool != :cloth and session.stones[start].kind() is none
  spot = spot_at(event.client_x, event.client_y)
  @drag = Drag { pointer: event.id, is_on_bare, latest: start, spot }

  // The browser ties a finger to the stone that it lands on, so no other would hear it enter.
  if document.get_element_by_id("stone-{start}") is some(button) {
    if button.has_pointer_capture(event.id) { button.release_pointer_capture(event.id) }
  }
}

fn spot_at(client_x: F64, client_y: F64) -> Spot {
  box = page.rect(".stones") else panic("the stones are always drawn")
  stone_size = box.width / F64(square.side)
  Spot { x: (client_x - box.x) / stone_size, y: (client_y - box.y) / stone_size }
}

fn track_pointer(event: browser.PointerEvent) {
  if @drag?.pointer != event.pointer_id { return }

  // A dialog that opens during a drag covers the stones.
  if page.rect("dialog[open]") is not none {
    @drag = none
    return
  }

  // The browser reports one move a frame, and keeps those in between here.
  if event.supports("getCoalescedEvents") {
    for move in event.get_coalesced_events() { drag_to(spot_at(move.client_x, move.client_y)) }
  }

  drag_to(spot_at(event.client_x, event.client_y))
}

fn drag_to(spot: Spot) {
  var held = copy @drag else return
  if spot == held.spot { return }
  for place in trail.stones_along(held.spot, spot) {
    if place == held.latest { continue }
    if not @has_moved { drag_across(held.latest, held) }
    drag_across(place, held)
    @has_moved = true
    held.latest = place
  }

  @drag = Drag { ..held, spot }
}

fn drag_across(place: Place, held: Drag) {
  suits = match session.stones[place].condition {
    :unswept | :unfinished(_) => false
    :bare => held.is_on_bare or (hand.tool == :cloth and session.stones[place].faint is not none)
    :planned(_) => hand.tool == :cloth
    :working(_, _) | :faded(_) => not held.is_on_bare
  }

  if suits { hand.press(place) }
}

fn step_from(place: Place, event: KeyEvent) {
  next = keys.step_from(place, event) else return
  hand.point_at(next)
  Window.focus("stone-{next}")
}

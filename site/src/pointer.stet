// Turns what a mouse or a finger does on the stones into presses of the hand.
import browser
import page
import ./drag { Drag }
import ./hand
import ./rules/square { Place }
import ./session
import ./trail { Spot }

// A drag is kept after it's let go, for the click that may come next.
var latest: Drag? = none

live has_cloth = hand.tool == :cloth

task watch_window {
  // A quick drag may be outside the square by the time that the browser reports it.
  window.on_pointermove(event => track(event), capture: true)
  window.on_pointerup(event => track(event), capture: true)
  loop {
    await Window.wait_for(["pointerup", "pointercancel", "contextmenu", "blur"])
    let_go()
  }
}

pub fn click(place: Place, event: PointerEvent) {
  // A drag that ends where it began is a click to the browser. A key's click has no count.
  if @latest?.has_left_first_stone == true and event.click_count > 0 { return }

  // A finger can't hover, so a tap points at its stone too.
  hand.point_at(place)
  hand.press(place)
}

pub fn begin_drag(first: Place, event: PointerEvent) {
  // A second finger makes it a pinch.
  if @latest?.holder() is some(holder) and holder != event.id {
    @latest = none
    return
  }

  spot = spot_at(event.client_x, event.client_y)
  @latest = Drag(event.id, session.stones[first], spot, @has_cloth)

  // The browser ties a finger to the stone that it lands on, so no other would hear it enter.
  if document.get_element_by_id("stone-{first}") is some(button) {
    if button.has_pointer_capture(event.id) { button.release_pointer_capture(event.id) }
  }
}

fn track(event: browser.PointerEvent) {
  if @latest?.holder() != event.pointer_id { return }

  // A dialog that opens during a drag covers the stones.
  if page.rect("dialog[open]") is not none { return let_go() }

  // The browser reports one move a frame, and keeps those in between here.
  if event.supports("getCoalescedEvents") {
    for move in event.get_coalesced_events() { press_stones_on_way(move.client_x, move.client_y) }
  }

  press_stones_on_way(event.client_x, event.client_y)
}

fn press_stones_on_way(client_x: F64, client_y: F64) {
  var held = copy @latest else return
  for place in held.move_to(spot_at(client_x, client_y)) {
    if held.acts_on(session.stones[place], @has_cloth) { hand.press(place) }
  }

  @latest = held
}

fn let_go() {
  if edit @latest is some(held) { held.let_go() }
}

fn spot_at(client_x: F64, client_y: F64) -> Spot {
  box = page.rect(".stones") else panic("the stones are always drawn")
  stone_size = box.width / F64(square.side)
  Spot { x: (client_x - box.x) / stone_size, y: (client_y - box.y) / stone_size }
}

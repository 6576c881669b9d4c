// What the player's hands are doing: the pointer, the held keys and the clamp switch.
import ./game { Game, Input }
import ./stroke { Stroke }
import ./vector { Vector, xy }

// How far ahead of the head the arrow keys point.
const arrow_reach = 90.0

// The pointer that's pressed, and the line that it's drawing.
pub data Drag { id: Int, stroke: Stroke }

pub var drag: Drag? = none

// Where the pointer is in the hall, whether or not it's pressed.
pub var pointer: Vector? = none

// Keys are known by their codes.
const clamp_key = "Space"

var held_keys = Set<Text>()

// The switch keeps the clamps on with no key held, as a touch screen needs.
var is_switched_on = false

pub live is_clamping = @is_switched_on or @held_keys.has(clamp_key)

fn is_arrow_key(code: Str) -> Bool { code.starts_with("Arrow") }

// What the player wants of the next tick.
pub fn next_input(game: Game) -> Input {
  if edit @drag is some(drag) { drag.stroke.catch_up(game.body.chain, game.is_stalled()) }
  Input { target: target(game.body.chain.head()), is_clamping: @is_clamping }
}

fn target(head: Vector) -> Vector? {
  arrows = xy(held("ArrowRight") - held("ArrowLeft"), held("ArrowDown") - held("ArrowUp"))
  if arrows != Vector {} { return head + arrows.with_length(arrow_reach) }
  @drag.map(drag => drag.stroke.target())
}

fn held(code: Str) -> F64 {
  if @held_keys.has(code) { 1.0 } else { 0.0 }
}

pub fn press(event: PointerEvent, hall_width: F64) {
  if event.button != 0 or @drag is not none { return }
  @pointer = place_of(event, hall_width)
  @drag = Drag { id: event.id, stroke: Stroke(place_of(event, hall_width)) }
}

pub fn point(event: PointerEvent, hall_width: F64) {
  @pointer = place_of(event, hall_width)
  if edit @drag is some(drag) and drag.id == event.id {
    drag.stroke.extend(place_of(event, hall_width))
  }
}

// The event gives pixels on the screen, and the hall may be drawn at any size.
fn place_of(event: PointerEvent, hall_width: F64) -> Vector {
  xy(event.x, event.y) * (hall_width / event.width)
}

// The view has moved this far to the right, so there's a new place under the pointer.
pub fn scroll(distance: F64) {
  if distance == 0.0 { return }
  @pointer = @pointer.map(at => at + xy(distance, 0.0))
  if edit @drag is some(drag) { drag.stroke.drift(xy(distance, 0.0)) }
}

pub fn lift(event: PointerEvent) {
  if @drag?.id == event.id { @drag = none }
}

pub fn key_down(event: KeyEvent) {
  is_game_key = event.code == clamp_key or is_arrow_key(event.code)

  // A key that's pressed with Command is never reported as let go.
  if not is_game_key or event.meta or event.ctrl or event.alt { return }
  event.prevent_default()
  @held_keys.add(event.code)
}

pub fn key_up(event: KeyEvent) {
  if not @held_keys.has(event.code) { return }

  // Letting go of Space would otherwise click the button that has the focus.
  event.prevent_default()
  @held_keys.swap_remove(event.code)
  if event.code == clamp_key { @is_switched_on = false }
}

pub fn flip_switch() { @is_switched_on = not @is_switched_on }

// Stops leading, but leaves the clamps as they are, so that an interruption can't drop the chain.
pub fn hand_off() {
  @is_switched_on = @is_clamping
  @held_keys = Set<Text>()
  @drag = none
}

// A pointer that's still down from the last attempt mustn't lead the chain in the next.
pub fn start_afresh() {
  @is_switched_on = false
  @drag = none
}

// A key that's let go in another window is never reported.
task hand_off_on_blur {
  loop {
    await Window.wait_for(["blur"])
    hand_off()
  }
}

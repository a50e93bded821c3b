// What the player's pointer and keys are asking for.
import page
import ./art/camera { picture_size }
import ./art/geometry { Point }
import ./rules/steering { Keys, shape_at, shape_for_keys }

// This is in the picture's units.
pub const dial_radius = 300.0

data Pull { id: Int, is_finger: Bool, place: Point }

// The pointers that are pulling on her. She obeys the last, which is the one that moved latest.
var pulls = List<Pull>()
var held_keys = Set<Text>()

// Whether an arrow key has been held since the latest jump or diving on.
var has_used_keys = false

// Where she's pulled to on the dial. It's none after a key is pressed or the last finger is lifted.
pub live pointer = @pulls.last()?.place

pub live wanted = match @pointer {
  some(place) => shape_at(place.x, place.y)
  none => shape_for_keys(Keys {
    down: @held_keys.has("ArrowDown"),
    left: @held_keys.has("ArrowLeft"),
    right: @held_keys.has("ArrowRight"),
  })
}

// The picture's square is centered in its element, and fills the shorter side.
pub fn on_dial(event: PointerEvent) -> Point {
  box = page.rect("#stage .picture") else panic("the picture is always drawn")
  middle = Point { x: box.x + box.width / 2.0, y: box.y + box.height / 2.0 }
  radius = max(1.0, min(box.width, box.height)) * dial_radius / picture_size
  (Point { x: event.client_x, y: event.client_y } - middle) / radius
}

// What the player pressed to jump or dive on.
pub type Trigger = dial | button

// Keys that were let go before a dive have no part in it. Nor has a pointer, unless the dive begins
// on the dial, since a mouse may have crossed the picture on its way to a button.
pub fn start_afresh(trigger: Trigger) {
  @has_used_keys = not @held_keys.is_empty()
  if trigger == :button { @pulls.clear() }
}

// No move takes over from keys that are being held. Once they've steered a dive, a mouse needs a
// press for the rest of it, since it's so easily nudged.
pub fn move_pointer(event: PointerEvent, is_steering: Bool) {
  needs_press = @has_used_keys and is_steering and not event.touch
  if @held_keys.is_empty() and not needs_press { pull_to(event) }
}

fn pull_to(event: PointerEvent) {
  // A finger waits its turn, but a mouse is never lifted, so it's dropped when another takes over.
  @pulls.retain(pull => pull.is_finger and pull.id != event.id)
  @pulls.push(Pull { id: event.id, is_finger: event.touch, place: on_dial(event) })
}

// A pointer that's steering carries on all over the window, even where it couldn't begin to.
pub fn follow_pointer(event: PointerEvent) {
  if @pulls.any(pull => pull.id == event.id) { pull_to(event) }
}

// A press always takes over, in case the browser never reported that a key was let go.
pub fn press_pointer(event: PointerEvent) {
  @held_keys = Set<Text>()
  pull_to(event)
}

// A mouse goes on steering after its button is let go, but a finger doesn't.
pub fn lift_pointer(event: PointerEvent) {
  if event.touch { @pulls.retain(pull => pull.id != event.id) }
}

// Returns true if the key is one that steers her.
pub fn hold_key(key: Str) -> Bool {
  if key is not "ArrowUp" | "ArrowDown" | "ArrowLeft" | "ArrowRight" { return false }
  @held_keys.add(key)
  @has_used_keys = true
  @pulls.clear()
  true
}

pub fn release_key(key: Str) { @held_keys.swap_remove(key) }

// ↓ can be held ready for a tuck, so only the sideways arrows move a slider.
pub fn keep_slider_still(event: KeyEvent) {
  if event.key is "ArrowDown" | "ArrowUp" { event.prevent_default() }
}

// A key that's let go in another window is never reported.
task release_keys {
  loop {
    await Window.wait_for(["blur"])
    @held_keys = Set<Text>()
  }
}

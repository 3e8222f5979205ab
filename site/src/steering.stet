// Turns the pointer and the keys into the controls for the player's vine.
import ./paint/camera { Camera }
import ./rules/shoot { Controls, Shoot }
import ./rules/sweep { Sweep }
import ./rules/vector { Vector }

// A held key changes the reach or the lean by this much in each tick.
const key_step = 2

pub var sweep = Sweep {}

// The sweep follows the pointer until an arrow key is pressed. This is in the canvas's pixels.
var pointer: Vector? = none
var held_keys = Set<Text>()
var is_letting_go = false

// While the pointer is down, this is how many catches the vine had made when it went down.
var catches_at_press: Int? = none

pub fn reset() {
  drop_everything()
  @sweep = Sweep {}
  @pointer = none
}

// Forgets any gesture that's under way, since its end may never be heard.
pub fn drop_everything() {
  @held_keys = Set<Text>()
  @is_letting_go = false
  cancel_press()
}

pub fn point(event: PointerEvent) {
  if @held_keys.is_empty() { @pointer = Vector { x: event.x, y: event.y } }
}

pub fn press(event: PointerEvent, shoot: Shoot) {
  point(event)
  if event.button == 0 { @catches_at_press = shoot.catches.size }
}

// A finger that was down to aim for a catch shouldn't throw that catch away as it lifts.
pub fn lift(shoot: Shoot) {
  if @catches_at_press == shoot.catches.size { let_go() }
  cancel_press()
}

pub fn cancel_press() { @catches_at_press = none }

pub fn let_go() { @is_letting_go = true }

pub fn hold_key(event: KeyEvent) {
  if not event.key.starts_with("Arrow") or event.alt or event.meta { return }
  event.prevent_default()
  @held_keys.add(event.key)
  @pointer = none
}

pub fn release_key(event: KeyEvent) { @held_keys.swap_remove(event.key) }

// The vine and the camera both move under a pointer that's still, so this is needed in every frame.
pub fn follow_pointer(camera: Camera, shoot: Shoot) {
  if @pointer is some(pixel) {
    @sweep = Sweep.reaching(camera.to_wall(pixel) - shoot.hold.at)
  }
}

pub fn controls_for_next_tick() -> Controls {
  @sweep = Sweep.nearest(
    @sweep.reach + key_push("ArrowUp") - key_push("ArrowDown"),
    @sweep.lean + key_push("ArrowRight") - key_push("ArrowLeft"),
  )

  Controls { sweep: @sweep, lets_go: replace(edit @is_letting_go, false) }
}

fn key_push(key: Str) -> Int {
  if @held_keys.has(key) { key_step } else { 0 }
}

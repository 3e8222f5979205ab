// A browser only clicks for a finger that has had the screen to itself. This clicks for the others,
// so that every button works while a finger is steering.
import browser

// Whether there have been two fingers on the screen at once, since it was last clear of them.
var is_shared = false

pub fn listen(root: HTMLElement) {
  // This has to be captured, or a dialog would keep it to itself.
  root.on_pointerdown(event => @is_shared = not event.is_primary, capture: true)

  // The browser has taken the fingers over, to scroll or to zoom.
  root.on_pointercancel(_ => @is_shared = false)
  root.on_touchend(event => lift(event))
}

fn lift(event: TouchEvent) {
  if not @is_shared { return }
  button = event.target_element?.closest("button") else return
  if event.changed_touches.any(finger => is_over(finger, button)) {
    // If some browser does click for this finger, the button mustn't act twice.
    if event.cancelable { event.prevent_default() }
    click(button)
  }
}

fn is_over(finger: Touch, button: HTMLButtonElement) -> Bool {
  button.contains(document.element_from_point(finger.client_x, finger.client_y))
}

action click(button: HTMLButtonElement) {
  overlap if running

  await button.click()
}

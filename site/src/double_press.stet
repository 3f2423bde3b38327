// Ignores the second half of a double click or tap, whatever has come under the pointer by then.
// Stet does that only if another control has taken the first one's place, and hasn't opted out.
import browser

// How far a second press that misses the button may be from the first, in pixels.
const slip = 20.0

// The button's box as it was, and the point on the screen, which even a zoomed page can't move.
type Spot { button: DOMRect, screen_x: F64, screen_y: F64 }

var ignored_spot: Spot? = none

// A press that begins in that spot is ignored to its end, however long it's held.
var is_ignoring = false

// A button's `on.click` calls this before it scrolls the page.
pub fn ignore_second(handle: EventHandle) {
  click = browser.event_of(handle)?.as<MouseEvent>() else return
  if is_by_key(click) { return }

  button = click.current_target?.as<Element>()?.get_bounding_client_rect() else return
  ignore_for_a_moment(Spot { button, screen_x: click.screen_x, screen_y: click.screen_y })
}

action ignore_for_a_moment(spot: Spot) {
  restart if running

  @ignored_spot = spot
  await sleep(500ms)
  @ignored_spot = none
}

fn is_by_key(click: MouseEvent) -> Bool { click.detail == 0 }

fn Spot.has(self, press: MouseEvent) -> Bool {
  is_on_button = @button.left <= press.client_x <= @button.right
    and @button.top <= press.client_y <= @button.bottom
  is_on_button
    or max((press.screen_x - @screen_x).abs(), (press.screen_y - @screen_y).abs()) <= slip
}

// A press starts a drag at pointerdown, moves the focus at mousedown, and acts at click.
task intercept {
  window.on_pointerdown(press => begin(press), capture: true)
  window.on_mousedown(press => if @is_ignoring { press.prevent_default() }, capture: true)
  window.on_click(click => finish(click), capture: true)
}

fn begin(press: MouseEvent) {
  @is_ignoring = @ignored_spot?.has(press) else false
  if @is_ignoring { press.stop_propagation() }
}

fn finish(click: MouseEvent) {
  if not @is_ignoring or is_by_key(click) { return }

  @is_ignoring = false
  click.prevent_default()
  click.stop_propagation()
}

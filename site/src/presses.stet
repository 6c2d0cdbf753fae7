// No press acts on something that appeared under it too late to be seen. A press is judged once, as
// it begins, and one that's blind is stopped at the window, before any handler or field hears it.
import browser
import ./rules/point { Point }
import ./sheets

// The keys that reach a button or a field, and work it.
const control_keys: List<Text> = ["Tab", "Enter", " "]

// How many pixels apart the two halves of a double click or tap can be.
const click_slack = 10.0
const tap_slack = 24.0

// A click that may have opened, closed or reshaped a dialog.
data Click { pixel: Point, control: Element }

var pressed_at = Point {}
var recent_click: Click? = none
var is_pointer_blind = false
var blind_keys = Set<Text>()

pub fn stop_blind_presses() {
  window.on_pointerdown(event => judge_pointer(event), capture: true)
  window.on_mousedown(event => if @is_pointer_blind { stop(event) }, capture: true)
  window.on_click(event => end_press(event), capture: true)
  window.on_keydown(event => judge_key(event), capture: true)
}

fn stop(event: Event) {
  event.prevent_default()
  event.stop_propagation()
}

// A click outside a dialog is the dialog's own, and may close it.
fn control_under(event: Event) -> Element? {
  target = try event.target?.as<Element>()
  if target.matches("dialog") { target } else { target.closest("button, summary") }
}

fn judge_pointer(event: browser.PointerEvent) {
  @pressed_at = Point { x: event.client_x, y: event.client_y }
  slack = if event.pointer_type == "mouse" { click_slack } else { tap_slack }
  is_second_half = @recent_click is some(click)
    and click.pixel.distance_to(@pressed_at) <= slack
    and control_under(event) != click.control
  @is_pointer_blind = is_second_half or sheets.are_results_unready
  if @is_pointer_blind { event.stop_propagation() } else { @recent_click = none }
}

// The browser shifts a tap's click toward its button, so this goes by where the press began.
fn end_press(click: MouseEvent) {
  is_from_key = click.detail == 0
  if is_from_key { return }
  if @is_pointer_blind {
    stop(click)
  } else if control_under(click) is some(control) {
    remember(Click { pixel: @pressed_at, control })
  }

  @is_pointer_blind = false
}

action remember(click: Click) {
  restart if running

  @recent_click = click
  await sleep(500ms)
  @recent_click = none
}

fn judge_key(event: KeyboardEvent) {
  if not event.repeat { @recent_click = none }
  if not control_keys.has(event.key) { return }
  if not event.repeat { _ = @blind_keys.swap_remove(event.key) }
  if sheets.are_results_unready { _ = @blind_keys.add(event.key) }
  if @blind_keys.has(event.key) { stop(event) }
}

// A finger that's already down would tap whatever has opened under it.
task blind_press_at_finish {
  run while sheets.are_results_unready

  @is_pointer_blind = true
}

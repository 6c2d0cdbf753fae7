// The window's own listeners, which hear every press and pinch, wherever it is.
//
// No press acts on something that appeared under it too late to be seen. One that would is blind,
// and is stopped here, before any handler or field hears it.
import browser
import ./hand
import ./pointer
import ./rules/point { Point }
import ./sheets

// The keys that reach a button or a field, and work it.
const control_keys: List<Text> = ["Tab", "Enter", " "]

// How far apart the two halves of a double click or tap can be.
const double_click_pixels = 10.0
const double_tap_pixels = 24.0

// A pointer's press lasts from its pointerdown to its click. `begin_press` judges it, `blind_press`
// overrules that if the race ends meanwhile, and `end_press` forgets it. A press that makes no
// click stays until the next one begins.
data Press { pixel: Point = Point {}, is_blind: Bool = false }

// A click that may have opened, closed or reshaped a dialog.
data Click { pixel: Point, control: Element }

var press = Press {}
var recent_click: Click? = none
var blind_keys = Set<Text>()

pub fn listen_at_window() {
  window.on_pointerdown(event => begin_press(event), capture: true)
  window.on_mousedown(event => if @press.is_blind { stop(event) }, capture: true)
  window.on_click(event => end_press(event), capture: true)
  window.on_keydown(event => judge_key(event), capture: true)

  // The browser doesn't cancel a drag that's under way when a second finger makes a pinch of it.
  window.on_pointerdown(event => pointer.add_finger(event), capture: true)
  window.on_pointerup(event => pointer.remove_finger(event))
  window.on_pointercancel(event => pointer.remove_finger(event))
  window.on_pointermove(_ => if pointer.has_second_finger() { hand.put_back() })
}

fn begin_press(event: browser.PointerEvent) {
  pixel = Point { x: event.client_x, y: event.client_y }
  @press = Press { pixel, is_blind: is_second_half(event, pixel) or sheets.are_results_unready }
  if @press.is_blind { event.stop_propagation() } else { @recent_click = none }
}

// A finger that's already down would tap whatever has opened under it.
task blind_press {
  run while sheets.are_results_unready

  @press.is_blind = true
}

// The browser shifts a tap's click toward its button, so this goes by where the press began.
fn end_press(click: MouseEvent) {
  is_from_key = click.detail == 0
  if is_from_key { return }
  if @press.is_blind {
    stop(click)
  } else if control_under(click) is some(control) {
    remember(Click { pixel: @press.pixel, control })
  }

  @press.is_blind = false
}

// Whether this is the second half of a double click or tap, on something that the first uncovered.
fn is_second_half(event: browser.PointerEvent, pixel: Point) -> Bool {
  slack = if event.pointer_type == "mouse" { double_click_pixels } else { double_tap_pixels }
  @recent_click is some(click)
    and click.pixel.distance_to(pixel) <= slack
    and control_under(event) != click.control
}

action remember(click: Click) {
  restart if running

  @recent_click = click
  await sleep(500ms)
  @recent_click = none
}

fn judge_key(event: KeyboardEvent) {
  if not event.repeat { @recent_click = none }
  if not control_keys.has(event.key) { return }
  if not event.repeat { _ = @blind_keys.swap_remove(event.key) }
  if sheets.are_results_unready { _ = @blind_keys.add(event.key) }
  if @blind_keys.has(event.key) { stop(event) }
}

fn stop(event: Event) {
  event.prevent_default()
  event.stop_propagation()
}

// A click outside a dialog is the dialog's own, and may close it.
fn control_under(event: Event) -> Element? {
  target = try event.target?.as<Element>()
  if target.matches("dialog") { target } else { target.closest("button, summary") }
}

// No press acts on something that appeared under it too late to be seen. A press is judged once, as
// it begins, and one that's blind is stopped at the window, before any handler or field hears it.
import browser
import ./game

// The keys that reach a button or a field, and work it.
const control_keys: List<Text> = ["Tab", "Enter", " "]

var is_pointer_blind = false
var blind_keys = Set<Text>()

pub fn stop_blind_presses() {
  window.on_pointerdown(_ => @is_pointer_blind = game.are_results_unready, capture: true)
  window.on_mousedown(event => if @is_pointer_blind { stop(event) }, capture: true)
  window.on_click(event => end_press(event), capture: true)
  window.on_keydown(event => judge_key(event), capture: true)
}

fn stop(event: Event) {
  event.prevent_default()
  event.stop_propagation()
}

fn end_press(click: MouseEvent) {
  is_from_key = click.detail == 0
  if is_from_key { return }
  if @is_pointer_blind { stop(click) }
  @is_pointer_blind = false
}

fn judge_key(event: KeyboardEvent) {
  if not control_keys.has(event.key) { return }
  if not event.repeat { _ = @blind_keys.swap_remove(event.key) }
  if game.are_results_unready { _ = @blind_keys.add(event.key) }
  if @blind_keys.has(event.key) { stop(event) }
}

// A finger that's already down would tap whatever has opened under it.
task blind_press_at_finish {
  run while game.are_results_unready

  @is_pointer_blind = true
}

// The clock that runs the race, in small steps, for as long as no dialog covers it.
import ./game
import ./keeping
import ./rules/race { Race }
import ./sheets

// Longer steps than this would be too coarse for the chop.
const longest_step = 0.025

task run {
  run while not sheets.is_open and not game.race.is_halted()

  var last_frame = await Window.next_frame()
  loop {
    now = await Window.next_frame()

    // A hidden tab gets no frames, so a long gap counts as a short one.
    seconds = min(now - last_frame, 250.0) / 1000.0
    last_frame = now
    steps = (seconds / longest_step).ceil().to_int_clamped(1, 100)
    for _ in 0..steps { step(seconds / F64(steps)) }
  }
}

fn step(seconds: F64) {
  claim before Race.play(_, side, _) { side == :rival }

  // A frame's later steps may come after the finish.
  if game.race.is_over() { return }
  game.sail(seconds)
  match game.race.phase {
    :racing => game.take_rivals_turn(seconds)
    :finished => finish()
    :adrift | :moored => {}
  }
}

fn finish() {
  keeping.keep_voyage()
  sheets.announce_results()
}

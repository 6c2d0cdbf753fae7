// The race that's on the page, and the clock that runs it.
import ./rules/race { Race }
import ./rules/racer { Move }
import ./rules/rival { Rival }

// Longer steps than this would be too coarse for the chop.
const longest_step = 0.025

pub var race = Race(new_seed())
var rival = Rival(new_seed())

fn new_seed() -> Int { Random.below(1_000_000) }

pub fn play(move: Move) -> Bool { @race.play(:player, move) }

task run {
  var last_frame = await Window.next_frame()
  loop {
    now = await Window.next_frame()

    // A hidden tab gets no frames, so a long gap counts as a short one.
    seconds = min(now - last_frame, 250.0) / 1000.0
    last_frame = now
    steps = (seconds / longest_step).ceil().to_int_clamped(1, 100)
    for _ in 0..steps { step(seconds / F64(steps)) }
  }
}

fn step(seconds: F64) {
  @race.advance(seconds)
  if @race.phase is not :racing { return }
  for move in @rival.think(@race.rival, :deckhand, @race.seconds, seconds) {
    _ = @race.play(:rival, move)
  }
}

// The race that's on the page, and the clock that runs it.
import widgets/dialog
import ./rules/race { Race, Side }
import ./rules/racer { Move }
import ./rules/rival { Rival, Skill }
import ./rules/species { Species }
import ./wake { Wake }

// Longer steps than this would be too coarse for the chop.
const longest_step = 0.025

// A sheet covers the picture, and nothing moves or can be moved while it does.
pub type Sheet = guide | results

pub var sheet: Sheet? = none
pub var skill = Skill.dawdler
pub var race = Race(new_seed())
pub var wake = Wake()
pub var tossed: List<Species> = []
var rival = Rival(new_seed())

fn new_seed() -> Int { Random.below(1_000_000) }

pub fn play(move: Move) -> Bool {
  claim before Race.play(_, side, made) { side == :player and made == move }

  if not @race.play(:player, move) { return false }
  if move is :toss(species) { @tossed.push(species) }
  true
}

pub fn open_sheet(which: Sheet) { @sheet = which }
pub fn close_sheet() { @sheet = none }

// Starts a new race, but asks first if that would drop one.
pub action challenge(against: Skill) {
  skip if running

  if @race.phase == :racing {
    is_agreed = await dialog.confirm(
      "Give up this race?",
      detail: "A new one against the {against.label.lower_ascii()} would take its place.",
      accept: "Start a new race",
      decline: "Keep this race",
      is_destructive: true,
    )
    if not is_agreed { return }
  }

  start_over(against)
}

fn start_over(against: Skill) {
  @skill = against
  @race = Race(new_seed())
  @rival = Rival(new_seed())
  @wake = Wake()
  @tossed = []
  @sheet = none
}

task run {
  run while @sheet is none and not @race.is_over()

  var last_frame = await Window.next_frame()
  loop {
    now = await Window.next_frame()

    // A hidden tab gets no frames, so a long gap counts as a short one.
    seconds = min(now - last_frame, 250.0) / 1000.0
    last_frame = now
    steps = (seconds / longest_step).ceil().to_int_clamped(1, 100)
    for _ in 0..steps { step(seconds / F64(steps)) }
  }
}

fn step(seconds: F64) {
  claim before Race.play(_, side, _) { side == :rival }

  @race.advance(seconds)
  for side in Side.all { @wake.follow(side, @race.racer(side).raft, @race.sea) }
  if @race.is_over() { @sheet = :results }
  if @race.phase is not :racing { return }
  for move in @rival.think(@race.vantage(:rival), @skill, seconds) {
    if not @race.play(:rival, move) { panic("the rival only makes legal moves") }
  }
}

// The race that's on the page, any voyage that it's a leg of, and the clock that runs it.
import widgets/dialog
import ./keeping
import ./rules/bookmark { Bookmark }
import ./rules/legs { VoyageNumber, leg_of }
import ./rules/race { Race, Side }
import ./rules/racer { Move }
import ./rules/rival { Rival, Skill }
import ./rules/voyage { Voyage }
import ./sheets
import ./wake { Wake }

// Longer steps than this would be too coarse for the chop.
const longest_step = 0.025

pub var skill = Skill.dawdler
pub var race = Race(new_seed())
pub var voyage: Voyage? = none
pub var voyages_begun = 0
pub var wake = Wake()
var rival = Rival(new_seed())

fn new_seed() -> Int { Random.below(1_000_000) }

pub fn total(side: Side) -> Int { @voyage?.total(side, @race) else @race.score(side) }

pub fn play(move: Move) -> Bool {
  claim before Race.play(_, side, made) { side == :player and made == move }

  @race.play(:player, move)
}

pub action challenge(against: Skill) {
  skip if running

  if not await may_replace(:race, against) { return }
  @skill = against
  @voyage = none
  @race = Race(new_seed())
  begin()
  sheets.close()
  keeping.forget_own()
}

// Without a number, one is drawn.
pub action embark(against: Skill, typed: VoyageNumber?) {
  skip if running

  if not await may_replace(:voyage, against) { return }
  number: VoyageNumber = typed else (1 + Random.below(9999))
  @skill = against
  @voyage = Voyage { number }
  @voyages_begun += 1
  @race = Race.first_leg(leg_of(number, 0))
  begin()
  sheets.open_results()
  keeping.clear()
  keep_voyage()
}

type Outing = race | voyage

// Asks first, if there's anything to lose.
fn may_replace(coming: Outing, against: Skill) -> Bool {
  if coming == :voyage and keeping.is_another_tabs() {
    if not await gives_up("the saved voyage", coming, against) { return false }
  }

  if @voyage is some(voyage) and not voyage.is_over(@race) {
    return await gives_up("this voyage", coming, against)
  }

  @race.phase != :racing or await gives_up("this race", coming, against)
}

fn gives_up(going: Text, coming: Outing, against: Skill) -> Bool {
  await dialog.confirm(
    "Give up {going}?",
    detail: "A new {coming.name} against the {against.label.lower_ascii()} would take its place.",
    accept: "Start a new {coming.name}",
    decline: "Keep {going}",
    is_destructive: true,
  )
}

pub fn sail_on() {
  if edit @voyage is some(voyage) and voyage.sail_on(edit @race) {
    begin()
    sheets.close()
  }
}

fn begin() {
  @rival = Rival(new_seed())
  @wake = Wake()
}

fn keep_voyage() {
  current = @voyage else return
  if current.is_over(@race) {
    keeping.forget_own()
  } else {
    keeping.save(Bookmark(current, @race, @skill))
  }
}

task offer_saved_voyage {
  match keeping.take_up() {
    :nothing => return
    :found(bookmark) => if resume(bookmark) { return }
    :unreadable => {}
  }

  keeping.clear()
  sheets.open(:lost_voyage)
}

// The voyage waits under the offer, so that turning it down takes the usual question.
fn resume(bookmark: Bookmark) -> Bool {
  (resumed, leg) = bookmark.resume() catch _ { return false }
  @skill = bookmark.skill
  @voyage = resumed
  @race = leg
  sheets.open(:resume_offer)
  true
}

task run {
  run while not sheets.is_open and not @race.is_halted()

  var last_frame = await Window.next_frame()
  loop {
    now = await Window.next_frame()

    // A hidden tab gets no frames, so a long gap counts as a short one.
    seconds = min(now - last_frame, 250.0) / 1000.0
    last_frame = now
    steps = (seconds / longest_step).ceil().to_int_clamped(1, 100)
    for _ in 0..steps { step(seconds / F64(steps)) }
  }
}

fn step(seconds: F64) {
  claim before Race.play(_, side, _) { side == :rival }

  // A frame's later steps may come after the finish.
  if @race.is_over() { return }
  @race.advance(seconds)
  for side in Side.all { @wake.follow(side, @race.racer(side).raft, @race.sea) }
  if @race.is_over() {
    keep_voyage()
    sheets.announce_results()
  }

  if @race.phase is not :racing { return }
  legs_to_come = @voyage?.legs_to_come() else 0
  for move in @rival.think(@race.vantage(:rival), @skill, seconds, legs_to_come) {
    if not @race.play(:rival, move) { panic("the rival only makes legal moves") }
  }
}

// Starting a race, a voyage or its next leg, and asking before the last one is given up.
import widgets/dialog
import ./game
import ./keeping
import ./rules/legs { VoyageNumber }
import ./rules/rival { Skill }
import ./sheets

// This is only the logbook's key. A new voyage can replace one whose logbook is open, and that has
// to start afresh, with its form folded away and the focus on its heading.
pub var voyages_begun = 0

pub action challenge(against: Skill) {
  skip if running

  if not await may_replace(:race, against) { return }
  game.begin_race(against)
  sheets.close()
  keeping.forget_own()
}

// Without a number, one is drawn.
pub action embark(against: Skill, typed: VoyageNumber?) {
  skip if running

  if not await may_replace(:voyage, against) { return }
  game.begin_voyage(against, typed else (1 + Random.below(9999)))
  @voyages_begun += 1
  sheets.open_results()
  keeping.clear()
  keeping.keep_voyage()
}

pub fn sail_on() {
  if game.begin_next_leg() { sheets.close() }
}

type Outing = race | voyage

// Asks first, if there's anything to lose.
fn may_replace(coming: Outing, against: Skill) -> Bool {
  if coming == :voyage and keeping.is_another_tabs() {
    if not await gives_up("the saved voyage", coming, against) { return false }
  }

  if game.voyage is some(voyage) and not voyage.is_over(game.race) {
    return await gives_up("this voyage", coming, against)
  }

  game.race.phase != :racing or await gives_up("this race", coming, against)
}

fn gives_up(going: Text, coming: Outing, against: Skill) -> Bool {
  await dialog.confirm(
    "Give up {going}?",
    detail: "A new {coming.name} against the {against.label.lower_ascii()} would take its place.",
    accept: "Start a new {coming.name}",
    decline: "Keep {going}",
    is_destructive: true,
  )
}

// The race that's on the page, any voyage that it's a leg of, and the rival's mind.
import ./rules/bookmark { Bookmark }
import ./rules/legs { VoyageNumber, leg_of }
import ./rules/race { Race, Side }
import ./rules/racer { Move }
import ./rules/rival { Rival, Skill }
import ./rules/voyage { Voyage }
import ./wake { Wake }

pub var skill = Skill.dawdler
pub var race = Race(new_seed())
pub var voyage: Voyage? = none
pub var wake = Wake()
var rival = Rival(new_seed())

fn new_seed() -> Int { Random.below(1_000_000) }

pub fn total(side: Side) -> Int { @voyage?.total(side, @race) else @race.score(side) }

pub fn play(move: Move) -> Bool {
  claim before Race.play(_, side, made) { side == :player and made == move }

  @race.play(:player, move)
}

pub fn sail(seconds: F64) {
  @race.advance(seconds)
  for side in Side.all { @wake.follow(side, @race.racer(side).raft, @race.sea) }
}

pub fn take_rivals_turn(seconds: F64) {
  legs_to_come = @voyage?.legs_to_come() else 0
  for move in @rival.think(@race.vantage(:rival), @skill, seconds, legs_to_come) {
    if not @race.play(:rival, move) { panic("the rival only makes legal moves") }
  }
}

pub fn begin_race(against: Skill) {
  @skill = against
  @voyage = none
  @race = Race(new_seed())
  reset_rival_and_wake()
}

pub fn begin_voyage(against: Skill, number: VoyageNumber) {
  @skill = against
  @voyage = Voyage { number }
  @race = Race.first_leg(leg_of(number, 0))
  reset_rival_and_wake()
}

// Returns false unless the rafts are waiting between two legs.
pub fn begin_next_leg() -> Bool {
  has_begun = edit @voyage is some(voyage) and voyage.sail_on(edit @race)
  if has_begun { reset_rival_and_wake() }
  has_begun
}

fn reset_rival_and_wake() {
  @rival = Rival(new_seed())
  @wake = Wake()
}

// Returns false if the saved voyage is impossible.
pub fn resume(bookmark: Bookmark) -> Bool {
  (resumed, leg) = bookmark.resume() catch _ { return false }
  @skill = bookmark.skill
  @voyage = resumed
  @race = leg
  true
}

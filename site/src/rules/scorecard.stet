// What's remembered of a race or a leg, once it's over.
import json { Json }
import ./course { first_prize }
import ./race { Race, Side }
import ./racer { Landing }

pub data Winnings is Json { landings: List<Landing>, is_first_home: Bool }

pub data Scorecard is Json { seconds: F64, player: Winnings, rival: Winnings }

pub fn Scorecard.new(race: Race) -> Scorecard {
  claim every side: Side { result.score(side) == race.score(side) }

  Scorecard {
    seconds: race.seconds,
    player: Winnings { landings: race.player.landings, is_first_home: race.is_first_home(:player) },
    rival: Winnings { landings: race.rival.landings, is_first_home: race.is_first_home(:rival) },
  }
}

pub fn Scorecard.winnings(self, side: Side) -> read Winnings {
  if side == :player { @player } else { @rival }
}

pub fn Scorecard.score(self, side: Side) -> Int {
  winnings = @winnings(side)
  winnings.landings.sum(landing => landing.points)
    + if winnings.is_first_home { first_prize } else { 0 }
}

// One side's points over these legs, as the rules count them.
pub spec fn points_on(cards: [Scorecard], side: Side) -> Int {
  cards.sum(card => worth(if side == :player { card.player } else { card.rival }))
}

spec fn worth(winnings: Winnings) -> Int {
  winnings.landings.sum(landing => landing.points) + if winnings.is_first_home { 25 } else { 0 }
}

import ./setups { duel }
import ./stones { Pair }
import ./voyage { end_of_first_leg }

fn reloaded(bookmark: Bookmark) -> (Voyage, Race) {
  json.decode<Bookmark>(json.encode(bookmark)).resume()
}

fn expect_same_rafts(one: Race, other: Race) {
  for side in Side.all {
    (was, now) = (one.racer(side).raft.crew, other.racer(side).raft.crew)
    expect now.engine == was.engine and now.boarded == was.boarded
    expect Species.all.all(species => now.idle_count(species) == was.idle_count(species))
  }
}

// Two minds sail a voyage, which is reloaded between its legs. Returns their totals.
fn totals_of_duels(number: VoyageNumber, seeds: [Int]) -> List<Int> {
  var voyage = Voyage { number }, race = Race.first_leg(leg_of(number, 0))
  loop {
    duel(edit race, seeds, :deckhand, voyage.legs_to_come())
    totals = Side.all.map(side => voyage.total(side, race))
    bookmark = Bookmark(voyage, race, :deckhand)
    if voyage.is_over(race) {
      expect bookmark.resume() fails Impossible {}
      return totals
    }

    (resumed, waiting) = reloaded(bookmark)
    expect_same_rafts(race, waiting)
    (voyage, race) = (resumed, waiting)
    expect voyage.sail_on(edit race) and Side.all.map(side => voyage.total(side, race)) == totals
  }
}

test "whole voyages survive their reloads, and swapping the rafts and moves swaps the totals" {
  set_time_limit(120s)
  (number, other_mind) = (each(1..=8), each(0, 1))
  expect totals_of_duels(number, [0, other_mind])
    == totals_of_duels(number, [other_mind, 0]).reversed()
}

test "a voyage that has only begun resumes with the castaways, and with nobody else" {
  (voyage, race) = (Voyage { number: 7 }, Race.first_leg(leg_of(7, 0)))
  var bookmark = Bookmark(voyage, race, :dawdler)
  expect reloaded(bookmark) == (voyage, race)
  bookmark.player.idle.push(:crab)
  expect bookmark.resume() fails Impossible {}
}

test "a resumed leg stands still, and can't be rebuilt, until the rafts sail on" {
  (_, waiting) = reloaded(Bookmark(Voyage { number: 7 }, end_of_first_leg(), :dawdler))
  var race = copy waiting
  race.advance(10.0)
  expect not race.play(:player, :toss(:turtle)) and race == waiting
}

test "each impossible change to a saved voyage is refused" {
  var saved = Bookmark(Voyage { number: 7 }, end_of_first_leg(), :dawdler)
  expect saved.resume() succeeds
  weed = copy saved.legs[0].player.landings[0]
  turtle = Landing { island: 0, species: :turtle, points: 12, seconds: 40.0 }
  match each(0..15) {
    0 => saved.player.parts.extend([:barnacles(:bow), :barnacles(:a)])
    1 => saved.rival.parts.push(:crab(Pair(:bow, :stern)))
    2 => saved.rival.parts.push(:scallop(:c))
    3 => saved.rival.parts.extend([:crab(Pair(:k, :l)), :crab(Pair(:k, :m))])
    4 => saved.player.idle.push(:turtle)
    5 => saved.legs[0].rival.is_first_home = false
    6 => saved.legs[0].seconds = -1.0
    7 => saved.legs[0].player.landings[0].points += 1
    8 => saved.legs[0].player.landings[0].island = 3
    9 => saved.legs[0].player.landings[0].seconds = 9999.0
    10 => saved.legs[0].player.landings.push(weed)
    11 => saved.legs[0].rival.landings.push(Landing { ..weed, seconds: weed.seconds + 0.1 })
    // The only turtle boards at 32 s, and the player still has it.
    12 => saved.legs[0].player.landings.push(turtle)
    13 => saved.legs[0].rival.landings.push(Landing { ..turtle, seconds: 31.0 })
    else => saved.legs.push(copy saved.legs[0])
  }

  expect saved.resume() fails Impossible {}
}

import ./setups { duel }
import ./stones { Pair }
import ./voyage { end_of_first_leg }

fn reloaded(bookmark: Bookmark) -> (Voyage, Race) {
  json.decode<Bookmark>(json.encode(bookmark)).resume()
}

fn expect_same_rafts(one: Race, other: Race) {
  for side in Side.all {
    (was, now) = (one.racer(side).raft.crew, other.racer(side).raft.crew)
    expect now.engine == was.engine and now.boarded == was.boarded
    expect Species.all.all(species => now.idle_count(species) == was.idle_count(species))
  }
}

// Two minds sail a voyage, which is reloaded between its legs. Returns their totals.
fn totals_of_duels(number: VoyageNumber, seeds: [Int]) -> List<Int> {
  var voyage = Voyage { number }, race = Race.first_leg(leg_of(number, 0))
  loop {
    duel(edit race, seeds, :deckhand, voyage.legs_to_come())
    totals = Side.all.map(side => voyage.total(side, race))
    bookmark = Bookmark(voyage, race, :deckhand)
    if voyage.is_over(race) {
      expect bookmark.resume() fails Impossible {}
      return totals
    }

    (resumed, waiting) = reloaded(bookmark)
    expect_same_rafts(race, waiting)
    (voyage, race) = (resumed, waiting)
    expect voyage.sail_on(edit race) and Side.all.map(side => voyage.total(side, race)) == totals
  }
}

test "whole voyages survive their reloads, and swapping the rafts and moves swaps the totals" {
  set_time_limit(120s)
  (number, other_mind) = (each(1..=8), each(0, 1))
  expect totals_of_duels(number, [0, other_mind])
    == totals_of_duels(number, [other_mind, 0]).reversed()
}

test "a voyage that has only begun resumes with the castaways, and with nobody else" {
  (voyage, race) = (Voyage { number: 7 }, Race.first_leg(leg_of(7, 0)))
  var bookmark = Bookmark(voyage, race, :dawdler)
  expect reloaded(bookmark) == (voyage, race)
  bookmark.player.idle.push(:crab)
  expect bookmark.resume() fails Impossible {}
}

test "a resumed leg stands still, and can't be rebuilt, until the rafts sail on" {
  (_, waiting) = reloaded(Bookmark(Voyage { number: 7 }, end_of_first_leg(), :dawdler))
  var race = copy waiting
  race.advance(10.0)
  expect not race.play(:player, :toss(:turtle)) and race == waiting
}

type Flaw =
  | loop_in_engine
  | crab_in_no_real_place
  | two_scallops_in_one_place
  | more_crabs_than_boarded
  | more_turtles_than_boarded
  | nobody_first_home
  | negative_time
  | more_points_than_offered
  | no_such_island
  | landing_after_finish
  | wish_granted_twice
  | wish_granted_after_other_raft
  | landed_turtle_still_aboard
  | turtle_landed_before_boarding
  | first_leg_repeated

test "each impossible change to a saved voyage is refused" {
  var saved = Bookmark(Voyage { number: 7 }, end_of_first_leg(), :dawdler)
  expect saved.resume() succeeds
  weed = copy saved.legs[0].player.landings[0]
  turtle = Landing { island: 0, species: :turtle, points: 12, seconds: 40.0 }
  match each(Flaw.all) {
    :loop_in_engine => saved.player.parts.extend([:barnacles(:bow), :barnacles(:a)])
    :crab_in_no_real_place => saved.rival.parts.push(:crab(Pair(:bow, :stern)))
    :two_scallops_in_one_place => saved.rival.parts.push(:scallop(:c))
    :more_crabs_than_boarded => saved.rival.parts.extend([:crab(Pair(:k, :l)), :crab(Pair(:k, :m))])
    :more_turtles_than_boarded => saved.player.idle.push(:turtle)
    :nobody_first_home => saved.legs[0].rival.is_first_home = false
    :negative_time => saved.legs[0].seconds = -1.0
    :more_points_than_offered => saved.legs[0].player.landings[0].points += 1
    :no_such_island => saved.legs[0].player.landings[0].island = 3
    :landing_after_finish => saved.legs[0].player.landings[0].seconds = 9999.0
    :wish_granted_twice => saved.legs[0].player.landings.push(weed)
    :wish_granted_after_other_raft =>
      saved.legs[0].rival.landings.push(Landing { ..weed, seconds: weed.seconds + 0.1 })
    // The only turtle boards at 32 s, and the player still has it.
    :landed_turtle_still_aboard => saved.legs[0].player.landings.push(turtle)
    :turtle_landed_before_boarding =>
      saved.legs[0].rival.landings.push(Landing { ..turtle, seconds: 31.0 })
    :first_leg_repeated => saved.legs.push(copy saved.legs[0])
  }

  expect saved.resume() fails Impossible {}
}

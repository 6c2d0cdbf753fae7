import ./stones { Pair }

const ratchet = Part.crab(Pair(:bow, :a))

test "a crab lowers the raft by as much at work as idle, until it leaves" {
  var crew = Crew()
  expect crew.draft() == 44
  crew.board(:crab)
  expect crew.draft() == 50
  crew.fit(ratchet)
  expect crew.draft() == 50 and crew.idle.is_empty()
  crew.pull(ratchet)
  crew.discharge(:crab)
  expect crew.draft() == 44
}

test "one crab can't do two jobs, or leave while it's working" {
  var crew = Crew()
  crew.board(:crab)
  expect crew.pull(ratchet) fails NotAboard {}
  crew.fit(ratchet)
  expect crew.fit(:crab(Pair(:a, :b))) fails NotAboard {}
  expect crew.discharge(:crab) fails NotAboard {}
}

test "each species sinks the raft by twice the weight that README.md gives it" {
  for (species, weight) in [
    (Species.crab, 3),
    (:weed, 1),
    (:scallop, 2),
    (:barnacles, 1),
    (:turtle, 5),
  ] {
    var crew = Crew()
    crew.board(species)
    expect (crew.weight(), crew.draft()) == (weight, 44 + 2 * weight)
  }
}

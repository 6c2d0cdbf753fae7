test "every supply has the same creatures, and a crab in each batch" (seed: Int) {
  supply = shuffled_supply(seed).creatures
  expect Species.all.map(species => supply.count(one => one == species)) == [5, 9, 9, 10, 2]
  for (from, to) in [(0, 5), (5, 13), (13, 20), (20, 28), (28, 35)] {
    expect supply[from..to].has(:crab)
  }
}

expect shuffled_supply(1) != shuffled_supply(2)
expect [4, 5, 6].map(place => shuffled_supply(1).arrival_time(place)) == [0.0, 6.5, 13.0]

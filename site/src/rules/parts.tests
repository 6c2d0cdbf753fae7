test "a creature's places are far enough apart to aim at" (species: Species) {
  places = places_for(species)
  for at, place in places {
    expect place.species() == species
    expect places[..at].all(other => other.position().distance_to(place.position()) > 25.0)
  }
}

test "two stones mesh only when both are ringed" {
  mesh = Link { coupling: :mesh, pair: Pair(:a, :b) }
  expect not mesh.is_made_by([:barnacles(:a), :barnacles(:c)])
  expect mesh.is_made_by([:barnacles(:b), :barnacles(:a)])
}

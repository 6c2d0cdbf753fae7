test island_beside {
  -220.0 => none
  0.0    => none
  159.9  => none
  160.0  => some(:tern)
  280.0  => some(:tern)
  280.1  => none
  420.0  => some(:palm)
  540.0  => some(:palm)
  680.0  => some(:cinder)
  800.0  => some(:cinder)
  940.0  => some(:last_chance)
  1060.0 => some(:last_chance)
  1060.1 => none
}

test "two islands pay for a turtle" {
  expect Island.all.count(island => island.points_for(:turtle) is not none) == 2
}

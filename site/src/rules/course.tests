fn name_beside(distance: F64) -> Text? {
  single_course.islands[try single_course.island_beside(distance)].name
}

test name_beside {
  -220.0 => none
  0.0    => none
  159.9  => none
  160.0  => some("Tern Rock")
  280.0  => some("Tern Rock")
  280.1  => none
  420.0  => some("Two Palms")
  540.0  => some("Two Palms")
  680.0  => some("Cinder Cone")
  800.0  => some("Cinder Cone")
  940.0  => some("Last Chance Cay")
  1060.0 => some("Last Chance Cay")
  1060.1 => none
}

test "two islands pay for a turtle" {
  expect single_course.islands.count(island => island.points_for(:turtle) is not none) == 2
}

import math { tau }
import ./picture/frame { Frame }
import ./rules/course { single_course }
import ./rules/raft { pose_on }
import ./rules/sea { Sea }
import ./rules/stones { Stone }

// The middle of an ellipse, and points all round its edge.
fn spots_on(center: Point, across: F64, down: F64) -> List<Point> {
  edge = List.filled_by(16, i => Point.polar(1.0, tau * F64(i) / 16.0))
  edge.map(way => center + Point { x: across * way.x, y: down * way.y }) + [center]
}

fn expect_true_aim(camera: Camera, deck: Deck, species: Species) {
  openings = openings_for(species, Engine())
  islands = single_course.islands
  abreast = islands[0].distance
  for point in spots_on(camera.eddy_at(), eddy_radii.x, eddy_radii.y) {
    expect target_near(point, camera, deck, openings, islands, abreast) == :overboard
  }

  for point in spots_on(camera.land_at(0.0), 140.0, 10.0) {
    expect target_near(point, camera, deck, openings, islands, abreast) == :ashore(0)
  }

  for opening in openings {
    point = deck.locate(opening.place.position())
    expect target_near(point, camera, deck, openings, islands, abreast) == :place(opening.place)
  }

  expect target_near(deck.locate(perch_of(species)), camera, deck, openings, islands, abreast)
    == :driftwood

  // Leaving can't be undone, so nobody who's dropped on a stone may leave.
  for stone in Stone.all {
    for point in spots_on(deck.locate(stone.center()), stone.radius(), stone.radius()) {
      expect target_near(point, camera, deck, openings, islands, abreast) is :place(_) | :driftwood
    }
  }
}

test "a passenger goes back from exactly 10 pixels, but never if the keyboard picked it up" {
  (taken_at, paddle) = (Point { x: 500.0, y: 400.0 }, Part.scallop(:c))
  held = Held { species: :scallop, origin: paddle, taken_at }
  expect held.return_from(Point { x: 506.0, y: 392.0 }) == some(:place(paddle))
  expect held.return_from(Point { x: 507.0, y: 392.0 }) is none
  expect Held { ..held, origin: none }.return_from(taken_at) == some(:driftwood)
  expect Held { ..held, taken_at: none }.return_from(taken_at) is none
}

test "a drop goes to what's drawn under it, in any window, at any weight and on any wave" {
  camera = Camera.fitting(Frame { width: each(360, 600, 700, 800, 1000, 1121, 1600), height: 800 })
  for draft in [44, 60, 100, 130, 150, 168] {
    for moment in 0..10 {
      deck = Deck { pose: pose_on(Sea { swell: 1.0, seconds: F64(moment) / 2.0 }), draft }
      for species in Species.all { expect_true_aim(camera, deck, species) }
    }
  }
}

// What a raft leaves behind it: spreading color, and anyone who went overboard.
import ./game
import ./picture/creatures { Creature }
import ./picture/shapes { blot, dot, moved_to, scatter }
import ./rules/point { Point }
import ./rules/race { Side }
import ./viewport

pub view Blooms(side: Side) {
  for bloom in game.wake.blooms {
    if bloom.side != side { continue }
    age = bloom.age(game.race.sea.seconds)
    at = bloom.seen_from(game.race.racer(side).raft.distance)
    sway = Point { y: 0.6 * game.race.sea.surface(at.x) + 44.0 * age }
    <g
      class="bloom"
      class.astern={bloom.is_astern}
      transform="{moved_to(at + sway)} scale({(0.35 + 1.2 * age.sqrt()).to_fixed(2)})"
      fill-opacity={(bloom.strength * (1.0 - age)).round_to(2)}
    >
      <Stain seed={bloom.id}/>
    </g>
  }
}

view Stain(seed: Int) {
  live bubbles = List.filled_by(
    5,
    i => dot(Point.polar(10.0 + 24.0 * scatter(seed + i), F64(seed + 5 * i)), 1.0 + 0.5 * F64(i)),
  )

  <path class="pigment" d={blot(42.0, 9.0, seed)} transform="scale(1.7 .85)"/>
  <path class="pigment" d={blot(20.0, 5.0, seed + 1)} transform="translate(-34 -8) scale(2.2 .8)"/>
  <path class="bubbles" d={@bubbles.join("")}/>
}

pub view Castoff() {
  if game.tossed.last() is some(species) {
    <g transform={moved_to(viewport.camera.eddy_at())}>
      <g class="castoff" key={game.tossed.size}><Creature species={species}/></g>
    </g>
  }
}

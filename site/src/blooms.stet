// What a raft does to the water: splashes and spreading color.
import ./game
import ./picture/shapes { blot, dot, moved_to, scatter }
import ./rules/point { Point }
import ./rules/race { Side }

// Each push throws water the other way, and a harder one throws more.
pub view Splashes(side: Side) {
  for push in game.race.racer(side).raft.pushes key push.paddle.stone {
    size = min(0.5 + push.force.abs().sqrt() / 8.0, 1.3).round_to(2)
    eastward = if push.force > 0.0 { size } else { -size }
    <g class="splash" transform="{moved_to(push.shell)} scale({eastward} {size})">
      <path class="swirl" d="M-12 21Q18 30 35 17C45 8 36 -4 28 1Q23 6 30 9M4 31Q30 36 48 22"/>
      <path class="spray" d="M27 -11l1 -2M39 -12l2 -3M48 -2l3 -2M53 10l2 0"/>
    </g>
  }
}

pub view Blooms(side: Side) {
  for bloom in game.wake.blooms {
    if bloom.side != side { continue }
    age = bloom.age(game.race.sea.seconds)
    at = bloom.seen_from(game.race.racer(side).raft.distance, game.race.sea)
    sinking = Point { y: 44.0 * age }
    <g
      class="bloom"
      class.astern={bloom.is_astern}
      transform="{moved_to(at + sinking)} scale({(0.35 + 1.2 * age.sqrt()).to_fixed(2)})"
      fill-opacity={(bloom.strength * (1.0 - age)).round_to(2)}
    >
      <Stain seed={bloom.id}/>
    </g>
  }
}

view Stain(seed: Int) {
  live bubbles = List.filled_by(
    5,
    i => dot(Point.polar(10.0 + 24.0 * scatter(seed + i), F64(seed + 5 * i)), 1.0 + 0.5 * F64(i)),
  )

  <path class="pigment" d={blot(42.0, 9.0, seed)} transform="scale(1.7 .85)"/>
  <path class="pigment" d={blot(20.0, 5.0, seed + 1)} transform="translate(-34 -8) scale(2.2 .8)"/>
  <path class="bubbles" d={@bubbles.join("")}/>
}

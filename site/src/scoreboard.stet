// The bar along the top: both scores, and a chart of the course.
import ./game
import ./picture/creatures { Creature }
import ./rules/course { first_prize }
import ./rules/race { Side }

pub view Scoreboard() {
  <header>
    <Standing side={:player} name="You"/>
    <Chart/>
    <Standing side={:rival} name={game.skill.label}/>
  </header>
}

view Standing(side: Side, name: Str) {
  live meters_left = max(game.race.course.length - game.race.racer(side).raft.distance, 0.0).ceil()
  live speed = game.race.racer(side).raft.speed.round().to_int_clamped()

  <p class="standing {side.name}">
    <strong>{name} " " <b>{game.race.score(side).with_noun("pt", "pts")}</b></strong>
    <small>"{@speed} m/s · {@meters_left.to_fixed(0)} m to go"</small>
  </p>
}

// West is to the left, as it is in the picture.
fn chart_x(distance: F64) -> F64 {
  (500.0 - 450.0 * (distance / game.race.course.length).clamp(0.0, 1.0)).round_to(1)
}

view Chart() {
  <svg
    class="chart"
    viewBox="0 -24 520 56"
    role="img"
    aria-label="The course, which passes four islands"
  >
    <path class="route" d="M50 0H500"/>
    <path class="finish" d="M50 8V-20l16 5l-16 6"/>
    <text x="42" y="5">"+{first_prize}"</text>
    for at, island in game.race.course.islands key at {
      <g transform="translate({chart_x(island.distance)})">
        <path class="isle" d="M-22 2Q-8 -13 2 -8T22 2z"/>
        for i, wish in island.wishes key i {
          <g transform="translate({(i - 1) * 25} 21) scale(.42)">
            <Creature species={wish.species}/>
          </g>
        }
      </g>
    }
    for side in Side.all {
      <path
        class="marker {side.name}"
        transform="translate({chart_x(game.race.racer(side).raft.distance)})"
        d={if side == :player { "M0 0l7 -14h-14z" } else { "M0 0l7 12h-14z" }}
      />
    }
  </svg>
}

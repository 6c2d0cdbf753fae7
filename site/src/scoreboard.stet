// The bar along the top: both scores, and a chart of the course.
import ./game
import ./picture/creatures { Creature }
import ./rules/course { first_prize }
import ./rules/legs { leg_count }
import ./rules/race { Side, Taker }
import ./viewport

pub view Scoreboard() {
  <header class.stacked={viewport.frame.is_stacked()} class.short={viewport.frame.is_short()}>
    <Standing side={:player} name="You"/>
    if game.voyage is some(voyage) {
      <p class="voyage">
        <span>"Voyage {voyage.number}"</span> " "
        <small>"leg {voyage.earlier.size + 1} of {leg_count}"</small>
      </p>
    }
    <Chart/>
    <Standing side={:rival} name={game.skill.label}/>
  </header>
}

view Standing(side: Side, name: Str) {
  live meters_left = max(game.race.course.length - game.race.racer(side).raft.distance, 0.0).ceil()
  live speed = game.race.racer(side).raft.speed.round().to_int_clamped()

  <p class="standing {side.name}">
    <strong>{name} " " <b>{game.total(side).with_noun("pt", "pts")}</b></strong>
    <small>"{@speed} m/s · {@meters_left.to_fixed(0)} m to go"</small>
  </p>
}

// The chart's units are pixels, so a narrow one is shorter but no smaller.
live chart_width = F64(viewport.frame.chart_width())

const finish_x = 38.0

// West is to the left, as it is in the picture.
fn chart_x(distance: F64) -> F64 {
  start = @chart_width - 8.0
  (start - (start - finish_x) * (distance / game.race.course.length).clamp(0.0, 1.0)).round_to(1)
}

// In a short window, the wishes stand on their islands to save a row.
view Chart() {
  live is_short = viewport.frame.is_short()
  live wish_width = ((@chart_width - 46.0) / 18.0).clamp(16.0, 23.0).round_to(1)

  <svg
    class="chart"
    width={@chart_width}
    viewBox={if @is_short { "0 -15 {@chart_width} 30" } else { "0 -20 {@chart_width} 56" }}
    role="img"
    aria-label="The course, which passes {game.race.course.islands.size} islands"
  >
    <path class="route" d="M{finish_x} 0H{chart_x(0.0)}"/>
    <path class="finish" d="M{finish_x} 10V-14l14 4l-14 6"/>
    <text x={finish_x - 6.0} y="5">"+{first_prize}"</text>
    for at, island in game.race.course.islands key at {
      <g transform="translate({chart_x(island.distance)})">
        if @is_short {
          <rect
            class="sandbar"
            x={-1.6 * @wish_width}
            y="-11"
            width={3.2 * @wish_width}
            height="22"
            rx="9"
          />
        } else {
          <path class="isle" d="M-22 2Q-8 -13 2 -8T22 2z"/>
        }
        for i, wish in island.wishes key i {
          x = F64(i - 1) * @wish_width
          <g
            class="wished"
            transform="translate({x} {if @is_short { 0 } else { 22 }}) scale({@wish_width / 48.0})"
          >
            if game.race.taker(at, wish.species) is some(taker) {
              <TakenFrame taker={taker}/>
            }
            <g><Creature species={wish.species}/></g>
          </g>
        }
      </g>
    }
    for side in Side.all {
      <path
        class="marker {side.name}"
        transform="translate({chart_x(game.race.racer(side).raft.distance)}) scale(1 {if side == :player { -1 } else { 1 }})"
        d={if @is_short { "M0 5l7 10h-14z" } else { "M0 0l7 13h-14z" }}
      />
    }
  </svg>
}

// A taken wish is framed in its taker's color. The frame is thick on the same side as that raft's
// marker, which is above for the player and below for the rival.
view TakenFrame(taker: Taker) {
  live top = if taker == :rival { -25 } else { -35 }
  live bottom = if taker == :player { 25 } else { 35 }

  <rect data-taker={taker.name} x="-24" y={@top} width="48" height={@bottom - @top} rx="8"/>
  <rect class="mount" x="-21" y="-22" width="42" height="44" rx="6"/>
}

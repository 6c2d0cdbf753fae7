// The whole picture, from the horizon to the water in front of the player's raft.
import ./blooms { Blooms, Splashes }
import ./coach { Annotations }
import ./game
import ./hand
import ./handling { Handling }
import ./islands { Islands }
import ./keyboard { Controls }
import ./picture/camera { far_scale }
import ./picture/deck { Deck }
import ./picture/drifter { Drifter }
import ./picture/hull { DraftMarks }
import ./picture/paints { Paints }
import ./picture/shapes { moved_to }
import ./picture/vessel { Vessel }
import ./picture/water { Flecks, Water }
import ./pointer
import ./rules/race { Side }
import ./rules/species { Species }
import ./viewport

pub view Scene() {
  live camera = viewport.camera
  live sky_percent = 100.0 * (@camera.horizon() - @camera.top()) / @camera.height

  <div class="backdrop">
    <img src="/sky.svg" alt="" style.height="{@sky_percent}%"/>
    <img src="/wash.svg" alt="" style.height="{100.0 - @sky_percent}%"/>
  </div>
  <svg
    id="scene"
    viewBox="{@camera.left()} {@camera.top()} {@camera.width} {@camera.height}"
    style.--pixel="{@camera.pixel}px"
    role="group"
    aria-label="Two pumice rafts on the sea"
    class.can-grab={hand.hovered is not none}
    class.holding={hand.held is not none}
    on.pointerdown={if pointer.press(event) is some(at) { hand.reach_for(at) }}
    on.pointermove={pointer.follow(event)}
    on.pointerup={if pointer.lift(event) is some(at) { hand.let_go_at(at) }}
    on.pointerleave={_ = pointer.lose(event)}
    on.pointercancel={if pointer.lose(event) { hand.put_back() }}
  >
    <Paints/>
    <g aria-hidden="true">
      <Islands/>
      <FarLane/>
      <NearLane/>
      <Annotations/>
      <Handling/>
    </g>
    <Controls/>
  </svg>
  <div class="grain"></div>
}

view FarLane() {
  live at = viewport.camera.rival_at(game.race.rival.raft.distance - game.race.player.raft.distance)

  <g class="rival" transform="{moved_to(@at)} scale({far_scale})">
    <Afloat side={:rival}>
      <Water
        sea={game.race.sea}
        from={(viewport.camera.left() - @at.x) / far_scale}
        to={(-viewport.camera.left() - @at.x) / far_scale}
        depth={300.0}
        is_far={true}
      />
    </Afloat>
  </g>
}

view NearLane() {
  live camera = viewport.camera

  <g class="player">
    <Afloat side={:player} in_hand={hand.held?.species}>
      <Water
        sea={game.race.sea}
        from={@camera.left()}
        to={-@camera.left()}
        depth={@camera.top() + @camera.height}
      />
      <Flecks distance={game.race.player.raft.distance} width={@camera.width}/>
    </Afloat>
  </g>
}

// The children are the water, which covers the raft but not its draft marks.
view Afloat(side: Side, in_hand: Species? = none, children: view()) {
  live deck = Deck(game.race.racer(side).raft, game.race.sea)

  <g class="vessel" transform={@deck.transform()}>
    <Vessel raft={game.race.racer(side).raft} in_hand={in_hand}/>
  </g>
  if game.race.next_arrival() is some((species, seconds_away)) {
    <Drifter species={species} seconds_away={seconds_away} sea={game.race.sea} deck={@deck}/>
  }
  children()
  <Blooms side={side}/>
  <g transform={@deck.transform()}>
    <Splashes side={side}/>
    <DraftMarks weight={game.race.racer(side).raft.crew.weight()}/>
  </g>
}

// The whole picture, from the horizon to the water in front of the player's raft.
import ./game
import ./hand
import ./handling { Handling }
import ./picture/camera { far_scale }
import ./picture/deck { Deck }
import ./picture/hull { DraftMarks }
import ./picture/paints { Paints }
import ./picture/shapes { moved_to }
import ./picture/vessel { Vessel }
import ./picture/water { Flecks, Water }
import ./viewport

pub view Scene() {
  live camera = viewport.camera
  live sky_percent = 100.0 * (@camera.horizon() - @camera.top()) / @camera.height

  <div class="backdrop">
    <img src="/sky.svg" alt="" style.height="{@sky_percent}%"/>
    <img src="/wash.svg" alt="" style.height="{100.0 - @sky_percent}%"/>
  </div>
  <svg
    id="scene"
    viewBox="{@camera.left()} {@camera.top()} {@camera.width} {@camera.height}"
    role="group"
    aria-label="Two pumice rafts on the sea"
    class.can-grab={hand.hovered is not none}
    class.holding={hand.held is not none}
    on.pointerdown={hand.press_down(event)}
    on.pointermove={hand.follow(event)}
    on.pointerup={hand.lift(event)}
    on.pointercancel={hand.cancel(event)}
  >
    <Paints/>
    <FarLane/>
    <NearLane/>
    <Handling/>
  </svg>
  <div class="grain"></div>
}

view FarLane() {
  live camera = viewport.camera
  live at = @camera.rival_at(game.race.rival.raft.distance - game.race.player.raft.distance)
  live afloat = Deck(game.race.rival.raft, game.race.sea).transform()

  <g
    class="rival"
    transform="{moved_to(@at)} scale({far_scale})"
    role="img"
    aria-label="The rival's raft"
  >
    <g class="vessel" transform={@afloat}><Vessel raft={game.race.rival.raft}/></g>
    <Water
      sea={game.race.sea}
      from={(@camera.left() - @at.x) / far_scale}
      to={(-@camera.left() - @at.x) / far_scale}
      depth={300.0}
      is_far={true}
    />
    <g transform={@afloat}><DraftMarks weight={game.race.rival.raft.crew.weight()}/></g>
  </g>
}

view NearLane() {
  live camera = viewport.camera
  live afloat = Deck(game.race.player.raft, game.race.sea).transform()

  <g class="player" role="img" aria-label="Your raft">
    <Flecks distance={game.race.player.raft.distance} width={@camera.width}/>
    <g class="vessel" transform={@afloat}>
      <Vessel raft={game.race.player.raft} in_hand={hand.held?.species}/>
    </g>
    <Water
      sea={game.race.sea}
      from={@camera.left()}
      to={-@camera.left()}
      depth={@camera.top() + @camera.height}
    />
    <g transform={@afloat}><DraftMarks weight={game.race.player.raft.crew.weight()}/></g>
  </g>
}

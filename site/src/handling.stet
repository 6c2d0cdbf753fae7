// What's drawn around the hand: where a passenger could go, and the passenger itself.
import ./game
import ./hand
import ./picture/creatures { Creature }
import ./picture/machinery { Working }
import ./picture/shapes { moved_to, xy }
import ./rules/stones { Stone }
import ./viewport

pub view Handling() {
  <g class="handling">
    <g transform={hand.deck.transform()}>
      <Dependents/>
      <Openings/>
    </g>
    if hand.held is some(held) {
      <Eddy/>
      if hand.pointer is some(point) {
        <g
          class="held"
          transform="{moved_to(point)} scale(1.15)"
          class.faint={hand.target is some(:place(_))}
        >
          <Creature species={held.species}/>
        </g>
      }
    }
  </g>
}

// Pointing at a part rings the stones that would stop without it.
view Dependents() {
  live engine = game.race.player.raft.crew.engine

  if hand.hovered?.origin is some(part) {
    for stone in Stone.all.filter(one => @engine.is_driven_through(one, part)) {
      <circle class="dependent" r={stone.radius() + 7.0} transform={moved_to(stone.center())}/>
    }
  }
}

view Openings() {
  for opening in hand.openings {
    is_aimed = hand.target is some(:place(aimed)) and aimed == opening.place
    if is_aimed and opening.outlook != :jamming {
      <g class="preview"><Working part={opening.place} raft={game.race.player.raft}/></g>
    }
    if opening.place is :weed(pair) {
      <path class="span" d="M{xy(pair.west.center())} {xy(pair.east.center())}"/>
    }
    <g class="opening {opening.outlook.name}" transform={moved_to(opening.place.position())}>
      if opening.outlook == :jamming {
        <path d="M-6 -6L6 6M6 -6L-6 6"/>
        if is_aimed { <text y="-34">"would jam"</text> }
      } else {
        <circle r={if opening.outlook == :moving { 11 } else { 6 }}/>
      }
    </g>
  }
}

view Eddy() {
  <g
    class="eddy"
    class.aimed={hand.target is some(:overboard)}
    transform={moved_to(viewport.camera.eddy_at())}
  >
    <ellipse rx="68" ry="42"/>
    <path d="M0 -12q10 -1 8 -6t-16 -1t-6 12t26 3t14 -16t-24 -10"/>
    <text y="21">"overboard"</text>
  </g>
}

// What's drawn around the hand: where a passenger could go, and the passenger itself.
import ./game
import ./hand
import ./picture/anatomy { perch_of }
import ./picture/camera { eddy_radii }
import ./picture/creatures { Creature }
import ./picture/machinery { Working }
import ./picture/shapes { moved_to, xy }
import ./pointer
import ./rules/parts { Part }
import ./rules/point { Point }
import ./rules/racer { Throw, eddy_seconds }
import ./rules/species { Species }
import ./rules/stones { Stone }
import ./viewport

pub view Handling() {
  <g class="handling">
    <g transform={hand.deck.transform()}><Openings/></g>
    if hand.held is not none or game.race.in_eddy(:player) is not none { <Eddy/> }
    if hand.held is some(held) { <InHand species={held.species}/> }
    if hand.hovered?.origin is some(part) and pointer.point is some(point) {
      <Consequences part={part} at={point}/>
    }
  </g>
}

// After a tap or a key there's no pointer to follow, so the passenger waits above its perch.
view InHand(species: Species) {
  live at = pointer.point else hand.deck.locate(perch_of(species) - Point { y: 72.0 })

  <g
    class="held"
    transform="{moved_to(@at)} scale(1.15)"
    class.faint={hand.target is some(:place(_))}
  >
    <Creature species={species}/>
  </g>
}

// Rings the stones that would stop without a part. Parts overlap, so a portrait says which it is.
pub view Consequences(part: Part, at: Point) {
  live engine = game.race.player.raft.crew.engine

  <g transform={hand.deck.transform()}>
    for stone in Stone.all.filter(one => @engine.is_driven_through(one, part)) {
      <circle class="dependent" r={stone.radius() + 7.0} transform={moved_to(stone.center())}/>
    }
  </g>
  <g class="portrait" transform="{moved_to(at)} translate(26 -26) scale(.55)">
    <circle r="32"/>
    <Creature species={part.species()}/>
  </g>
}

// The parts that one in this place would jam with, each drawn again over its own outline.
view Culprits(place: Part) {
  live engine = game.race.player.raft.crew.engine
  live culprits = @engine.would_jam_with(place)

  for part in @culprits key part {
    <g class="culprit {part.species().name}"><Working part={part} raft={game.race.player.raft}/></g>
    <Working part={part} raft={game.race.player.raft}/>
  }
}

view Openings() {
  if hand.considered is some(place) { <Culprits place={place}/> }
  for opening in hand.openings {
    is_aimed = hand.target is some(:place(aimed)) and aimed == opening.place
    if is_aimed and opening.outlook != :jamming {
      <g class="preview"><Working part={opening.place} raft={game.race.player.raft}/></g>
    }
    if opening.place is :weed(pair) {
      <path class="span" d="M{xy(pair.west.center())} {xy(pair.east.center())}"/>
    }
    <g class="opening {opening.outlook.name}" transform={moved_to(opening.place.position())}>
      if opening.outlook == :jamming {
        <path d="M-6 -6L6 6M6 -6L-6 6"/>
        if hand.considered == opening.place { <text y="-34">{opening.outlook.label}</text> }
      } else {
        <circle r={if opening.outlook == :moving { 11 } else { 6 }}/>
      }
    </g>
  }
}

view Eddy() {
  <g
    class="eddy"
    class.aimed={hand.target is some(:overboard)}
    transform={moved_to(viewport.camera.eddy_at())}
  >
    <ellipse rx={eddy_radii.x} ry={eddy_radii.y}/>
    <path d="M0 -12q10 -1 8 -6t-16 -1t-6 12t26 3t14 -16t-24 -10"/>
    if game.race.in_eddy(:player) is some(throw) { <Castoff throw={throw}/> }
    if hand.held is not none { <text y="21">"overboard"</text> }
  </g>
}

// It circles by the race's clock, and dwindles as its time runs out.
view Castoff(throw: Throw) {
  live age = game.race.seconds - throw.seconds
  live size = 1.0 - 0.5 * @age / eddy_seconds

  <g
    class="castoff"
    transform="{moved_to(Point.polar(20.0, -3.0 * @age))} scale({@size.to_fixed(2)})"
  >
    <Creature species={throw.species}/>
  </g>
}

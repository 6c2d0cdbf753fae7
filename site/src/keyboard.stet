// Unseen buttons over the raft, so that Tab and Enter can do all that a pointer can.
import ./aim { Held, Target }
import ./game
import ./hand
import ./handling { Consequences }
import ./picture/anatomy { perch_of }
import ./picture/shapes { moved_to }
import ./pointer
import ./rules/parts { Part }
import ./rules/point { Point }
import ./rules/species { Species }
import ./rules/stones { Stone }
import ./viewport

fn stone_name(stone: Stone) -> Text {
  if stone.is_rocker() {
    "the {stone.name} rocker"
  } else {
    "{stone.girth.name} stone {Int(stone)}"
  }
}

pub fn whereabouts(part: Part) -> Text {
  match part {
    :barnacles(stone) | :scallop(stone) => "on {stone_name(stone)}"
    :weed(pair) | :crab(pair) => "between {stone_name(pair.west)} and {stone_name(pair.east)}"
  }
}

// A choice replaces all the buttons, so the focus goes back to just before the first.
pub fn refocus() { Window.focus("controls") }

pub view Controls() {
  <g id="controls" tabindex="-1">
    if hand.held is some(held) {
      <Destinations species={held.species}/>
    } else if not game.race.is_halted() {
      <Passengers/>
    }
  </g>
}

view Passengers() {
  var focused: Part? = none
  live crew = game.race.player.raft.crew

  fn lift(passenger: Held) {
    hand.pick_up(passenger)
    refocus()
  }

  <g transform={hand.deck.transform()}>
    for species in Species.all.filter(one => @crew.idle.has(one)) {
      <UnseenButton
        at={perch_of(species)}
        label="Pick up {species.phrase}"
        on.choose={lift(Held { species })}
      />
    }
    for part in @crew.engine.parts key part {
      <UnseenButton
        at={part.position()}
        label="Pull out the {part.species().name} {whereabouts(part)}"
        on.choose={lift(Held { species: part.species(), origin: part })}
        on.focusin={@focused = part}
        on.focusout={@focused = none}
      />
    }
  </g>
  if @focused is some(part) and hand.hovered is none {
    <g aria-hidden="true"><Consequences part={part} at={hand.deck.locate(part.position())}/></g>
  }
}

view Destinations(species: Species) {
  live openings = hand.openings.sorted_by(it => Int(it.outlook))

  // A wish that's gone keeps its button, so that the focus stays put and a late Enter is told why.
  for at, island in game.race.course.islands key at {
    distance = game.race.player.raft.distance
    if island.is_in_reach(distance) and island.points_for(species) is not none {
      shore = viewport.camera.land_at(island.distance - distance)
      <Destination at={shore} label="Put ashore on {island.name}" target={:ashore(at)}/>
    }
  }
  <g transform={hand.deck.transform()}>
    for opening in @openings {
      <Destination
        at={opening.place.position()}
        label="Put {whereabouts(opening.place)} ({opening.outlook.label})"
        target={:place(opening.place)}
        on.focusin={hand.focus_place(opening.place)}
        on.focusout={hand.focus_place(none)}
      />
    }
    <Destination at={perch_of(species)} label="Leave idle" target={:driftwood}/>
  </g>
  <Destination at={viewport.camera.eddy_at()} label="Throw overboard" target={:overboard}/>
}

view Destination(at: Point, label: Str, target: Target, ...circle) {
  <UnseenButton
    at={at}
    label={label}
    on.choose={
      hand.put_down(target)
      refocus()
    }
    ...
  />
}

// A mouse points at nothing once one of these has the focus.
view UnseenButton(at: Point, label: Str, on.choose, ...circle) {
  <circle
    r="27"
    transform={moved_to(at)}
    role="button"
    tabindex="0"
    aria-label={label}
    on.click={on.choose()}
    on.keydown.enter={if not event.repeat { on.choose() }}
    on.keydown.space={if not event.repeat { on.choose() }}
    on.focus={pointer.forget()}
    ...
  />
}

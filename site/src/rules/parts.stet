// A part is a passenger at work, and a link is a way that parts pass motion between two stones.
import json { Json }
import ./point { Point }
import ./species { Species }
import ./stones { Pair, Stone, contacts, gaps }

pub type Part = barnacles(Stone) | weed(Pair) | crab(Pair) | scallop(Stone)
pub Part is Json

pub fn Part.species(self) -> Species {
  match self {
    :barnacles(_) => :barnacles
    :weed(_) => :weed
    :crab(_) => :crab
    :scallop(_) => :scallop
  }
}

pub fn Part.position(self) -> Point {
  match self {
    :barnacles(stone) | :scallop(stone) => stone.center()
    :weed(pair) | :crab(pair) => pair.middle()
  }
}

pub fn Part.is_within_reach(self) -> Bool {
  match self {
    :barnacles(_) => true
    :weed(pair) => gaps.has(pair)
    :crab(pair) => contacts.has(pair)
    :scallop(stone) => not stone.is_rocker()
  }
}

// Every place where a creature of this species could work.
pub fn places_for(species: Species) -> List<Part> {
  places: List<Part> = match species {
    :barnacles => Stone.all.map(stone => Part.barnacles(stone))
    :weed => gaps.map(pair => Part.weed(pair))
    :crab => contacts.map(pair => Part.crab(pair))
    :scallop => Stone.all.map(stone => Part.scallop(stone))
    :turtle => []
  }

  places.filter(place => place.is_within_reach())
}

pub type Coupling = mesh | belt | ratchet
pub data Link { coupling: Coupling, pair: Pair }

pub fn Link.needs(self, part: Part) -> Bool {
  match @coupling {
    :mesh => part == :barnacles(@pair.west) or part == :barnacles(@pair.east)
    :belt => part == :weed(@pair)
    :ratchet => part == :crab(@pair)
  }
}

pub fn Link.is_made_by(self, parts: [Part]) -> Bool {
  match @coupling {
    :mesh => parts.has(:barnacles(@pair.west)) and parts.has(:barnacles(@pair.east))
    :belt => parts.has(:weed(@pair))
    :ratchet => parts.has(:crab(@pair))
  }
}

pub fn Link.touches(self, stone: Stone) -> Bool { stone == @pair.west or stone == @pair.east }

pub fn Link.across_from(self, stone: Stone) -> Stone {
  if stone == @pair.west { @pair.east } else { @pair.west }
}

pub const possible_links: List<Link> = contacts.map(pair => Link { coupling: :mesh, pair })
  + gaps.map(pair => Link { coupling: :belt, pair })
  + contacts.map(pair => Link { coupling: :ratchet, pair })

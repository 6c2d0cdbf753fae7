// How the links in a chain change the motion that passes through them.
import ./parts { Coupling, Link }

// A stone either rocks to and fro, in step with its rocker or against it, or turns one way.
pub type Gait = with_rocker | against_rocker | ahead | astern

pub fn Gait.is_stroke(self) -> Bool { self is :ahead | :astern }

// A crab hauls hand over hand, so whichever way it's pushed, the next stone turns ahead.
table after(coupling: Coupling, gait: Gait) -> Gait {
  :ratchet | _               => :ahead
  :belt    | _               => gait
  :mesh    | :with_rocker    => :against_rocker
  :mesh    | :against_rocker => :with_rocker
  :mesh    | :ahead          => :astern
  :mesh    | :astern         => :ahead
}

pub fn gait_of(chain: [Link]) -> Gait {
  // It takes a crab to turn rocking into a stroke.
  claim result.is_stroke() == chain.any(link => link.coupling == :ratchet)

  var gait = Gait.with_rocker
  for link in chain { gait = after(link.coupling, gait) }

  gait
}

// How far a stone's rim moves ahead when its rocker's rim moves this far.
pub fn Gait.rim_travel(self, rocker_travel: F64) -> F64 {
  // No link adds any motion of its own.
  claim rocker_travel.is_nan() or result.abs() == rocker_travel.abs()

  match self {
    :with_rocker => rocker_travel
    :against_rocker => -rocker_travel
    :ahead => rocker_travel.abs()
    :astern => -rocker_travel.abs()
  }
}

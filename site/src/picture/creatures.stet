// Portraits of the passengers, each about 50 units across and centered on the origin.
import ../rules/species { Species }

pub view Creature(species: Species) {
  match species {
    :barnacles => <Barnacles/>
    :weed => <Weed/>
    :crab => <Crab/>
    :scallop => <Shell/>
    :turtle => <Turtle/>
  }
}

view Barnacles() {
  <g transform="translate(0 -2) scale(1.15)"><Barnacle/></g>
  <g transform="translate(-15 9) rotate(-14) scale(.8)"><Barnacle/></g>
  <g transform="translate(15 10) rotate(16) scale(.72)"><Barnacle/></g>
}

view Barnacle() {
  <path class="cirri" d="M0 -10q-1 -9 -8 -10M0 -10q1 -10 -3 -14M1 -10q4 -7 3 -13"/>
  <path class="barnacle" d="M-14 15Q-11 0 -6 -10H6Q11 0 14 15Q0 20 -14 15zM-3 -7L-6 16M3 -7L6 16"/>
  <ellipse class="mouth" cy="-10" rx="6" ry="2.6"/>
}

view Weed() {
  <path class="stem" d="M0 20Q-5 4 2 -14M-1 12L-12 8M-1 2L9 -1"/>
  <path
    class="leaf"
    d="M-1 16Q10 2 26 6Q16 20 -1 16zM-2 6Q-22 4 -24 -14Q-6 -12 -2 6zM1 -8Q6 -24 22 -22Q18 -6 1 -8zM1 -10Q-12 -14 -8 -28Q4 -24 1 -10z"
  />
  <circle class="bladder" cx="-15" cy="10" r="4.5"/>
  <circle class="bladder" cx="12" cy="-2" r="4"/>
}

view Crab() {
  <g transform="translate(0 5)">
    <CrabSide/>
    <g transform="scale(-1 1)"><CrabSide/></g>
    <Carapace/>
  </g>
}

view CrabSide() {
  <path class="limb" d="M12 1l12 -1l5 10M12 4l9 3l2 9M8 7l6 4v6M11 -4l9 -5l1 -6"/>
  <g transform="translate(21 -19) rotate(-95)"><Claw/></g>
}

pub view Carapace() {
  <path class="limb" d="M-5 -8v-5M5 -8v-5"/>
  <path class="crab" d="M-17 -2Q-14 -11 0 -11T17 -2Q13 11 0 11T-17 -2z"/>
  <path class="smile" d="M-4 0q4 4 8 0"/>
  for x in [-5, 5] {
    <circle class="eye" cx={x} cy="-15" r="3.6"/>
    <circle class="pupil" cx={x - 1} cy="-15" r="1.7"/>
  }
}

// A claw opens toward positive x.
pub view Claw() {
  <path class="crab" d="M-7 0Q-4 -9 9 -4L1 0L8 4Q-4 8 -7 0z"/>
}

// A shell's hinge is at the bottom.
pub view Shell() {
  <path class="scallop" d="M-9 19V11H9V19z"/>
  <path
    class="scallop"
    d="M0 18L-20 1Q-25 -6 -18 -9Q-18 -17 -10 -16Q-6 -23 0 -19Q6 -23 10 -16Q18 -17 18 -9Q25 -6 20 1z"
  />
  <path class="blush" d="M-16 -1Q0 -22 16 -1"/>
  <path class="ribs" d="M0 18L-18 -9M0 18L-10 -16M0 18V-19M0 18L10 -16M0 18L18 -9"/>
}

view Turtle() {
  <path class="skin" d="M-14 8Q-36 12 -34 -2Q-28 -12 -19 -1zM14 8Q28 10 30 18Q18 20 10 11z"/>
  <path class="turtle" d="M-20 8Q-16 -16 3 -16T26 8Q3 15 -20 8z"/>
  <path class="plates" d="M-11 -10L-4 -3H9L16 -11M-4 -3L-8 10M9 -3L14 10M-18 3Q3 9 24 3"/>
  <path class="skin" d="M-13 7Q-2 8 4 22Q-12 22 -13 7z"/>
  <circle class="pupil" cx="-28" cy="-1" r="1.7"/>
}

// The islands and the far shore, each with the middle of its waterline at the origin.
import ../rules/course { Scenery }

pub view Landscape(scenery: Scenery) {
  match scenery {
    :rock => {
      <path
        class="rock"
        d="M-120 0L-96 -26L-70 -30L-52 -62L-20 -66L-4 -40L26 -36L40 -54L66 -48L84 -18L124 0z"
      />
      <path
        class="rock"
        d="M-20 -66L-30 -24L-8 0H40L26 -36L-4 -40zM66 -48L58 -16L76 0H124L84 -18z"
      />
      <path class="green" d="M-108 -8Q-80 -40 -50 -22T10 -16T70 -6z"/>
      <path class="birds" d="M-150 -52q7 -7 12 1q5 -8 12 -3M118 -46q6 -6 10 1q4 -7 10 -2"/>
    }
    :palms => {
      <path class="green" d="M-124 -4Q-80 -40 -20 -26T124 -4z"/>
      <path class="green" d="M-40 -4Q30 -44 96 -4z"/>
      <g transform="translate(-44 -14)"><Palm/></g>
      <g transform="translate(40 -14) scale(-.9 .9)"><Palm/></g>
    }
    :cone => {
      <path class="rock" d="M-134 0Q-56 -16 -24 -66L-4 -61L22 -67Q58 -18 136 0z"/>
      <path class="lava" d="M-24 -66L-4 -61L22 -67L34 -44L16 -50L8 -24L-4 -48L-30 -38z"/>
      <path class="green" d="M-130 -2Q-70 -34 -30 -16T50 -20T130 -2z"/>
    }
    :cay => {
      <path class="green" d="M-104 -5Q-84 -34 -56 -18Q-30 -38 0 -16Q30 -26 60 -5z"/>
      <g transform="translate(44 -6)"><Palm/></g>
    }
  }
  <path class="sand" d="M-160 2Q-90 -13 0 -9T160 2Q0 12 -160 2z"/>
  <path class="reflection" d="M-130 13H110M-70 21H80"/>
}

view Palm() {
  <path class="trunk" d="M0 0Q4 -24 -4 -44"/>
  <path
    class="green"
    d="M-4 -44Q-26 -58 -38 -34Q-22 -46 -4 -44Q-22 -40 -22 -22Q-14 -36 -4 -44Q-12 -66 -26 -62Q-12 -56 -4 -44Q2 -68 20 -60Q4 -56 -4 -44Q20 -56 30 -32Q14 -44 -4 -44z"
  />
}

// The lighthouse marks the finish.
pub view FarShore() {
  <path class="rock" d="M-2400 0V-90Q-1200 -60 -700 -110Q-520 -140 -400 -84Q-260 -110 -60 0z"/>
  <path class="green" d="M-2400 0V-50Q-900 -30 -560 -64Q-420 -30 -280 -58Q-120 -60 40 0z"/>
  <path class="sand" d="M-2400 -8H-100Q20 -18 90 2Q-100 12 -2400 8z"/>
  <path class="tower" d="M-14 -8L-8 -84H8L14 -8zM-6 -84V-98H6V-84"/>
  <path
    class="lava"
    d="M-13 -24L-11 -40H11L13 -24zM-10 -56L-9 -72H9L10 -56zM-11 -98L0 -110L11 -98z"
  />
}

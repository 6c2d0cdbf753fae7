// A raft without its passengers: the stones, the two floats and the draft marks.
import math { tau }
import ../rules/crew { draft_per_weight, empty_draft }
import ../rules/engine { Engine }
import ../rules/gait { gait_of }
import ../rules/point { Point }
import ../rules/raft { float_x, knob_radius }
import ../rules/stones { Stone }
import ./shapes { blot, dot, moved_to, scatter, turned_ahead }

// A stone is dyed by the motion that reaches it.
pub type Dye = still | rocking | ahead | astern

pub fn dye_of(engine: Engine, stone: Stone) -> Dye {
  chain = engine.chains.get(stone) else return :still
  match gait_of(chain) {
    :ahead => :ahead
    :astern => :astern
    :with_rocker | :against_rocker => :rocking
  }
}

fn pores(stone: Stone) -> Text {
  count = (stone.radius() / 2.4).to_int_clamped(1, 50)
  List
    .filled_by(count, i => {
      seed = Int(stone) * 100 + i
      out = stone.radius() * 0.84 * ((F64(i) + 0.6) / F64(count)).sqrt()
      angle = tau * (0.382 * F64(i) + 0.12 * scatter(seed))
      dot(Point.polar(out, angle), 0.9 + 3.2 * scatter(seed + 50).powi(2))
    })
    .join("")
}

pub view Halo(stone: Stone, dye: Dye) {
  <g transform={moved_to(stone.center())}>
    <path class="halo {dye.name}" d={blot(stone.radius() + 22.0, 10.0, Int(stone) + 60)}/>
  </g>
}

pub view Pumice(stone: Stone, dye: Dye, turn: F64) {
  <g class="stone {dye.name}" data-stone={stone.name} transform={moved_to(stone.center())}>
    <g transform={turned_ahead(turn)}><Face stone={stone}/></g>
  </g>
}

view Face(stone: Stone) {
  <path class="pumice" d={blot(stone.radius(), 1.2, Int(stone))}/>
  <path class="dye" d={blot(stone.radius() - 2.0, 2.5, Int(stone) + 20)}/>
  <path
    class="dye"
    d={blot(stone.radius() * 0.55, stone.radius() * 0.2, Int(stone) + 40)}
    transform="translate(5 4)"
  />
  <path class="pores" d={pores(stone)}/>
}

// A sea bean that rides the surface, with a notched reed that turns the rocker's knob.
pub view Float(rocker: Stone, y: F64, turn: F64) {
  <g transform="{moved_to(rocker.center())} {turned_ahead(turn)}">
    <circle class="knob" r={knob_radius - 2.0}/>
    <circle class="notches" r={knob_radius - 1.0}/>
  </g>
  <g class="float {rocker.name}" transform={moved_to(Point { x: float_x(rocker) - 3.0, y })}>
    <path class="pennant" d="M0 -214q16 -3 24 3t20 4q-12 8 -23 6t-21 5z"/>
    <path class="notches" d="M3 -24V-192"/>
    <path class="reed" d="M0 0V-214"/>
    <path class="bean" d="M-27 0q0 -19 20 -18q7 3 14 0q20 -1 20 18q-2 20 -27 21q-25 -1 -27 -21z"/>
    <path class="shine" d="M-19 -4q2 -8 10 -8"/>
  </g>
}

const top_mark = 64

fn mark_y(weight: Int) -> Int { -(empty_draft + draft_per_weight * weight) }

// The marks are fixed to the raft, so the waterline climbs them as it sinks.
pub view DraftMarks(weight: Int) {
  <g class="draft">
    <path class="reed" d="M336 -192q20 2 20 20"/>
    <rect
      class="staff"
      x="352"
      y={mark_y(top_mark)}
      width="9"
      height={top_mark * draft_per_weight}
      rx="2"
    />
    <rect class="sunk" x="352" y={mark_y(weight)} width="9" height={weight * draft_per_weight}/>
    for mark in 0..=6 { <path class="tick" d="M352 {mark_y(mark * 10)}h9"/> }
    <path class="level" d="M-280 {mark_y(weight)}H366"/>
    <circle class="tag" cx="380" cy={mark_y(weight)} r="16"/>
    <text class="weight" x="380" y={mark_y(weight) + 6}>"{weight}"</text>
    <text class="caption" x="362" y={mark_y(0) + 32}>"weight"</text>
  </g>
}

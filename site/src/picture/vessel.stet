// One raft with all that's on it, measured from its keel. Both rafts are drawn by this view.
import ../rules/raft { Raft, rockers }
import ../rules/species { Species }
import ../rules/stones { Stone }
import ./anatomy { perch_of }
import ./creatures { Creature }
import ./hull { Float, Halo, Pumice, dye_of }
import ./machinery { Working }
import ./shapes { moved_to }

table layer_of(species: Species) -> Int {
  :barnacles => 0
  :weed      => 1
  :scallop   => 2
  else       => 3
}

pub view Vessel(raft: Raft, in_hand: Species? = none) {
  live engine = raft.crew.engine
  live dyes = Stone.all.map(stone => dye_of(@engine, stone))
  live parts = @engine.parts.sorted_by(part => layer_of(part.species()))

  for stone in Stone.all { <Halo stone={stone} dye={@dyes[Int(stone)]}/> }
  <path
    class="driftwood"
    d="M-204 -200Q-170 -214 -60 -213T204 -207L218 -216L208 -201Q60 -207 -50 -202T-204 -200z"
  />
  for stone in Stone.all {
    <Pumice stone={stone} dye={@dyes[Int(stone)]} turn={raft.turn(stone)}/>
  }
  for part in @parts key part {
    <g class="part {part.species().name}"><Working part={part} raft={raft}/></g>
  }
  for rocker in rockers {
    <Float
      rocker={rocker}
      y={raft.float_drop(rocker) - F64(raft.crew.draft())}
      turn={raft.turn(rocker)}
    />
  }
  for species in Species.all {
    lifted = if in_hand == species { 1 } else { 0 }
    <Idlers species={species} count={raft.crew.idle_count(species) - lifted}/>
  }
}

view Idlers(species: Species, count: Int) {
  if count > 0 {
    <g class="idlers {species.name}" transform={moved_to(perch_of(species))}>
      if count > 1 {
        <g transform="translate(11 -2) rotate(12) scale(.85)"><Creature species={species}/></g>
      }
      <Creature species={species}/>
      <text y="-33">
        {species.role} if count > 1 { " ×{count}" }
      </text>
    </g>
  }
}

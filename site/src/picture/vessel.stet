// One raft with all that's on it, measured from its keel. Both rafts are drawn by this view.
import ../rules/raft { Raft, rockers }
import ../rules/stones { Stone }
import ./hull { Float, Halo, Pumice, dye_of }

pub view Vessel(raft: Raft) {
  live engine = raft.crew.engine
  live dyes = Stone.all.map(stone => dye_of(@engine, stone))

  for stone in Stone.all { <Halo stone={stone} dye={@dyes[Int(stone)]}/> }
  for stone in Stone.all {
    <Pumice stone={stone} dye={@dyes[Int(stone)]} turn={raft.turn(stone)}/>
  }
  for rocker in rockers {
    <Float
      rocker={rocker}
      y={raft.float_drop(rocker) - F64(raft.crew.draft())}
      turn={raft.turn(rocker)}
    />
  }
}

// The sea's surface, drawn from the same waves that lift the floats.
import ../rules/point { Point }
import ../rules/sea { Sea }
import ./camera { units_per_meter }
import ./shapes { scatter, xy }

fn crest(sea: Sea, from: F64, to: F64, step: F64) -> Text {
  var path = "M", x = from - step
  while x < to + 2.0 * step {
    path.add("{xy(Point { x, y: sea.surface(x) })} ")
    x += step
  }

  path
}

// This is painted over a raft, so that whatever has sunk shows through it.
pub view Water(sea: Sea, from: F64, to: F64, depth: F64, is_far: Bool = false) {
  live line = crest(sea, from, to, if is_far { 22.0 } else { 11.0 })

  <g class="water" class.far={is_far}>
    <path class="body" d="{@line}V{depth}H{from - 30.0}z"/>
    <path class="pooled" d={@line} transform="translate(0 7)"/>
    <path class="foam" d={@line}/>
  </g>
}

const fleck_tile = 900.0

fn fleck_path(tiles: Int) -> Text {
  var path = ""
  for tile in 0..tiles {
    for i in 0..14 {
      start = Point { x: (F64(tile) + scatter(i + 1)) * fleck_tile, y: 44.0 + 12.0 * F64(i) }
      path.add("M{xy(start)}q9 -4 18 0t{(10.0 + 22.0 * scatter(i + 40)).to_fixed(0)} 0")
    }
  }

  path
}

// Flecks stand still in the water, so they slide by only as fast as the raft really goes.
pub view Flecks(distance: F64, width: F64) {
  live path = fleck_path((width / fleck_tile).to_int_clamped(0, 20) + 2)
  live shift = (distance * units_per_meter).floor_mod(fleck_tile) - fleck_tile - width / 2.0

  <path class="flecks" d={@path} transform="translate({@shift.to_fixed(1)})"/>
}

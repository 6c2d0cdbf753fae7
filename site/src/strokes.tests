// A paddle's pushes are judged here by the markup that draws its shells and the water.
import test_tabs { BrowserTab, becomes_true, css, wait }
import ./helpers/keys { fit_by_keys }
import ./helpers/looking { DrawnDeck, deck_of, numbers_in, numbers_of, position_of, water_at }
import ./helpers/sailing { open_game }
import ./picture/deck { Deck }
import ./picture/machinery { Working }
import ./picture/water { outline_near }
import ./rules/parts { Part }
import ./rules/point { Point }
import ./rules/race { Race }
import ./rules/raft { Raft, random_raft }
import ./rules/sea { Sea }
import ./rules/setups { ratchet }
import ./rules/stones { Pair, Stone }
import ./wake { Wake }

const high_paddle: List<Part> = [
  :barnacles(:stern), :barnacles(:m), :crab(Pair(:k, :m)), :scallop(:k),
]

fn values_of(markup: Str, attribute: Str) -> List<Text> {
  markup.split_text(" {attribute}=\"").list()[1..].map(rest => Text(rest.cut('"').0))
}

// Each line or curve of a path ends at its last two numbers.
fn corners_of(path: Str) -> List<Point> {
  path.replace("z", "").replace("Q", "L").split('L').list().map(segment => {
    numbers = numbers_of(segment)
    Point { x: numbers[numbers.size - 2], y: numbers[numbers.size - 1] }
  })
}

// The corners of each of a paddle's shells, in the picture.
fn drawn_shells(raft: Raft, sea: Sea, hub: Stone) -> List<List<Point>> {
  markup = Working.html(:scallop(hub), raft).into_text()
  transforms = values_of(markup, "transform").map(it => numbers_of(it))
  [x, y, degrees] = transforms[0] else panic("the paddle's transform has another form")
  deck = DrawnDeck(Deck(raft, sea).transform())
  fan = corners_of(values_of(markup, `class="scallop" d`)[1])
  transforms[1..].map(placing => {
    [_, offset, scale] = placing else panic("the shell's transform has another form")
    fan.map(corner => {
      on_wheel = (corner * scale + Point { y: offset }).rotated(degrees.to_radians())
      deck.locate(on_wheel + Point { x, y })
    })
  })
}

fn wet_shells(raft: Raft, sea: Sea, hub: Stone) -> List<List<Point>> {
  outline = outline_near(hub.x, sea)
  drawn_shells(raft, sea, hub).filter(shell => shell.any(it => it.y > water_at(outline, it.x)))
}

test "a high paddle takes the raft west, but adds no speed while both shells are in the air" {
  var race = Race(1), dry_steps = 0
  for part in high_paddle { expect race.play(:player, :fit(part)) }
  for _ in 0..2880 {
    before = race.player.raft.speed
    race.advance(0.025)
    if wet_shells(race.player.raft, race.sea, :k).is_empty() {
      dry_steps += 1
      expect race.player.raft.speed <= before
    }
  }

  expect dry_steps > 200 and race.player.raft.distance > 100.0
}

test "any raft whose shells are all in the air just coasts, at any weight and on any sea" (
  seed: Int,
  ballast: u8,
  choppiness: u8,
) {
  var raft = random_raft(seed)
  strokes = raft.paddles().filter(paddle => paddle.gait.is_stroke())
  hub = strokes.last()?.stone else return

  // It keeps one paddle and what drives it, which leaves it light enough to ride at any height.
  engine = copy raft.crew.engine
  for part in engine.parts {
    if part != :scallop(hub) and not engine.is_driven_through(hub, part) {
      raft.crew.pull(part)
      raft.crew.discharge(part.species())
    }
  }

  for _ in 0..ballast % 40 { raft.crew.board(:weed) }
  chop = F64(choppiness % 5) / 4.0
  for step in 0..100 {
    sea = Sea { swell: 1.0 - chop, chop, seconds: F64(step) * 0.05 }
    var coasting = copy raft
    coasting.crew.pull(:scallop(hub))
    coasting.advance(sea, 0.05)
    raft.advance(sea, 0.05)
    if wet_shells(raft, sea, hub).is_empty() { expect raft.speed == coasting.speed }
  }
}

// A shell is about 40 across, so only a point at its middle is this near to all of its corners.
fn is_on_one_of(shells: [List<Point>], point: Point) -> Bool {
  shells.any(shell => shell.all(corner => corner.distance_to(point) < 20.0))
}

test "in any engine, each push and each new bloom is at a shell that's drawn in the water" (
  seed: Int,
) {
  var raft = random_raft(seed), wake = Wake()
  for step in 1..=30 {
    sea = Sea { swell: 0.5, chop: 0.5, seconds: F64(step) * 0.05 }
    raft.advance(sea, 0.05)
    wake.follow(:player, raft, sea)
    deck = Deck(raft, sea)
    for push in raft.pushes {
      expect is_on_one_of(wet_shells(raft, sea, push.paddle.stone), deck.locate(push.shell))
    }

    for bloom in wake.blooms.filter(it => it.born == sea.seconds) {
      at = bloom.seen_from(raft.distance, sea)
      expect raft.pushes.any(push => deck.locate(push.shell).distance_to(at) < 1e-6)
    }
  }
}

// Where the deeper shell of a raft's only paddle is aboard, and how far its middle is under water.
fn deeper_shell(tab: BrowserTab, side: Str) -> (Point, F64) {
  [x, y, degrees] = numbers_in(tab, ".{side} .part.scallop > g", "transform")
    else panic("the paddle's transform has another form")
  deck = deck_of(tab, side)
  outline = numbers_in(tab, ".{side} .foam", "d")
  shells = [56.0, -56.0].map(offset => {
    aboard = Point { y: offset }.rotated(degrees.to_radians()) + Point { x, y }
    shell = deck.locate(aboard)
    (aboard, shell.y - water_at(outline, shell.x))
  })

  if shells[0].1 > shells[1].1 { shells[0] } else { shells[1] }
}

// Returns how many of the frames had a splash. A shell reaches 14 below its middle.
fn watch_splashes(tab: BrowserTab, side: Str, frames: Int) -> Int {
  var splashes = 0
  for _ in 0..frames {
    wait(250ms)
    (shell, depth) = deeper_shell(tab, side)
    if tab.count(css(".{side} .splash")) == 0 {
      expect depth < -13.0
    } else {
      splashes += 1
      expect depth > -15.0 and position_of(tab, ".{side} .splash").distance_to(shell) < 0.5
    }
  }

  splashes
}

test "through swell and chop, a paddle splashes just when and where it dips, and is never dry"
    with test_tabs {
  set_time_limit(120s)
  tab = open_game()
  fit_by_keys(tab, high_paddle)
  always(
    () => tab.texts(css(".complaint")).all(label => label == "too slack"),
    () => { expect 150 < watch_splashes(tab, "player", 288) < 270 },
  )
}

test "the rival's paddle splashes too, and a backward one throws water west" with test_tabs {
  set_time_limit(120s)
  tab = open_game()
  fit_by_keys(tab, [ratchet, :barnacles(:a), :barnacles(:b), :scallop(:b)])
  expect becomes_true(5s, () => tab.count(css(".player .splash")) == 1)
  expect numbers_in(tab, ".player .splash", "transform")[2] < 0.0
  expect becomes_true(40s, () => tab.count(css(".rival .splash")) == 1)
  expect numbers_in(tab, ".rival .splash", "transform")[2] > 0.0
  expect watch_splashes(tab, "rival", 16) > 4
}

// How the rival dreams up engines. These are only proposals, which it has to build move by move.
import math { tau }
import random { Rng }
import ./crew { Crew }
import ./engine { Engine }
import ./paddles { driven_paddles, float_lag }
import ./parts { Link, Part, possible_links }
import ./raft { knob_radius, steady_speed }
import ./sea { Weather }

// How much of its best thrust a paddle gives over a whole wave, as measured on real rafts.
table mean_share(weather: Weather) -> F64 {
  :swell => 0.46
  :chop  => 0.66
}

// A guess at the meters a second that an engine would settle at, in steady weather.
pub fn promise(engine: Engine, draft: Int, weather: Weather) -> F64 {
  paddles = driven_paddles(engine, draft)
  frequency = tau / weather.period
  free_rate = weather.height * frequency / knob_radius
  thrust = paddles.sum(
    paddle => paddle.thrust(free_rate / (frequency * float_lag(paddles, paddle.rocker)).hypot(1.0))
  )
  steady_speed(max(thrust, 0.0) * mean_share(weather), draft)
}

// A random variation that needs no more creatures than the crew has.
pub fn varied(take engine: Engine, crew: Crew, edit rng: Rng) -> Engine {
  for _ in 0..rng.below(4) {
    if rng.choice(engine.parts) is some(part) { engine.pull(part) }
  }

  prune(edit engine)
  for _ in 0..rng.below(4) { grow_branch(edit engine, crew, edit rng) }
  prune(edit engine)
  engine
}

// Removes every part that does nothing for a paddle.
fn prune(edit engine: Engine) {
  hubs = driven_paddles(engine, 0).map(paddle => paddle.stone)
  useless = engine.parts.filter(
    part => not hubs.any(hub => part == :scallop(hub) or engine.is_driven_through(hub, part))
  )
  for part in useless { engine.pull(part) }
}

// Wanders a few links out from a moving stone, and ends with a paddle.
fn grow_branch(edit engine: Engine, crew: Crew, edit rng: Rng) {
  var tip = rng.choice(engine.chains.keys()) else panic("the rockers always move")
  for _ in 0..rng.below(4) {
    onward =
      possible_links.filter(link => link.touches(tip) and not engine.moves(link.across_from(tip)))
    link = rng.choice(onward.filter(it => can_afford(it, engine, crew))) else break
    for part in parts_of(link) { fit_if_spare(edit engine, part, crew) }
    tip = link.across_from(tip)
    if not engine.moves(tip) { return }
  }

  fit_if_spare(edit engine, :scallop(tip), crew)
}

fn parts_of(link: Link) -> List<Part> {
  match link.coupling {
    :mesh => [:barnacles(link.pair.west), :barnacles(link.pair.east)]
    :belt => [:weed(link.pair)]
    :ratchet => [:crab(link.pair)]
  }
}

fn can_afford(link: Link, engine: Engine, crew: Crew) -> Bool {
  missing = parts_of(link).filter(part => not engine.parts.has(part))
  missing.all(part => engine.count(part.species()) + missing.size <= crew.count(part.species()))
}

fn fit_if_spare(edit engine: Engine, part: Part, crew: Crew) {
  if engine.count(part.species()) >= crew.count(part.species()) { return }
  if engine.plus(part) is some(fitted) { engine = fitted }
}

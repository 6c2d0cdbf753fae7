// The rival's mind. It reads only what can be seen from its raft, and answers with the moves of one
// drag at a time.
import json { Json }
import random { Rng }
import ./blueprint { promise, varied }
import ./crew { Crew }
import ./engine { Engine }
import ./parts { Part }
import ./racer { Move }
import ./sea { Weather }
import ./species { Species }
import ./vantage { Vantage }

// `pace` is the seconds between its drags, and `foresight` how far ahead it reads the forecast.
pub table Skill | label: Str | pace: F64 | foresight: F64 | landings_per_island: Int {
  dawdler       | "Dawdler"  | 6.0       | 0.0            | 1
  deckhand      | "Deckhand" | 3.5       | 20.0           | 2
  old_salt      | "Old salt" | 1.6       | 40.0           | 3
}

pub Skill is Json

const ideas_per_drag = 64.0
const ideas_per_daydream = 80

// An engine is judged by the meters that it would go in about this many seconds.
const horizon = 30.0

// A plan has to earn this many meters for each unit of its weight, and this many more than the plan
// that it replaces, or the rival would dither.
const meters_per_weight = 4.0
const least_gain = 8.0

// It would give up all of its speed for this many points, and less for fewer. Each leg that's still
// to come raises the price.
const price_of_speed = 30.0
const price_per_leg = 20.0

// The daydream grows from a bare raft, so that it finds engines which are nothing like the plan.
pub type Rival {
  plan: Engine,
  daydream: Engine,
  rng: Rng,
  idea_count: Int = 0,
  since_drag: F64 = 0.0,
  since_idea: F64 = 0.0,
}

pub fn Rival.new(seed: Int) -> Rival {
  Rival { plan: Engine(), daydream: Engine(), rng: random.new(seed) }
}

pub fn Rival.think(
  edit self,
  seen: Vantage,
  skill: Skill,
  seconds: F64,
  legs_to_come: Int,
) -> List<Move> {
  crew = seen.own.raft.crew
  if not can_staff(@plan, crew) { @plan = crew.engine }
  if not can_staff(@daydream, crew) { @daydream = Engine() }

  seconds_per_idea = skill.pace / ideas_per_drag
  @since_idea += seconds
  while @since_idea >= seconds_per_idea {
    @since_idea -= seconds_per_idea
    idea = @next_idea(seen, skill)
    if appeal(idea, seen, skill) > appeal(@plan, seen, skill) + least_gain { @plan = idea }
  }

  @since_drag += seconds
  if @since_drag < skill.pace { return [] }
  @since_drag = 0.0
  landing(seen, skill, legs_to_come)
    else @building(crew)
    else @lightening(seen, legs_to_come)
    else []
}

fn can_staff(engine: Engine, crew: Crew) -> Bool {
  Species.all.all(species => engine.count(species) <= crew.count(species))
}

fn Rival.next_idea(edit self, seen: Vantage, skill: Skill) -> Engine {
  crew = seen.own.raft.crew
  @idea_count += 1
  if @idea_count % 2 == 1 {
    start = if @rng.chance(0.3) { crew.engine } else { copy @plan }
    return varied(start, crew, edit @rng)
  }

  if @idea_count % ideas_per_daydream == 0 { @daydream = Engine() }
  idea = varied(copy @daydream, crew, edit @rng)
  if meters(idea, seen, skill) > meters(@daydream, seen, skill) { @daydream = idea }
  idea
}

// How far it expects an engine to take the raft, between two times that are counted from now.
fn meters(engine: Engine, seen: Vantage, skill: Skill, from: F64 = 0.0, to: F64 = horizon) -> F64 {
  speeds = Weather.all.map(weather => promise(engine, seen.own.raft.crew.draft(), weather))
  tenth = (to - from) / 10.0
  var total = 0.0
  for i in 0..10 {
    ahead = min(from + (F64(i) + 0.5) * tenth, skill.foresight)
    total += tenth * speeds[Int(seen.course.forecast.weather_at(seen.seconds + ahead))]
  }

  total
}

// Until a plan is built, only the parts that stay where they are will push.
fn appeal(plan: Engine, seen: Vantage, skill: Skill) -> F64 {
  engine = seen.own.raft.crew.engine
  var kept = engine
  for part in engine.parts {
    if not plan.parts.has(part) { kept.pull(part) }
  }

  end = horizon + 2.0 * skill.pace
  built_at = min(F64(plan.parts.size - kept.parts.size) * skill.pace, end)
  meters(kept, seen, skill, to: built_at)
    + meters(plan, seen, skill, from: built_at, to: end)
    - meters_per_weight * F64(plan.parts.sum(part => part.species().weight))
}

// How many it keeps whatever an island offers. That's a stroke, so that it's never stranded, and a
// whole engine while there are legs to come.
table reserve(species: Species, has_legs_to_come: Bool) -> Int {
  :turtle or :barnacles | _     => 0
  _                     | false => 1
  :crab                 | true  => 2
  :weed or :scallop     | true  => 4
}

fn landing(seen: Vantage, skill: Skill, legs_to_come: Int) -> List<Move>? {
  crew = seen.own.raft.crew
  price = price_of_speed + price_per_leg * F64(legs_to_come)
  offers = Species.all.filter_map(species => seen.offer_for(species))
  for offer in offers.sorted_by(it => -it.points) {
    species = offer.species
    if seen.own.landings.count(made => made.island == offer.island) >= skill.landings_per_island {
      break
    }

    if crew.count(species) <= reserve(species, legs_to_come > 0) { continue }
    if crew.idle.has(species) { return [:land(species)] }

    workers = crew.engine.parts.filter(part => part.species() == species)
    least_missed = workers.min_by(part => share_of_speed(part, seen, skill)) else continue
    if share_of_speed(least_missed, seen, skill) * price < F64(offer.points) {
      return [:pull(least_missed), :land(species)]
    }
  }

  none
}

fn share_of_speed(part: Part, seen: Vantage, skill: Skill) -> F64 {
  engine = seen.own.raft.crew.engine
  whole = meters(engine, seen, skill)
  if whole == 0.0 { return 0.0 }
  1.0 - meters(engine.minus(part), seen, skill) / whole
}

fn Rival.strays(self, crew: Crew) -> List<Part> {
  crew.engine.parts.filter(part => not @plan.parts.has(part))
}

// The next drag toward the plan. A stray paddle holds its float back, so it's the first to be
// moved. Other strays stay while they're not in the way, in case the weather turns.
fn Rival.building(self, crew: Crew) -> List<Move>? {
  (engine, strays) = (crew.engine, @strays(crew))
  stray_paddle = strays.first_where(part => part is :scallop(_))
  next = @plan.parts.first_where(part => not engine.parts.has(part))
    else return [:pull(try stray_paddle)]
  takes_idler = crew.idle.has(next.species()) and (next is not :scallop(_) or stray_paddle is none)
  if takes_idler and engine.plus(next) is not none { return [:fit(next)] }
  for stray in reverse strays.filter(part => part.species() == next.species()) {
    if engine.minus(stray).plus(next) is not none { return [:pull(stray), :fit(next)] }
  }

  [:pull(try engine.would_jam_with(next).last_where(part => strays.has(part)))]
}

fn Rival.lightening(self, seen: Vantage, legs_to_come: Int) -> List<Move>? {
  crew = seen.own.raft.crew
  surplus = Species.all.filter(
    species => crew.count(species) > @plan.count(species) + spares(species, seen, legs_to_come)
  )
  heaviest = try surplus.max_by(species => species.weight)
  if crew.idle.has(heaviest) { return [:toss(heaviest)] }
  [:pull(try @strays(crew).last_where(part => part.species() == heaviest)), :toss(heaviest)]
}

// Beyond its plan, it keeps the makings of another stroke, and whoever an island ahead will take.
fn spares(species: Species, seen: Vantage, legs_to_come: Int) -> Int {
  for_engine = match species {
    :turtle | :barnacles => 0
    :crab => 1
    :weed | :scallop => if legs_to_come > 0 { 2 } else { 1 }
  }

  for_engine + if seen.is_wished_for_ahead(species) { 1 } else { 0 }
}

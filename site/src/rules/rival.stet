// The rival's mind. It reads only what can be seen from its raft, and answers with the moves of one
// drag at a time.
import random { Rng }
import ./blueprint { promise, varied }
import ./crew { Crew }
import ./engine { Engine }
import ./parts { Part }
import ./racer { Move }
import ./sea { Weather }
import ./species { Species }
import ./vantage { Vantage }

// `pace` is the seconds between its drags, and `foresight` how far ahead it reads the forecast.
pub table Skill | label: Str | pace: F64 | foresight: F64 | landings_per_island: Int {
  dawdler       | "Dawdler"  | 6.0       | 0.0            | 1
  deckhand      | "Deckhand" | 3.5       | 4.0            | 2
  old_salt      | "Old salt" | 1.6       | 4.0            | 3
}

const seconds_per_idea = 0.025

// It would give up all of its speed for this many points, and less for fewer.
const price_of_speed = 30.0

pub type Rival { plan: Engine, rng: Rng, since_drag: F64 = 0.0, since_idea: F64 = 0.0 }

pub fn Rival.new(seed: Int) -> Rival { Rival { plan: Engine(), rng: random.new(seed) } }

pub fn Rival.think(edit self, seen: Vantage, skill: Skill, seconds: F64) -> List<Move> {
  crew = seen.own.raft.crew
  weather = seen.course.forecast.weather_at(seen.seconds + skill.foresight)
  if Species.all.any(species => @plan.count(species) > crew.count(species)) { @plan = crew.engine }

  @since_idea += seconds
  while @since_idea >= seconds_per_idea {
    @since_idea -= seconds_per_idea
    @try_idea(crew, weather, skill)
  }

  @since_drag += seconds
  if @since_drag < skill.pace { return [] }
  @since_drag = 0.0
  landing(seen, weather, skill) else @building(crew) else @lightening(seen) else []
}

fn Rival.try_idea(edit self, crew: Crew, weather: Weather, skill: Skill) {
  start = if @rng.chance(0.3) { crew.engine } else { copy @plan }
  idea = varied(start, crew, edit @rng)
  if appeal(idea, crew, weather, skill) > appeal(@plan, crew, weather, skill) { @plan = idea }
}

// A plan is worth less the longer it would take to build.
fn appeal(plan: Engine, crew: Crew, weather: Weather, skill: Skill) -> F64 {
  drags = plan.parts.count(part => not crew.engine.parts.has(part))
  promise(plan, crew.draft(), weather) / (1.0 + F64(drags) * skill.pace / 45.0)
}

fn landing(seen: Vantage, weather: Weather, skill: Skill) -> List<Move>? {
  crew = seen.own.raft.crew
  offers = Species.all.filter_map(species => seen.offer_for(species))
  for offer in offers.sorted_by(it => -it.points) {
    species = offer.species
    if seen.own.landings.count(made => made.island == offer.island) >= skill.landings_per_island {
      break
    }

    // It keeps one of each working species, so that it's never stranded.
    if species != :turtle and crew.count(species) < 2 { continue }
    if crew.idle.has(species) { return [:land(species)] }

    workers = crew.engine.parts.filter(part => part.species() == species)
    least_missed = workers.min_by(part => share_of_speed(part, crew, weather)) else continue
    if share_of_speed(least_missed, crew, weather) * price_of_speed < F64(offer.points) {
      return [:pull(least_missed), :land(species)]
    }
  }

  none
}

fn share_of_speed(part: Part, crew: Crew, weather: Weather) -> F64 {
  whole = promise(crew.engine, crew.draft(), weather)
  if whole == 0.0 { return 0.0 }
  1.0 - promise(crew.engine.minus(part), crew.draft(), weather) / whole
}

// The next drag toward the plan, which may be to clear away a part that's not in it.
fn Rival.building(self, crew: Crew) -> List<Move>? {
  engine = crew.engine
  strays = engine.parts.filter(part => not @plan.parts.has(part))
  if @plan.parts.first_where(part => not engine.parts.has(part)) is some(next) {
    if crew.idle.has(next.species()) and engine.plus(next) is not none { return [:fit(next)] }
    for stray in strays.filter(part => part.species() == next.species()) {
      if engine.minus(stray).plus(next) is not none { return [:pull(stray), :fit(next)] }
    }
  }

  [:pull(try strays.last())]
}

// It keeps one spare of each working species, and whatever the islands ahead will ask for.
fn Rival.lightening(self, seen: Vantage) -> List<Move>? {
  crew = seen.own.raft.crew
  ahead = seen.course.islands.filter(island => island.distance > seen.own.raft.distance)
  surplus = crew.idle.filter(species => {
    is_wanted = ahead.any(island => island.points_for(species) is not none)
    kept = (if species == :turtle { 0 } else { 1 }) + (if is_wanted { 1 } else { 0 })
    crew.idle_count(species) > kept
  })

  [:toss(try surplus.max_by(species => species.weight))]
}

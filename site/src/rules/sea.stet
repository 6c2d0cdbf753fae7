// The waves, which are the only source of power.
import math { tau }

pub table Weather | height: F64 | length: F64 | period: F64 | label: Str {
  swell           | 28.0        | 1000.0      | 5.0         | "Long swell"
  chop            | 14.0        | 210.0       | 1.15        | "Short chop"
}

// How much there is of each kind of wave, from 0 to 1, at one moment.
pub data Sea { seconds: F64 = 0.0, swell: F64 = 0.0, chop: F64 = 0.0 }

pub fn Sea.steady(weather: Weather) -> Sea {
  if weather == :chop { Sea { chop: 1.0 } } else { Sea { swell: 1.0 } }
}

pub fn Sea.weather(self) -> Weather {
  if @chop > @swell { :chop } else { :swell }
}

// The water's y, where x is measured from a raft's middle so that both rafts get the same waves.
pub fn Sea.surface(self, x: F64) -> F64 { @swell * @wave(:swell, x) + @chop * @wave(:chop, x) }

fn Sea.wave(self, weather: Weather, x: F64) -> F64 {
  weather.height * (tau * (x / weather.length - @seconds / weather.period)).sin()
}

pub data Spell { weather: Weather, seconds: F64 }

pub fn Spell.new(weather: Weather, seconds: F64) -> Spell { Spell { weather, seconds } }

// The spells come round again, for as long as a race lasts.
pub data Forecast { spells: List<Spell> } where spells.size > 0

// What's left of the spell that's blowing at this time.
pub fn Forecast.spell_at(self, race_seconds: F64) -> Spell {
  var into = race_seconds.floor_mod(@spells.sum(spell => spell.seconds))
  for spell in @spells {
    if into < spell.seconds { return Spell(spell.weather, spell.seconds - into) }
    into -= spell.seconds
  }

  @spells[0]
}

pub fn Forecast.weather_at(self, race_seconds: F64) -> Weather { @spell_at(race_seconds).weather }

// Each spell gives way to the next over a few seconds.
const blend_seconds = 5.0

pub fn Sea.advance(edit self, seconds: F64, forecast: Forecast, race_seconds: F64) {
  claim identical(@seconds, old @seconds + seconds)

  is_rising = forecast.weather_at(race_seconds + blend_seconds / 2.0) == :chop
  change = if is_rising { seconds } else { -seconds }
  @chop = (@chop + change / blend_seconds).clamp(0.0, 1.0)
  @swell = 1.0 - @chop
  @seconds += seconds
}

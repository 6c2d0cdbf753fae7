import ./course { single_course }

const forecast = single_course.forecast

test "the sea changes when the forecast says, and its surface never jumps" {
  var sea = Sea { swell: 1.0 }
  for _ in 0..8000 {
    before = sea.surface(100.0)
    sea.advance(0.02, forecast, sea.seconds)
    expect (sea.surface(100.0) - before).abs() < 2.0
    if 0.1 < forecast.spell_at(sea.seconds).seconds < 35.9 {
      expect sea.weather() == forecast.weather_at(sea.seconds)
    }
  }
}

expect [0.0, 35.0, 37.0, 73.0].map(at => forecast.weather_at(at)) == [:swell, :swell, :chop, :swell]

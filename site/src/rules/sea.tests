test "the sea changes when the forecast says, and its surface never jumps" {
  var sea = Sea { swell: 1.0 }
  for _ in 0..8000 {
    before = sea.surface(100.0)
    sea.advance(0.02, sea.seconds)
    expect (sea.surface(100.0) - before).abs() < 2.0
    if 0.1 < seconds_until_change(sea.seconds) < 35.9 {
      expect sea.weather() == weather_at(sea.seconds)
    }
  }
}

expect [0.0, 35.0, 37.0, 73.0].map(weather_at) == [:swell, :swell, :chop, :swell]

// The window, and how the header and the footer share it with the picture. Sizes are in pixels.
pub data Frame { width: Int, height: Int }

// coach.css has the same rule.
pub fn Frame.is_short(self) -> Bool {
  @height < 640 or (@width <= 700 and 5 * @width > 3 * @height)
}

// The width that the header needs for all but the chart.
fn Frame.standings_width(self) -> Int {
  if @is_short() { 340 } else { 520 }
}

const narrowest_chart = 300

// The chart gets a row of its own, if it would be too narrow to read between the scores.
pub fn Frame.is_stacked(self) -> Bool { @width - @standings_width() < narrowest_chart }

pub fn Frame.chart_width(self) -> Int {
  room = @width - if @is_stacked() { 16 } else { @standings_width() }
  room.clamp(narrowest_chart, 520)
}

pub fn Frame.header_height(self) -> Int {
  if @is_short() {
    return if @is_stacked() { 62 } else { 34 }
  }

  if @is_stacked() { 122 } else { 66 }
}

// This allows for the longest advice, so that the picture doesn't jump as that changes.
pub fn Frame.footer_height(self) -> Int {
  if @is_short() {
    return if @width <= 800 { 60 } else { 44 }
  }

  if @width <= 700 { 156 } else if @width < 1000 { 94 } else { 72 }
}

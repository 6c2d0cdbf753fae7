// The window, and how the header and the footer share it with the picture. Sizes are in pixels.
pub data Frame { width: Int, height: Int }

// coach.css has the same rule.
pub fn Frame.is_short(self) -> Bool {
  @height < 640 or (@width <= 700 and 5 * @width > 3 * @height)
}

// The width that the header needs for all but the chart.
fn Frame.standings_width(self) -> Int {
  if @is_short() { 340 } else { 520 }
}

const narrowest_chart = 300

// The chart gets a row of its own, if it would be too narrow to read between the scores.
pub fn Frame.is_stacked(self) -> Bool { @width - @standings_width() < narrowest_chart }

pub fn Frame.chart_width(self) -> Int {
  room = @width - if @is_stacked() { 16 } else { @standings_width() }
  room.clamp(narrowest_chart, 520)
}

// The room that each of scoreboard.css's layouts takes, with a few pixels to spare.
table header_room(is_short: Bool, is_stacked: Bool) -> Int {
  // The plain `header` has the chart between the scores.
  false | false => 66
  // `.stacked` has the chart in a second row.
  false | true  => 122
  // `.short` has smaller text, and a chart whose wishes stand on their islands.
  true  | false => 34
  // `.short.stacked` has that chart in a second row.
  true  | true  => 62
}

pub fn Frame.header_height(self) -> Int { header_room(@is_short(), @is_stacked()) }

// The room that each of coach.css's layouts takes, from the bottom of the window. It allows for the
// longest advice, so that the picture doesn't jump as that changes.
table FooterLayout | room: Int {
  // The plain `footer` is one row, in which the advice takes two lines.
  wide             | 72
  // In the same row, the advice may take three lines.
  narrow           | 94
  // A tall phone has a row each for the advice, the forecast and the buttons.
  tall_phone       | 156
  // A short window has one row in smaller text, in which the advice takes two lines.
  short_wide       | 44
  // The advice may take three lines of that row, or at 560 wide and under, a row of its own.
  short_narrow     | 60
}

// 700 is one of coach.css's own limits. 800 and 1000 aren't, and only mark widths beyond which the
// longest advice fits in two lines.
fn Frame.footer_layout(self) -> FooterLayout {
  if @is_short() {
    return if @width <= 800 { :short_narrow } else { :short_wide }
  }

  if @width <= 700 { :tall_phone } else if @width < 1000 { :narrow } else { :wide }
}

pub fn Frame.footer_height(self) -> Int { @footer_layout().room }

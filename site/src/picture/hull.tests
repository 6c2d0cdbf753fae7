import ../rules/sea { Weather }
import ../rules/supply { shuffled_supply }

test "a raft that keeps everyone stays on its draft marks, with its rockers above the swell" (
  seed: Int,
) {
  weight = shuffled_supply(seed).creatures.sum(species => species.weight)
  expect weight <= top_mark
  expect F64(-mark_y(weight)) + Weather.swell.height < Stone.bow.height
}

test "at every weight, the level line, the filled staff and the tag meet at the draft" {
  weight = each(0..=64)
  (marks, y) = (DraftMarks.html(weight).into_text(), -44 - 2 * weight)
  expect marks.contains("class=\"level\" d=\"M-280 {y}H366\"")
  expect marks.contains("class=\"sunk\" x=\"352\" y=\"{y}\" width=\"9\" height=\"{2 * weight}\"")
  expect marks.contains("class=\"tag\" cx=\"380\" cy=\"{y}\"")
  expect marks.contains(">{weight}</text>")
}

import ../rules/sea { Weather }
import ../rules/supply { shuffled_supply }

test "a raft that keeps everyone stays on its draft marks, with its rockers above the swell" (
  seed: Int,
) {
  weight = shuffled_supply(seed).sum(species => species.weight)
  expect weight <= top_mark
  expect F64(-mark_y(weight)) + Weather.swell.height < Stone.bow.height
}

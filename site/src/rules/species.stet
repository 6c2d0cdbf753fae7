// The creatures that hitch a ride. The turtle does no work, but an island pays well for one.
pub table Species | weight: Int | phrase: Str | role: Str {
  barnacles       | 2           | "barnacles" | "gear"
  weed            | 1           | "weed"      | "belt"
  crab            | 4           | "a crab"    | "ratchet"
  scallop         | 3           | "a scallop" | "paddle"
  turtle          | 7           | "a turtle"  | "cargo"
}

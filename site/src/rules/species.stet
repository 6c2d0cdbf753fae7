// The creatures that hitch a ride. The turtle does no work, but an island pays well for one.
pub table Species | weight: Int | phrase: Str | role: Str {
  barnacles       | 1           | "barnacles" | "gear"
  weed            | 1           | "weed"      | "belt"
  crab            | 3           | "a crab"    | "ratchet"
  scallop         | 2           | "a scallop" | "paddle"
  turtle          | 5           | "a turtle"  | "cargo"
}

import json { Json }

// The creatures that hitch a ride. The turtle does no work, but an island pays well for one.
pub table Species | weight: Int | phrase: Str | role: Str {
  crab            | 3           | "a crab"    | "ratchet"
  weed            | 1           | "weed"      | "belt"
  scallop         | 2           | "a scallop" | "paddle"
  barnacles       | 1           | "barnacles" | "gear"
  turtle          | 5           | "a turtle"  | "cargo"
}

pub Species is Json

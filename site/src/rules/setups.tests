// What the tests of both the rules and the page start from.
import ./parts { Part }
import ./stones { Pair }

// The three parts that the page's lessons teach.
pub const ratchet = Part.crab(Pair(:bow, :a))
pub const belt = Part.weed(Pair(:a, :c))
pub const paddle = Part.scallop(:c)
pub const taught_engine: List<Part> = [ratchet, belt, paddle]

// Where a raft is in the picture, as it rides the waves.
import ../rules/point { Point }
import ../rules/raft { Pose, Raft, pose_on }
import ../rules/sea { Sea }

pub data Deck { pose: Pose, draft: Int }

pub fn Deck.new(raft: Raft, sea: Sea) -> Deck {
  Deck { pose: pose_on(sea), draft: raft.crew.draft() }
}

// This does for a drawing what `locate` does for a point.
pub fn Deck.transform(self) -> Text {
  tilt = @pose.pitch.to_degrees().to_fixed(2)
  "translate(0 {@pose.heave.to_fixed(2)}) rotate({tilt}) translate(0 {@draft})"
}

// Where a point that's measured from the keel is in the picture.
pub fn Deck.locate(self, aboard: Point) -> Point { @pose.locate(aboard, @draft) }

pub fn Deck.aboard(self, point: Point) -> Point {
  (point - Point { y: @pose.heave }).rotated(-@pose.pitch) - Point { y: F64(@draft) }
}

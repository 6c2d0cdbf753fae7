import ../rules/raft { pose_on }
import ../rules/sea { Sea }
import ../rules/stones { Stone }

test "at weight 62, no paddle can reach the footer, on any wave and in any window" {
  frame = Frame { width: each(320, 700, 1280), height: each(350, 640, 800, 1800) }
  camera = Camera.fitting(frame)
  footer = camera.point_at(0.0, 1.0 - F64(frame.footer_height()) / F64(frame.height)).y
  for moment in 0..500 {
    chop = F64(moment % 5) / 4.0
    pose = pose_on(Sea { swell: 1.0 - chop, chop, seconds: F64(moment) / 20.0 })

    // A shell's farthest corner is 76 from its hub.
    expect Stone.all.all(stone => pose.locate(stone.center(), 44 + 2 * 62).y + 76.0 < footer)
  }
}

test "an island and the words under it are above the rival, however far apart the rafts are" {
  camera = Camera.fitting(Frame { width: each(320, 700, 1280), height: each(350, 800, 1800) })
  under_island = camera.land_at(each(-48.0, 0.0)).y + 36.0 * camera.land_scale()
  expect under_island < camera.rival_at(each(-114.0, 0.0, 500.0)).y - far_scale * 240.0
}

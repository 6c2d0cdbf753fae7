// The window as it is now, and the camera for it.
import ./picture/camera { Camera }
import ./picture/frame { Frame }

pub var frame = measured()
pub live camera = Camera.fitting(@frame)

fn measured() -> Frame {
  (width, height) = Window.size()
  Frame { width, height }
}

task follow_window {
  loop {
    await Window.wait_for(["resize"])
    @frame = measured()
  }
}

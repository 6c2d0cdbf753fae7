// The camera for the window as it is now.
import ./picture/camera { Camera }

pub var camera = fitted()

fn fitted() -> Camera {
  (width, height) = Window.size()
  Camera.fitting(width, height)
}

task follow_window {
  loop {
    await Window.wait_for(["resize"])
    @camera = fitted()
  }
}

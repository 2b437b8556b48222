import ./stage/seating { Room }

// The stage fills the window, so this is its size too.
pub var room = measure()

fn measure() -> Room {
  (width, height) = Window.size()
  Room { width: F64(max(width, 1)), height: F64(max(height, 1)) }
}

task follow_resizes {
  loop {
    await Window.wait_for(["resize"])
    @room = measure()
  }
}

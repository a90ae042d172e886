// Whether a click is under way. A finger's tap sends the same events.
pub var is_down = false

pub fn press() { @is_down = true }

// The release goes unreported if the browser begins a drag or opens a menu.
task hear_the_release {
  loop {
    await Window.wait_for(["mouseup", "dragend", "contextmenu"])
    @is_down = false
  }
}

// Glides each page to where it belongs. CSS can't do that, since Safari doesn't animate a path.
import ./hand
import ./layout
import ./session

// A page covers about two thirds of the way that's left in this many milliseconds.
const quick_glide_ms = 70.0
const slow_glide_ms = 180.0

live targets = layout.poses(hand.shown.column)
pub var poses = @targets

task glide {
  restart on @targets

  if @poses != @targets and not session.reduces_motion() {
    glide_ms = if session.scene?.beat.is_slow == true { slow_glide_ms } else { quick_glide_ms }
    starts = @poses
    began = await Window.next_frame()
    loop {
      elapsed = await Window.next_frame() - began
      if elapsed > 8.0 * glide_ms { break }
      share = 1.0 - (-elapsed / glide_ms).exp()
      @poses = List.filled_by(starts.size, id => starts[id].toward(@targets[id], share))
    }
  }

  @poses = @targets
}

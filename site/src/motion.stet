// Glides each page to where it belongs. CSS can't do that, since Safari doesn't animate a path.
import ./hand
import ./layout

// A page covers about two thirds of the way that's left in this many milliseconds.
const glide_ms = 70.0
const settled_ms = 8.0 * glide_ms

live targets = layout.poses(hand.shown.column)
pub var poses = @targets

task glide {
  restart on @targets

  if @poses != @targets and not Window.matches_media("(prefers-reduced-motion: reduce)") {
    starts = @poses
    began = await Window.next_frame()
    loop {
      elapsed = await Window.next_frame() - began
      if elapsed > settled_ms { break }
      share = 1.0 - (-elapsed / glide_ms).exp()
      @poses = List.filled_by(starts.size, id => starts[id].toward(@targets[id], share))
    }
  }

  @poses = @targets
}

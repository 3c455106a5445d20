// Works out the local transform that carries a box from its rectangle to its place on the screen,
// given that it will also inherit its parent's.

import ./geometry { Rect }
import ./nesting {
  along_x, along_y, fits_inside, is_scalable, span_cancels, untransformed_span_fits,
}

// Scales a box about its top left corner, and then moves it. It's applied inside the parent's
// transform, as CSS applies `translate(dx, dy) scale(scale_x, scale_y)` with
// `transform-origin: 0 0`.
pub data Transform { dx: F64 = 0.0, dy: F64 = 0.0, scale_x: F64 = 1.0, scale_y: F64 = 1.0 }

pub fn Transform.is_identity(self) -> Bool {
  @dx == 0.0 and @dy == 0.0 and @scale_x == 1.0 and @scale_y == 1.0
}

// A box's children can't undo a scale of zero or infinity, and lose their precision near those.
const max_stretch = 1e6

// The rectangle that a box is laid out in, and the one that all the transforms should take it to.
internal data Pose { rect: Rect, on_screen: Rect }

// The pose of the page itself, which never moves.
internal const page = Pose { rect: Rect(0.0, 0.0, 0.0, 0.0), on_screen: Rect(0.0, 0.0, 0.0, 0.0) }

// A box is laid out at its target. But if it's growing from nothing or shrinking to nothing, no
// usable scale may get it from there to the screen, and then it's laid out at the size that it
// shows.
internal fn Pose.new(target: Rect, on_screen: Rect) -> Pose {
  claim is_scalable(result)

  width = laid_out_size(target.width, on_screen.width)
  height = laid_out_size(target.height, on_screen.height)
  Pose { rect: Rect { ..target, width, height }, on_screen }
}

fn laid_out_size(target: F64, shown: F64) -> F64 {
  if shown <= target * max_stretch and target <= shown * max_stretch { target } else { shown }
}

internal fn Pose.shows_as_laid_out(self) -> Bool { @on_screen == @rect }

internal fn Pose.transform_inside(self, parent: Pose) -> Transform {
  claim if @shows_as_laid_out() and parent.shows_as_laid_out() { result.is_identity() }
  claim if is_scalable(self) and is_scalable(parent) { fits_inside(self, result, parent) }

  proof span_cancels(along_x(self), along_x(parent))
  proof span_cancels(along_y(self), along_y(parent))
  proof untransformed_span_fits(along_x(self), along_x(parent))
  proof untransformed_span_fits(along_y(self), along_y(parent))
  if @shows_as_laid_out() and parent.shows_as_laid_out() { return Transform {} }
  inherited_x = stretch(parent.rect.width, parent.on_screen.width)
  inherited_y = stretch(parent.rect.height, parent.on_screen.height)
  Transform {
    dx: (@on_screen.x - parent.on_screen.x) / inherited_x - (@rect.x - parent.rect.x),
    dy: (@on_screen.y - parent.on_screen.y) / inherited_y - (@rect.y - parent.rect.y),
    scale_x: stretch(@rect.width, @on_screen.width) / inherited_x,
    scale_y: stretch(@rect.height, @on_screen.height) / inherited_y,
  }
}

// Both sizes may be zero, but never just one of them.
fn stretch(laid_out: F64, shown: F64) -> F64 {
  if shown == laid_out { 1.0 } else { shown / laid_out }
}

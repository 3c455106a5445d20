// Turns the boxes' state at one moment into instructions for drawing them.

part proofs/frame

import ./actor { Actor, looks_alike }
import ./cast { Cast, is_recast, lists_parents_first, position_in }
import ./geometry { Rect, is_same_number }
import ./layout { Layout }
import ./nesting { fits_inside, is_scalable }
import ./timeline { Timeline }
import ./transform { Pose, Transform, page }

// How to draw one box in one frame.
pub data Placement {
  key: Text,

  // The box to draw this one inside, which comes earlier in the frame. A root has none, and nor
  // does a box that's lifted.
  parent: Text?,
  is_lifted: Bool,   // It's changing parents, so it's drawn above the page, and nothing clips it.
  is_leaving: Bool,  // It isn't in the latest layout, and is only drawn until it has faded out.

  // Where to lay the box out. It's the supplied rectangle, except that a width or a height that's
  // too near zero to scale to or from is replaced by the one on the screen.
  rect: Rect,
  transform: Transform,  // Inside its ancestors' transforms, this takes `rect` to `on_screen`.
  on_screen: Rect,  // Where the box appears.
  clip: Rect?,  // The part of the screen that its ancestors let it draw in, if any of them clips.
  clips_children: Bool,  // A renderer that nests its boxes can use this in place of `clip`.
  opacity: F64,  // From 0 to 1. It's for the box's own paint, and its children don't inherit it.
}

// The page is layer 0. Each lifted box has a layer above that, which its descendants share.
data Layered { layer: Int, placement: Placement }

// Returns the boxes from back to front.
internal fn draw(cast: Cast, timeline: Timeline, whole_pixels: Bool) -> List<Placement> {
  proved require lists_parents_first(cast)
  claim is_nested(result)
  claim every box in result { is_scalable(box.pose()) }
  claim shows_each_once(result, cast, timeline, whole_pixels)
  claim if rests_on_valid_targets(cast) {
    every box in result { box.is_exactly_at(cast[box.key].target()) }
  }

  var boxes = List<Layered>()
  for key, actor in cast {
    invariant if rests_on_valid_targets(cast) {
      every box in boxes {
        cast.get(box.placement.key) is some(a) and box.placement.is_exactly_at(a.target())
      }
    }

    invariant is_nested_in_layers(boxes)
    invariant every box in boxes { is_scalable(box.placement.pose()) }
    invariant boxes.size == cast.size - _rest.size()
    invariant every at, box in boxes { box.placement.key == cast.key_at(at) }
    invariant every k: Text {
      boxes.count(box => box.placement.key == k) == Int(cast.has(k) and not _rest.has(k))
    }

    invariant every box in boxes {
      cast.get(box.placement.key) is some(a) and box.placement.shows(a, timeline, whole_pixels)
    }

    box = if actor.is_lifted() {
      Layered { layer: boxes.size + 1, placement: place(key, actor, none, timeline, whole_pixels) }
    } else if actor.parent is some(parent_key) {
      parent = boxes[position_in(cast, parent_key)]
      Layered {
        layer: parent.layer,
        placement: place(key, actor, parent.placement, timeline, whole_pixels),
      }
    } else {
      Layered { layer: 0, placement: place(key, actor, none, timeline, whole_pixels) }
    }

    boxes.push(box)
  }

  // The sort is stable, so each layer stays in tree order.
  boxes.sort_by_int(box => box.layer)
  var placements = List<Placement>()
  spec sorted = boxes
  prove is_nested_in_layers(sorted)
  for done, box in take boxes {
    invariant identical(placements, sorted[..done].map(each => each.placement))

    placements.push(take box.placement)
  }

  placements
}

fn place(
  key: Str,
  actor: Actor,
  parent: read Placement?,
  timeline: Timeline,
  whole_pixels: Bool,
) -> Placement {
  claim is_scalable(result.pose())
  claim if parent is some(outer) {
    if is_scalable(outer.pose()) { result.fits_in(outer) }
  } else {
    result.fits_on_page()
  }

  claim if actor.is_at_rest()
      and actor.target().is_valid()
      and (parent?.pose().shows_as_laid_out() else true) {
    result.is_exactly_at(actor.target())
  }

  pose = Pose(actor.target(), actor.on_screen(timeline, whole_pixels))
  Placement {
    key,
    parent: parent?.key,
    is_lifted: actor.is_lifted(),
    is_leaving: actor.is_leaving(),
    rect: pose.rect,
    transform: pose.transform_inside(parent?.pose() else page),
    on_screen: pose.on_screen,
    clip: parent?.clip_for_children(),
    clips_children: actor.clips_children,
    opacity: actor.opacity_at(timeline),
  }
}

internal fn Placement.pose(self) -> Pose { Pose { rect: @rect, on_screen: @on_screen } }

fn Placement.clip_for_children(self) -> Rect? {
  if not @clips_children { return @clip }
  @clip?.intersection(@on_screen) else @on_screen
}

// The frame has each box that's on the page once, as it is at this moment.
internal spec fn shows_each_once(
  frame: [Placement],
  cast: Cast,
  timeline: Timeline,
  whole_pixels: Bool,
) -> Bool {
  (every key: Text { frame.count(box => box.key == key) == Int(cast.has(key)) })
    and every box in frame {
      cast.get(box.key) is some(actor) and box.shows(actor, timeline, whole_pixels)
    }
}

internal spec fn Placement.shows(
  self,
  actor: Actor,
  timeline: Timeline,
  whole_pixels: Bool,
) -> Bool {
  identical(@on_screen, actor.on_screen(timeline, whole_pixels))
    and identical(@opacity, actor.opacity_at(timeline))
    and @is_laid_out_at(actor.target())
    and @clips_children == actor.clips_children
    and @is_leaving == actor.is_leaving()
    and @is_lifted == actor.is_lifted()
    and if @is_lifted { @parent is none and @clip is none } else { @parent == actor.parent }
}

internal spec fn Placement.is_exactly_at(self, target: Rect) -> Bool {
  @pose().shows_as_laid_out()
    and @rect == target
    and @on_screen == target
    and @transform.is_identity()
}

internal spec fn rests_on_valid_targets(cast: Cast) -> Bool {
  every _, actor in cast { actor.is_at_rest() and actor.target().is_valid() }
}

// The box has the supplied rectangle, but for a size that would be scaled over a million times.
internal spec fn Placement.is_laid_out_at(self, supplied: Rect) -> Bool {
  is_same_number(@rect.x, supplied.x)
    and is_same_number(@rect.y, supplied.y)
    and is_size_for(@rect.width, supplied.width, @on_screen.width)
    and is_size_for(@rect.height, supplied.height, @on_screen.height)
}

spec fn is_size_for(laid_out: F64, supplied: F64, shown: F64) -> Bool {
  is_in_reach = shown <= supplied * 1e6 and supplied <= shown * 1e6
  is_same_number(laid_out, if is_in_reach { supplied } else { shown })
}

// Each box comes after its parent, and has a transform that suits that parent's.
internal spec fn is_nested(frame: [Placement]) -> Bool {
  every at, box in frame {
    box.fits_on_page() or any i in 0..at { box.fits_in(frame[i]) }
  }
}

// Each box is also in its parent's layer, so a stable sort by layer keeps it after that parent.
spec fn is_nested_in_layers(boxes: [Layered]) -> Bool {
  every at, box in boxes {
    box.placement.fits_on_page() or any i in 0..at {
      box.placement.fits_in(boxes[i].placement) and box.layer == boxes[i].layer
    }
  }
}

internal spec fn Placement.fits_on_page(self) -> Bool {
  opaque
  @parent is none and fits_inside(@pose(), @transform, page)
}

internal spec fn Placement.fits_in(self, parent: Placement) -> Bool {
  opaque
  @parent == parent.key and fits_inside(@pose(), @transform, parent.pose())
}

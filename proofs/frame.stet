// Lemmas about frames.

part of frame

// Equal rectangles may differ in the signs of their zeros.
internal proof fn laid_out_alike(box: Placement, a: Rect, b: Rect) {
  require a == b, b.is_valid(), box.is_laid_out_at(a)
  claim box.is_laid_out_at(b)
}

// Carries what a new layout does to the boxes over to the frames just before and just after it.
internal proof fn frames_match(
  before: [Placement],
  after: [Placement],
  earlier: Cast,
  later: Cast,
  next: Layout,
  timeline: Timeline,
  whole_pixels: Bool,
) {
  require is_recast(earlier, later, next, timeline)
  require shows_each_once(before, earlier, timeline, whole_pixels)
  require shows_each_once(after, later, timeline, whole_pixels)

  claim every was in before {
    any box in after { box.key == was.key }
  }

  claim every was in before {
    every box in after {
      if box.key == was.key {
        identical(box.on_screen, was.on_screen) and identical(box.opacity, was.opacity)
      }
    }
  }

  claim every box in after {
    box.opacity == 0.0 or any was in before { was.key == box.key }
  }

  claim every box in after {
    box.is_lifted == any was in before {
      was.key == box.key
        and (was.is_lifted or (next.slots.get(was.key) is some(slot) and slot.parent != was.parent))
    }
  }

  prove every box in after {
    earlier.has(box.key) or (box.opacity == 0.0 and not box.is_lifted)
  }

  prove every was in before {
    earlier.get(was.key) is some(actor)
      and was.is_lifted == actor.is_lifted()
      and (was.is_lifted or was.parent == actor.parent)
  }

  prove every was in before {
    every box in after {
      if box.key == was.key {
        identical(box.on_screen, was.on_screen) and identical(box.opacity, was.opacity)
      }
    }
  } by {
    looks_alike(later[was.key], earlier[was.key], timeline)
  }

  prove every was in before { after.count(box => box.key == was.key) == 1 }
}

# Notes

## Open questions
None.

## Rules that must always hold
1. A new layout never makes a box jump, even if it arrives midway. Nor does a scroll or a drag cause a later jump, either as a box lands or as a layout arrives.
2. Each matched key is drawn exactly once.
3. Only a box that changes parents is lifted, and nothing clips it while it is, even if both layouts hide it.
4. At the end, every box is exactly at its supplied rectangle, with no transform left over. Scrolls and drags move that rectangle, and never delay the end.
5. A box is never stretched or dragged off its course by its ancestors: the local transforms, applied one inside another, put it where it belongs.
6. `is_settled()` is true only if the last frame that was returned shows the latest layout at rest.
7. A dragged box moves the whole distance at once, a scroll never moves its own box, and neither call moves any box by more than the distance, apart from rounding. If nothing is lifted, everything inside the box moves the whole distance at once, and nothing else moves. With whole pixels on, only an edge in mid-move may show the distance up to a pixel off.
8. Rounding to whole pixels never builds up. However many layouts arrive, no edge is more than half a pixel from where it would be with the choice off, apart from the error in floats, and a box that isn't moving is exactly there, whatever else moves. That error is the allowance of 1e-9, and for a right or bottom edge, the error of the unrounded `x + width` itself.
9. With whole pixels on, boxes that share an edge in every layout share it in every frame, unless one is shown with no size. README.md gives the limit for fractions.

## Other rules
- Parents are compared by key. Becoming a root, or ceasing to be one, is a change of parent.
- A box stays lifted for one duration after its latest change of parent, even if it doesn't move, or is sent straight back by a layout with the same time. Layouts that keep its parent neither shorten nor extend that.
- Lifted boxes are drawn in the order that they'd have if none were lifted.
- A box starts or stops clipping its children, and siblings change their drawing order, as soon as the new layout arrives.
- A box that's fading in or out keeps its size, and its distance from its parent's top left corner, apart from any moves of its own that were under way.
- A box that's fading out is drawn just over the nearest sibling that was under it and is staying, or under all its siblings if there's none.
- A key that returns before it has faded out is matched, and sets off from where it is. One that returns later is new.
- The time of a scroll or a drag counts even if the call moves nothing.
- A scroll or a drag may move earlier layouts, and boxes that are fading out, past 1e15.
- With whole pixels on, a box that rides with its parent counts that parent's moves as its own in finding the starts of its edges.

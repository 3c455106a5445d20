# Notes

## Open questions
None.

## Rules that must always hold
1. A new layout never makes a box jump, even if it arrives midway.
2. Each matched key is drawn exactly once.
3. Only a box that changes parents is lifted, and nothing clips it while it is.
4. At the end, every box is exactly at its supplied rectangle, with no transform left over.
5. A box is never stretched or dragged off its course by its ancestors: the local transforms, applied one inside another, put it where it belongs.
6. `is_settled()` is true only if the last frame that was returned shows the latest layout at rest.
7. A dragged box moves the whole distance at once. If nothing is lifted, so does everything inside a scrolled or dragged box, and nothing else moves. With whole pixels on, only an edge in mid-move may show the distance up to a pixel off.
8. Scrolling and dragging never cause a later jump, either as a box lands or as a layout arrives.
9. They never delay the end, when every box is exactly at its moved rectangle with no transform left over.
10. Rounding to whole pixels never builds up. However many layouts arrive, no edge is more than half a pixel from where it would be with the choice off, apart from the error in floats. That's the allowance of 1e-9, and for a right or bottom edge, the error of the unrounded `x + width` itself.
11. With whole pixels off, frames and the speed of calls are what they'd be without that feature.
12. With whole pixels on, a box that isn't moving is exactly where it would be with them off, whatever else moves.
13. A scroll never moves its own box, and no scroll or drag moves a box by more than the distance, apart from rounding.
14. With whole pixels on, boxes that share an edge in every layout share it in every frame, unless one is shown with no size. README.md gives the limit for fractions.

## Other rules
- A lifted box is wholly unclipped for its whole flight, even if both layouts hide it, and is over everything, dialogs included.
- Layouts that arrive together each count, so a box that's sent to another parent and straight back is lifted for a whole duration.
- A box is scaled up to a million times before it's laid out at another size. README.md warns of what that does in 32-bit floats.
- Zero and minus zero are the same number, in places and in sizes, and a frame may show either.
- Time never goes back, so after a time far ahead, no move advances until the caller's clock catches up.
- A key that only one layout has fades in or out, and rides with its parent.
- A box starts or stops clipping its children, and siblings change their drawing order, as soon as the new layout arrives.
- Parents are compared by key. Becoming a root, or ceasing to be one, is a change of parent.
- A box stays lifted for one duration after its latest change of parent, even if it doesn't move. Layouts that keep its parent neither shorten nor extend that.
- Lifted boxes are drawn in the order that they'd have if none were lifted.
- A box that's fading in or out keeps its size, and its distance from its parent's top left corner, apart from any moves of its own that were under way.
- A box that's fading out is drawn just over the nearest sibling that was under it and is staying, or under all its siblings if there's none.
- A key that returns before it has faded out is matched, and sets off from where it is. One that returns later is new.
- After a scroll or a drag, frames are, apart from rounding, as if every layout so far had been supplied already moved. In each, the distance is added to the boxes that it had inside the key, and for a drag to the key's own box.
- A scroll or a drag also reaches layouts from before its key faded out and came back, within rule 13. A dragged box still moves by just the distance.
- The moved rectangles count as the supplied ones, and nothing is added to later layouts.
- A scroll or a drag that moves something unsettles the transition. If nothing else is under way, the next frame settles it. A distance of zero or a scroll of an empty box unsettles nothing, but its time still counts.
- A scroll or a drag is refused first for a key that the latest layout doesn't have, and then for a distance that isn't within 1e15 of zero or that would make one of the latest layout's rectangles invalid. Either error names the call's key, and nothing changes, not even the time. Earlier layouts, and boxes that are fading out, may be moved past 1e15.
- A scroll or a drag usually costs less than a new layout, but can cost many times more while many boxes keep changing parents. Neither time nor memory grows with how many there have been.
- Whole pixels are off by default, and are chosen for a transition's life. With them on, an edge that's less than half a pixel from its start is shown exactly there. Any other is shown at the nearest whole number, and a half at the greater one. In both tests, a number that's up to 1e-9 short of a half counts as the half.
- An edge's start is where it would be if its moves that are still under way hadn't begun, so it changes as each move ends. Scrolls and drags move it too, and a box that rides with its parent counts that parent's moves as its own.
- If a right or bottom edge would be shown before the left or top, the box has no width or no height, at that left or top. It's still in the frame.
- Clips and local transforms follow the rounded places. Boxes are laid out as usual, and opacity, parents, lifting, drawing order and timing don't change.

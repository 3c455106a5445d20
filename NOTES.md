# Notes

## Open questions
- The spec lifts a box "above any clipping". So a thumbnail that's half scrolled out of its list shows whole as soon as it's lifted, and is cut again as it lands. One that's wholly hidden in both layouts shows for the whole flight. Should that edge open gradually? For now it doesn't.
- Should a box that changes parents behind a dialog or a toolbar stay under it? For now a lifted box is drawn over everything.
- Should layouts that arrive at the same time count as one? For now each counts, so a box that's sent to another parent and straight back is lifted, and unclipped, for a whole duration without moving.
- Must nested drawing be accurate in 32-bit floats? For now a box is scaled up to a million times before it's laid out at another size, which can put its children tens of pixels off there. A limit of a thousand should keep that under a pixel on an ordinary page, but `rect` would more often differ from the one supplied.
- Should a caller be able to skip to the end with a time far ahead? For now time never goes back, so after that nothing moves until the caller's clock catches up.
- The spec doesn't say what happens to a key that only one layout has. For now it fades in or out, and moves with its parent.

## Rules that must always hold
1. A new layout never makes a box jump, even if it arrives midway.
2. Each matched key is drawn exactly once.
3. Only a box that changes parents is lifted, and nothing clips it while it is.
4. At the end, every box is exactly at its supplied rectangle, with no transform left over.
5. A box is never stretched or dragged off its course by its ancestors: the local transforms, applied one inside another, put it where it belongs.
6. `is_settled()` is true only if the last frame that was returned shows the latest layout at rest.

## Other rules
- A box starts or stops clipping its children, and siblings change their drawing order, as soon as the new layout arrives.
- Parents are compared by key. Becoming a root, or ceasing to be one, is a change of parent.
- A box stays lifted for one duration after its latest change of parent, even if it doesn't move. Layouts that keep its parent neither shorten nor extend that.
- Lifted boxes are drawn in the order that they'd have if none were lifted.
- A box that's fading in or out keeps its size, and its distance from its parent's top left corner, apart from any moves of its own that were under way.
- A box that's fading out is drawn just over the nearest sibling that was under it and is staying, or under all its siblings if there's none.
- A key that returns before it has faded out is matched, and sets off from where it is. One that returns later is new.

# Notes

## Open questions
- The spec lifts a box "above any clipping". So a thumbnail that's half scrolled out of its list shows whole as soon as it's lifted, and is cut again as it lands. Should that edge open gradually? For now it doesn't.
- The spec doesn't say what happens to a key that only one layout has. For now it fades in or out, and moves with its parent.

## Rules that must always hold
1. A new layout never makes a box jump, even if it arrives midway.
2. Each matched key is drawn exactly once.
3. Only a box that changes parents is lifted, and nothing clips it while it is.
4. At the end, every box is exactly at its supplied rectangle, with no transform left over.
5. A box is never stretched or dragged off its course by its ancestors: the local transforms, applied one inside another, put it where it belongs.

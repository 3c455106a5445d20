# Reviews
All that these found has since been fixed or settled. README.md and NOTES.md say what holds today.

## 2027-01-07, at ca767b4
One small bug was found, in whole pixels. Nothing was found against SPEC.md's own rules.

### What was tried
- README.md's three examples, from a program that added the package, and test/large.stet.
- The model tests for 156,000 runs, with the scrolls and drags played on bushier trees whose keys return and swap with their ancestors more often.
- Two boxes that share an edge, for some 80 million frames on whole pixels: each easing, five durations, whole and fractional layouts, up to 20 layouts under way, and coordinates up to 1e9. Also lists that were scrolled 10,000 times by fractions.
- An empty page, an empty key, negative and stale times, a NaN distance, and drawers that close to nothing or nearly so.
- The cost of each call while grids reflow, deep chains turn over or every key is replaced, with a layout for each frame.

### Bug: with whole pixels on, neighbors can part or overlap by a pixel
Two boxes that share an edge in every layout should share it in every frame. README.md says that "no gap opens between neighbors", with no limit, and TICKET.md gives that as the reason to round edges. It's rare, and each case below is a single frame. All have `whole_pixels: true`, and a rectangle is (x, y, width, height).

1. **At ordinary sizes.** Take 1s with `:ease_out`. At 0, "left" goes from (12.5, 0, 24, 20) to (18, 0, 19.5, 20), and "right" from (36.5, 0, 50, 20) to (37.5, 0, 50, 20). At 999ms the edge is at 37.499999999, so both should have it at 38 by README.md's rule, or at least at the same number. Left ended at 37 and right began at 38.
2. **Whole numbers, far down a page.** Take 300ms with `:linear`. "left" is (20000253, 0, 158, 20), then (20000124, 0, 387, 20) at 0, and (20000224, 0, 294, 20) at 10ms. In each layout "right" is 50 wide and begins where left ends. At 260ms the edge is at 20000503.5, so both should have it at 20000504. Left ended at 20000503 and right began at 20000504. With 20 layouts under way, neighbors parted in 0.4% of linear frames near 4,200,000, and in none near 1,000,000 or below.
3. **After scrolls by fractions.** Take the default duration and easing. "list" (0, 1048000, 100, 1000) holds "up" (0, 1048300, 100, 300) and "down" (0, 1048600, 100, 300). At 0, add any other root, so that the page is moving. Scroll the list by (0, -0.1) at 16ms, 32ms and so on, 15 times. At 240ms the edge is at 1048598.5, so both should have it at 1048599. Up ended at 1048599 and down began at 1048598. In one very long transition, the same happened near y = 4,000 after some 2,800 such scrolls.

### For the owner to decide
- **A still hairline blinks whenever anything else moves.** With whole pixels on, a line at (0, 40, 300, 1/3) shows at rest, has no height while an unrelated box fades in, and then shows again. NOTES.md's first open question mentions only a shift of half a pixel.
- **Whole pixels do nothing for a scroll or a drag of a page that's otherwise at rest.** A drag by 0.4 shows the box at x = 0.4, so its text blurs as it moves, which is what the ticket set out to stop. README.md tells callers to supply whole numbers.
- **A box that stops clipping shows all its contents at once.** A drawer with no height that clips, and opens to one that doesn't, has its text wholly unclipped while it still has no height. NOTES.md has this as a rule, but a user would see it as a jump.
- **A scroll can cost more than a layout,** though NOTES.md says "about as much at most". It takes many boxes that change parents in every frame. It was 1.1 times a layout in a reflowing grid of 20,000, and 3 times in a chain that kept turning over. With 2,000 boxes in that chain and 250 layouts under way, it was 20 times (344 ms).

Three more gaps behave as README.md and NOTES.md say, and the owner has already accepted them. A box that's hidden in both layouts shows while it's lifted. Nothing moves after a time far ahead. In 32-bit floats, a child is 21 off in a parent that shrinks from 2,000 to 0.01.

## 2027-01-07, a second look, at 5d93b87
No new bug was found. The code hasn't changed, so the bug and the questions above still stand.

### What was tried
- A second model, written apart from the project's, against an optimized build in a program that added the package. It checked places, opacity, lifting, clips, nested drawing and the drawing order in 141,000 frames, with whole pixels on and off. Pages had from 4 to 70,000 keys, where the project's model has 7. They had odd keys (empty, NUL, 5,000 bytes, two spellings of "é"), stale times, and durations from 1us to nearly 3 hours.
- 445,000 scrolls and drags among keys that keep returning. The runs went on after the drags that tests/model.tests sets aside, and looked for a later jump or a wrong end.
- The tests as JavaScript, as Wasm and optimized, a web page that keeps a Transition in its state, `stet release`, and that the demo prints well-formed XML. In JavaScript, test/large.stet passes too, at about 10 times README.md's times.
- A chain of a million boxes that turns over, 200,000 layouts of new keys with a scroll after each (time and memory stayed flat), 1,000 drags in one frame, and layouts while the clock stands still.

### For the owner to decide
Each of these follows from a rule in NOTES.md or README.md, but could surprise a user. A rectangle is (x, y, width, height), and moves take 400ms with `:linear` unless it says otherwise.
- **A caption over a flying photo pops in as the photo lands.** A photo opens from a grid into a detail page, where a new caption is a later sibling that overlaps it. At 399ms the caption is all but opaque and wholly behind the lifted photo, and at 400ms it's in front. So its fade is never seen.
- **A new box can show far outside a parent that's growing.** A photo goes from (10, 10, 60, 60) to (0, 0, 1000, 800), and gains a close button at (960, 10, 30, 30). At 100ms the photo's right edge is at 302.5, and the button floats alone at x = 967.5 with opacity 0.25.
- **A new box flies in from a place where it was never seen.** Add a tooltip at (0, 0, 100, 20) to measure it, and at the same time give a layout that has it at (800, 600, 100, 20). It crosses the page as it fades in, and is at (400, 300) at 200ms.
- **Invisible boxes pile up while the clock stands still,** as it would if a caller paused its animations. A box that comes and goes at one time never shows, but is in every frame until a duration has passed. After 4,000 layouts of 10 new keys each, all at time 0, a frame had 40,000 boxes. Those layouts took 91 s, against 0.7 s when they were 16ms apart (both with the default duration).
- **A scroll can move the list itself, and its rows by more than the distance.** "list" holds "card". Remove both at 0, and bring the card back as a root at 200ms. At 400ms, put a new "list" with a "row" inside the card. A scroll of the list by (0, -80) at 450ms moves the card and the list by -30, and the row by -110, until they drift back by 600ms. The owner has accepted that a scroll reaches a key's earlier life, but the ticket doesn't mention this effect.
- **A zero with a minus sign counts as a move.** A row has `y = -scrolled`, with `scrolled` at 0. Scroll its list by -5 and then by 5, draw a frame, and give the first layout again. The transition takes a whole duration to settle, though every number is whole and nothing moves.

# Reviews

## 2027-01-07, at ca767b4
One small bug was found, in whole pixels. Nothing was found against SPEC.md's own rules.

### What was tried
- README.md's three examples, from a program that added the package, and test/large.stet.
- The model tests for 156,000 runs, with the scrolls and drags played on bushier trees whose keys return and swap with their ancestors more often.
- Two boxes that share an edge, for some 80 million frames on whole pixels: each easing, five durations, whole and fractional layouts, up to 20 layouts under way, and coordinates up to 1e9. Also lists that were scrolled 10,000 times by fractions.
- An empty page, an empty key, negative and stale times, a NaN distance, and drawers that close to nothing or nearly so.
- The cost of each call while grids reflow, deep chains turn over or every key is replaced, with a layout for each frame.

### Bug: with whole pixels on, neighbors can part or overlap by a pixel
Two boxes that share an edge in every layout should share it in every frame. README.md says that "no gap opens between neighbors", with no limit, and TICKET.md gives that as the reason to round edges. It's rare, and each case below is a single frame. All have `whole_pixels: true`, and a rectangle is (x, y, width, height).

1. **At ordinary sizes.** Take 1s with `:ease_out`. At 0, "left" goes from (12.5, 0, 24, 20) to (18, 0, 19.5, 20), and "right" from (36.5, 0, 50, 20) to (37.5, 0, 50, 20). At 999ms the edge is at 37.499999999, so both should have it at 38 by README.md's rule, or at least at the same number. Left ended at 37 and right began at 38.
2. **Whole numbers, far down a page.** Take 300ms with `:linear`. "left" is (20000253, 0, 158, 20), then (20000124, 0, 387, 20) at 0, and (20000224, 0, 294, 20) at 10ms. In each layout "right" is 50 wide and begins where left ends. At 260ms the edge is at 20000503.5, so both should have it at 20000504. Left ended at 20000503 and right began at 20000504. With 20 layouts under way, neighbors parted in 0.4% of linear frames near 4,200,000, and in none near 1,000,000 or below.
3. **After scrolls by fractions.** Take the default duration and easing. "list" (0, 1048000, 100, 1000) holds "up" (0, 1048300, 100, 300) and "down" (0, 1048600, 100, 300). At 0, add any other root, so that the page is moving. Scroll the list by (0, -0.1) at 16ms, 32ms and so on, 15 times. At 240ms the edge is at 1048598.5, so both should have it at 1048599. Up ended at 1048599 and down began at 1048598. In one very long transition, the same happened near y = 4,000 after some 2,800 such scrolls.

### For the owner to decide
- **A still hairline blinks whenever anything else moves.** With whole pixels on, a line at (0, 40, 300, 1/3) shows at rest, has no height while an unrelated box fades in, and then shows again. NOTES.md's first open question mentions only a shift of half a pixel.
- **Whole pixels do nothing for a scroll or a drag of a page that's otherwise at rest.** A drag by 0.4 shows the box at x = 0.4, so its text blurs as it moves, which is what the ticket set out to stop. README.md tells callers to supply whole numbers.
- **A box that stops clipping shows all its contents at once.** A drawer with no height that clips, and opens to one that doesn't, has its text wholly unclipped while it still has no height. NOTES.md has this as a rule, but a user would see it as a jump.
- **A scroll can cost more than a layout,** though NOTES.md says "about as much at most". It takes many boxes that change parents in every frame. It was 1.1 times a layout in a reflowing grid of 20,000, and 3 times in a chain that kept turning over. With 2,000 boxes in that chain and 250 layouts under way, it was 20 times (344 ms).

Three more gaps behave as README.md and NOTES.md say, and the owner has already accepted them. A box that's hidden in both layouts shows while it's lifted. Nothing moves after a time far ahead. In 32-bit floats, a child is 21 off in a parent that shrinks from 2,000 to 0.01.

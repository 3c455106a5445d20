# transitions
This Stet package animates a page from one layout to the next. When a thumbnail opens into a detail page, the eye wants to follow it there, and the package works out where it should be in each frame on the way.

You describe each layout as trees of rectangles, and give each box a key. Boxes that have the same key travel from their old places to their new ones, and the rest fade in or out. A box that changes parents is lifted above any clipping as it flies, and no box is stretched by a parent that's changing size. A new layout, a scroll or a drag can come at any moment. The package draws nothing and reads no clock: you give it layouts and times, and it returns what to draw.

## Getting started
Add the package to your program with `stet add PATH_TO_THIS_FOLDER ui/transitions`. Then make a `Transition` from your first layout, give it each new one, and draw frames until it has settled. This program opens a photo out of a list, and prints the lines below it.

```stet
import ui/transitions { Layout, Node, Rect, Transition }

fn main() {
  thumbnail = Node { key: "photo", rect: Rect(20.0, 200.0, 60.0, 60.0) }
  list = Rect(0.0, 180.0, 320.0, 100.0)
  gallery = Layout([Node { key: "list", rect: list, clips_children: true, children: [thumbnail] }])
  detail = Layout([Node { key: "photo", rect: Rect(0.0, 0.0, 320.0, 240.0) }])

  var transition = Transition(gallery, 300ms), now = 0s
  transition.set_layout(detail, now)
  while not transition.is_settled() {
    now += 150ms
    for box in transition.frame(now) {
      Console.print("{now} {box.key}: {box.on_screen.width} wide, opacity {box.opacity}")
    }
  }
}
```
```
150ms list: 320 wide, opacity 0.5
150ms photo: 190 wide, opacity 1
300ms photo: 320 wide, opacity 1
```

demo/main.stet is a fuller start, with a renderer. It prints an SVG filmstrip of a thumbnail that opens, of one that's closed again midway, and of a photo that closes into a scrolling list:

    stet build demo/main.stet -o tmp/demo && tmp/demo > tmp/film.svg

## Calls
| Call | What it does |
|-|-|
| `Layout(roots)` | Checks trees of `Node`s. Every rectangle is in page coordinates, and later siblings are drawn over earlier ones. It fails on a repeated key, a negative size, or a number that isn't within 1e15 of zero. |
| `Transition(layout, duration, easing, whole_pixels)` | Starts at rest. The duration is above zero, and 300ms by default. The easing is `:ease_in_out` (the default), `:ease_out` or `:linear`. `whole_pixels` is false by default (see below). To show a layout at once, make a new Transition. |
| `set_layout(layout, now)` | Sends the boxes to a new layout. Moves that are under way run on, and the new one is added to them, so a box keeps its momentum. Giving the same layout again changes nothing. |
| `scroll(key, dx, dy, now)` | Moves everything inside that box, at any depth, without animating it. |
| `drag(key, dx, dy, now)` | Does the same, and moves the box itself as well. |
| `frame(now)` | Returns a `Placement` for each box, from back to front. |
| `is_settled()` | Says whether you can stop drawing frames until the next layout, scroll or drag. It's false until `frame` has returned the latest layout at rest, so a new Transition, or a layout that moves nothing but changes the order or a clip, asks for one frame. So does a scroll or a drag that moves something. |

A time is a Duration since any fixed start, such as `Clock.monotonic() - started`. One that's earlier than a time you've already given counts as no time passing. So after a time far ahead, no move advances until your clock catches up.

A key that only one layout has fades in or out, and moves with its parent. Keep its content for as long as frames have it, which they mark with `is_leaving`.

## Scrolling and dragging
Whenever the finger moves, pass the distance since your last call. To release a drag, give a layout that has the box where it should end up.

```stet
import ui/transitions { Layout, Node, Rect, Transition }

fn gallery(scrolled: F64) -> Layout {
  photo = Node { key: "photo", rect: Rect(10.0, 200.0 - scrolled, 100.0, 100.0) }
  list = Rect(0.0, 100.0, 320.0, 400.0)
  Layout([Node { key: "list", rect: list, clips_children: true, children: [photo] }])
}

fn show(edit transition: Transition, label: Str, now: Duration) {
  Console.print("{label}: the photo has y = {transition.frame(now)[1].on_screen.y}")
}

fn main() {
  var transition = Transition(gallery(0.0), 300ms)
  transition.scroll("list", 0.0, -80.0, 0s)
  show(edit transition, "scrolled", 0s)

  transition.drag("photo", 0.0, 50.0, 100ms)
  show(edit transition, "dragged", 100ms)

  // This layout has the scroll but not the drag, so it carries the photo back.
  transition.set_layout(gallery(80.0), 200ms)
  for now in [200ms, 350ms, 500ms] { show(edit transition, "released, at {now}", now) }
}
```
```
scrolled: the photo has y = 120
dragged: the photo has y = 170
released, at 200ms: the photo has y = 170
released, at 350ms: the photo has y = 145
released, at 500ms: the photo has y = 120
```

After either call, frames are as if every layout so far had been supplied already moved, with the distance added to the boxes that it had inside the key. So moves and fades run on, and end when they would have. A box that's flying into a scrolled list takes up the scroll as it arrives, and one that's flying out sheds it, even if the list has since faded out and come back. A scroll never moves its own box, nor any box by more than the distance.

The moved rectangles now count as the ones that you supplied. Nothing is added to later layouts, so put the scroll in them yourself, as `gallery` does.

A refused call changes nothing, not even the time. It fails with a `GestureError`, checked in this order:
1. `:unknown_key(key)`, if the latest layout doesn't have the key, even if it's still fading out.
2. `:invalid_distance(key)`, if the distance isn't within 1e15 of zero, or would give the latest layout a rectangle that `Layout` refuses.

## Whole pixels
A moving box nearly always falls between pixels, which blurs its text and makes thin borders shimmer. To avoid that, pass `whole_pixels: true` when you make the transition. The choice lasts for its life.

```stet
import ui/transitions { Layout, Node, Rect, Transition }

fn page(x: F64) -> Layout { Layout([Node { key: "a", rect: Rect(x, -x, 10.0, 10.0) }]) }

fn main() {
  var transition = Transition(page(0.0), 400ms, :linear, whole_pixels: true)
  transition.set_layout(page(10.0), 0s)
  place = transition.frame(100ms)[0].on_screen
  Console.print("({place.x}, {place.y}), and not (2.5, -2.5)")
}
```
```
(3, -2), and not (2.5, -2.5)
```

- **An edge that isn't moving is never rounded,** whatever else moves. Each of a box's left, top, right and bottom edges has a *start*, which is where it would be if its moves that are still under way hadn't begun, and so it changes as each move ends. While it's less than half a pixel from there, `on_screen` has it exactly at its start.
- **Otherwise it's at the nearest whole number,** and a half goes to the greater one.
- **Sizes follow from the edges,** so a moving box's size may vary by a pixel. If its right or bottom edge would come before its left or top, it has no width or no height, at that left or top, and is still in the frame.
- **Neighbors stay together.** Boxes that share an edge in every layout share it in every frame, unless one is shown with no size. With whole numbers, that holds anywhere on the page. With fractions it has a limit, which is in [the fine print](#the-fine-print-on-floats).
- **`clip` and `transform` follow the rounded places,** so nested and flat drawing both show them. `rect` is still the one that you supplied, with the exception below, which a size that rounds to zero also meets. Opacity, parents, lifting, drawing order and timing don't change.
- **Only what's shown is rounded, so it never builds up.** However many layouts arrive, each edge stays within half a pixel of where it would be with the choice off.
- **Scrolls and drags move the start too,** so a still box shows their distance exactly, fractions and all. An edge in mid-move may show it up to a pixel off. To be on whole pixels throughout, supply whole numbers in your layouts, scrolls and drags.

## Drawing a frame
- **With nested elements,** put each box inside its `parent`, or on the page if it has none, as when it `is_lifted`. Lay it out at `rect`, which is in page coordinates, and apply `transform` about its top left corner. In CSS that's `translate(dx, dy) scale(scale_x, scale_y)` with `transform-origin: 0 0`. If it `clips_children`, clip them to `rect`.
- **With a flat list,** paint each box at `on_screen`, cut to its `clip` if it has one.

Either way, apply `opacity` to the box's own paint, and not to its children. `rect` is the rectangle that you supplied, with one exception. Children can't undo a scale of zero or infinity, so where a width or a height would be scaled more than a million times either way, `rect` has the size on the screen instead.

## What it costs
With 100,000 moving boxes, a frame took about 70 ms and a new layout about 200 ms, whether the tree was wide or deep (test/large.stet). Both grow with the number of boxes, and with the number of layouts that are under way. There, a scroll or a drag took less than half as long as a new layout. But it also works through every change of parent that's under way, so it can cost far more when many boxes keep changing parents. In a chain of 2,000 that turned over with each layout, it took 7 times as long as a layout with 19 under way, and over 25 times (260 ms) with 250. Neither time nor memory grows with how many scrolls or drags there have been. Whole pixels made no difference that could be measured.

## What may surprise you
- **A caption is hidden behind a lifted photo,** since a lifted box is over everything, and pops in as the photo lands. Make it the photo's child, and it flies along.
- **A new box can show outside a parent that's still growing,** since it keeps its final distance from that parent's top left corner. Have the parent clip its children.
- **A layout that's given only for measuring still counts.** A box that you add and then move at the same time flies in from where it was never seen. Only pass layouts that you want shown.
- **Unseen boxes pile up while the clock stands still.** A removed box stays in every frame until a duration has passed, even if it never showed, and every call gets slower. Keep the time running, or make a new Transition.

## What's proved
Unless a rule says otherwise, it holds after any series of layouts, scrolls, drags and times, with whole pixels on or off. The claims are on `Layout.new`, on `Transition` and its methods, and in proved.stet. The rules about nested drawing and whole pixels are proved within the limits in the fine print below.
- **Calls return.** `Layout`, `Transition`, `set_layout`, `frame` and `is_settled` never panic or run forever, as long as memory lasts. For `scroll` and `drag`, that's only tested. A duration of zero or less isn't a `PositiveDuration`, and passing one panics in your code.
- **Your trees are read faithfully.** A Layout has just your boxes, in your order, each with the rectangle, the parent and the `clips_children` that you gave it. Trees are refused if and only if they have a repeated key or an invalid rectangle.
- **No jump.** The frames just before and just after a new layout, for the same time, show every box at exactly the same `on_screen` and `opacity`. A new box doesn't show yet. It makes no difference whether the first of those frames is drawn.
- **Drawn once.** Every frame has each key of the latest layout exactly once, and no key twice. A box comes after its `parent`.
- **Lifting.** A box is lifted when a new layout gives it another parent, and nothing else lifts one. A lifted box has no parent and no clip.
- **Laid out as you asked.** Each box of the latest layout has your `rect`, apart from the exception above, and your `clips_children`. Unless it's lifted, it has your parent. No size on the screen is below 0, and no opacity is below 0 or above 1.
- **Nested drawing agrees.** The local transforms, applied one inside another, put a box within 0.04 of its `on_screen`. So a new layout moves it by no more than 0.1.
- **An exact end.** A frame that's one duration after the latest layout, or later, settles the transition. Only that layout's boxes are drawn, each opaque, inside its own parent, exactly at its rectangle and with the identity transform. Scrolls and drags don't delay that, and the rectangles are then the moved ones. If a layout's time is earlier than one you've already given, its duration counts from the later one.
- **Safe to stop.** Whenever `is_settled()` is true, the last frame that you were given is such a frame, with the latest layout's `clips_children`. That it also has the latest drawing order is only tested.
- **The right boxes move.** A scroll adds its distance to just those rectangles of the latest layout that are inside its key, and a drag to the key's own as well. A scroll never moves its own box. If nothing was under way, the next frame shows the whole distance and settles the transition, whatever its time.
- **Refusals.** A scroll or a drag is refused just as listed above, and then nothing changes.
- **Still boxes stay still.** A box of the latest layout that has no move under way is exactly at its rectangle, whatever else moves. Neither time nor a layout that keeps its rectangle gives it a move. Nor does a drag of that box, or any scroll or drag while nothing is lifted, so if those move it, it shows the whole distance at once.
- **Moving edges are on whole pixels.** With whole pixels on, each edge is at its start or on the nearest whole number, as described above. Finding its start is only tested.
- **Moves join up.** Each move of a box's place or size covers just the distance to where the next one begins, or else to its rectangle. That leaves out the moves of its place that began no later than a fade in that's still under way, since a new box copies its parent's, and floats can leave gaps between those.
- **Rounding never builds up.** With whole pixels on, each edge is within half a pixel of where it would be with them off, however many layouts arrive, and even if the box has no size. For the right and bottom edges of a box that still has moves of the kind that was just left out, that's only tested. Frames have the same boxes, opacity, parents and lifting either way, and settle at the same time.

The proofs stop short in these ways:
- "No jump" is about a box's place, size and opacity. How much of it shows can change at once, since its clip and its place in the drawing order do.
- "Moving edges are on whole pixels" and "Rounding never builds up" are proved only until a transition's first scroll or drag.
- The proofs rely on what Stet's standard library claims, and some of those claims, such as one about sorting, are assumed.

## What's only tested
tests/runs.tests plays random layouts, scrolls and drags at random times against a plain model, and tests/extremes.tests plays extreme ones. tests/neighbors.tests plays neighbors anywhere on the page, tests/pixels.tests plays boxes that ride in with their parents, tests/settling.tests plays calls in any order, and tests/zeros.tests plays zeros of either sign. The other tests are examples. These rules rest on the tests alone:
- Boxes move and fade smoothly, along the right path, and one that's fading rides with its parent.
- A lifted box lands on time, and a removed one stays until it has faded out.
- The clips are right, and so is the rest of the drawing order, with lifted boxes on top.
- Every number in a frame is finite. The proofs about nested drawing and about ranges say nothing of one that isn't.
- Giving the same layout again changes nothing, and leaves a settled transition settled, whatever the signs of its zeros.
- A scroll or a drag that comes while boxes are moving or fading gives the frames of layouts that were supplied already moved. So a dragged box goes the whole distance at once, no box goes further, nothing jumps as it lands, and sizes, opacity, lifting and drawing order don't change.
- A distance of zero, or a scroll of an empty box, leaves a settled transition settled.
- With whole pixels on, frames are rounded just as described after a scroll or a drag too. Neighbors stay together, the clips follow the rounded places, and the drawing order doesn't change. With them off, nothing is rounded.
- Right and bottom edges keep within half a pixel in a box that rides in with its parent, and beyond the limits of the proof.
- The default duration and easing are as given above, and a refused layout gets the right error.
- A tree that's 100,000 deep fits on the stack (test/large.stet).
- What the calls cost is only measured, by that same script.

## The fine print on floats
All the numbers are 64-bit floats, and the rules above hold apart from the rounding that this section describes. Most callers won't meet any of it.

### Layouts, scrolls and drags
- Zero and minus zero are the same number, in places and in sizes, and a frame may show either.
- After a scroll or a drag, frames match those of layouts that were supplied already moved only apart from rounding, and a box may go that much more than the distance.
- Each distance is added to each coordinate in turn, so with fractions your own total may round differently. At your next layout the boxes cover that tiny gap as they would any other, and take one duration to settle.

### Nested drawing
- It's proved for the recipe above (nesting.stet) in 64-bit floats, and for a box that's up to 100 deep. It and its ancestors need their corners, and their sizes on the screen, within 100,000 of zero, and none may be scaled from a `rect` less than 1e-9 wide or high.
- For a deeper box, or larger numbers up to 1e20, only each step is proved: if a parent is in its place, its child's transform puts the child in its own, apart from a few roundings. The limit of 1e-9 still applies.
- A renderer with 32-bit floats rounds far more, most of all inside a box that's shrinking to nearly nothing. With its numbers rounded that way, a child was up to 0.2 off in a parent that went from 2,000 wide to 1, and over 20 off in one that went to 0.01. To collapse a box, give it a size of exactly 0, or draw from `on_screen`.

### Rounding to whole pixels
- A number that's up to 1e-9 short of a half counts as the half, since floats can just miss one. That goes both for an edge's distance from its start and for finding the nearest whole number.
- With fractions, two neighbors' edges are the same if one box's `x + width` is exactly the other's `x` in 64-bit floats, and likewise for `y`. Floats can leave two edges slightly apart, as with 0.1 + 0.2 and 0.3, after a scroll or a drag by a fraction, or in boxes with fractions that ride with their parent as they fade. While those move, they can on rare frames be shown up to a pixel apart, mostly past 1,000,000 or after thousands of such scrolls.
- The two rules about rounded edges are proved for places and sizes within 100,000 of zero. A left or top edge is proved to be within half a pixel plus 2e-9.
- To keep neighbors together, a right or bottom edge is worked out apart from `x + width`, and floats can round the two differently. So it's proved to be within half a pixel plus 0.0002, for up to 100 moves under way, all within 100,000 of zero.
- That proof needs moves to join up. The ones that a new box copies are only as exact as its parent's numbers, so with a parent near 1e15 they can miss by 0.05. The proof covers them if they happen to join within 1e-9, and otherwise the bound is only tested.
- Where it's only tested, the bound on a right or bottom edge is half a pixel plus 2e-9, plus 2e-15 times the furthest from zero that any box has been.

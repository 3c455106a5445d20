// Plays random layouts at random times, and holds every frame against the rules and a plain model.

import random
import transitions { Easing, Layout, Node, Placement, Rect, Transition }
import ./helpers { find, is_near, pick, rendered }

const duration = 1s

// With few keys, layouts share most of them. "a" is in every layout.
const all_keys = ["a", "b", "c", "d", "e", "f", "g"]

data Entry { key: Text, parent: Text?, rect: Rect, clips: Bool }

// A layout as a flat list, with parents before their children.
data Page { at: Duration, entries: List<Entry> }

fn Page.entry(self, key: Str) -> Entry? { @entries.first_where(entry => entry.key == key) }

fn Page.nodes_in(self, parent: Text?) -> List<Node> {
  @entries.filter(entry => entry.parent == parent).map(entry => Node {
    key: entry.key,
    rect: entry.rect,
    clips_children: entry.clips,
    children: @nodes_in(entry.key),
  })
}

fn Page.layout(self) -> Layout { Layout(@nodes_in(none)) }

data Gesture { is_drag: Bool, key: Text, dx: F64, dy: F64 }

fn Gesture.send(self, edit transition: Transition, now: Duration) {
  if @is_drag {
    transition.drag(@key, @dx, @dy, now)
  } else {
    transition.scroll(@key, @dx, @dy, now)
  }
}

fn Gesture.moved(self, rect: Rect) -> Rect { Rect { ..rect, x: rect.x + @dx, y: rect.y + @dy } }

// Whether a gesture moves a box, in a tree that's given by each key's parent.
fn Gesture.reaches(self, key: Str, parent_of: fn(Str) -> Text?) -> Bool {
  var next: Text? = if @is_drag { key } else { parent_of(key) }
  while next is some(outer) and outer != @key { next = parent_of(outer) }
  next is not none
}

fn Page.after(self, gesture: Gesture) -> Page {
  var page = copy self
  for edit entry in page.entries {
    if gesture.reaches(entry.key, key => @entry(key)?.parent) {
      entry.rect = gesture.moved(entry.rect)
    }
  }

  page
}

fn random_gesture(edit rng: random.Rng, latest: Page) -> Gesture {
  usual = if rng.chance(0.8) { rng.choice(latest.entries)?.key } else { none }
  Gesture {
    is_drag: rng.chance(0.4),
    key: usual else pick(edit rng, all_keys),
    dx: if rng.chance(0.3) { 0.0 } else { rng.float() * 100.0 - 50.0 },
    dy: if rng.chance(0.1) { 0.0 } else { rng.float() * 100.0 - 50.0 },
  }
}

fn random_rect(edit rng: random.Rng) -> Rect {
  width = if rng.chance(0.15) { 0.0 } else { 1.0 + rng.float() * 300.0 }
  height = if rng.chance(0.15) { 0.0 } else { 1.0 + rng.float() * 300.0 }
  Rect(rng.float() * 400.0 - 200.0, rng.float() * 400.0 - 200.0, width, height)
}

// Each box usually keeps its parent, and often its rectangle.
fn random_layout(edit rng: random.Rng, previous: Page, at: Duration) -> Page {
  var order = all_keys, next = Page { at, entries: [] }
  if rng.chance(0.3) { rng.shuffle(edit order) }
  for key in order {
    if key != "a" and rng.chance(0.25) { continue }
    was = previous.entry(key)
    can_stay =
      was is some(old_entry) and (old_entry.parent.map(p => next.entry(p) is not none) else true)
    parent: Text? = if can_stay and rng.chance(0.8) {
      was?.parent
    } else if rng.chance(0.8) {
      rng.choice(next.entries)?.key
    } else {
      none
    }

    rect = if was is some(same) and rng.chance(0.5) { same.rect } else { random_rect(edit rng) }
    next.entries.push(Entry { key, parent, rect, clips: rng.chance(0.4) })
  }

  next
}

// A chain of a few keys in any order, so that boxes often return, and swap with their ancestors.
fn restless_layout(edit rng: random.Rng, at: Duration) -> Page {
  var order = copy all_keys[..3], next = Page { at, entries: [] }
  rng.shuffle(edit order)
  for key in order[..rng.below(4)] {
    parent = next.entries.last()?.key
    next.entries.push(Entry { key, parent, rect: random_rect(edit rng), clips: rng.chance(0.4) })
  }

  next
}

// The model works each answer out afresh, from all the layouts so far.
data History { layouts: List<Page>, easing: Easing, corrections: List<Correction> = [] }

// A gesture moves every layout.
fn History.after(self, gesture: Gesture) -> History {
  var moved = History { ..self, layouts: @layouts.map(page => page.after(gesture)) }
  moved.corrections += own_box_corrections(gesture, self, moved)
  moved
}

// How much of the layout at `index` has taken effect.
fn History.progress(self, index: Int, now: Duration) -> F64 {
  if index == @layouts.size { return 0.0 }
  t = min((now - @layouts[index].at).float_seconds() / duration.float_seconds(), 1.0)
  match @easing {
    :ease_in_out => 3.0 * t.powi(2) - 2.0 * t.powi(3)
    :ease_out => 1.0 - (1.0 - t).powi(3)
    :linear => t
  }
}

// Averages a number over the layouts, which `of` is given by their indexes.
fn History.weighted_mean(self, now: Duration, of: fn(Int) -> F64) -> F64 {
  var mean = 0.0
  for index in 0..@layouts.size {
    weight = @progress(index, now) - @progress(index + 1, now)
    if weight != 0.0 { mean += weight * of(index) }
  }

  mean
}

// Whether one of the first `count` layouts had the key, and no later one had long dropped it.
fn History.is_on_page(self, key: Str, count: Int, now: Duration) -> Bool {
  last = @layouts[..count].find_last_where(page => page.entry(key) is not none) else return false
  last == count - 1 or now - @layouts[last + 1].at < duration
}

fn History.latest_entry(self, key: Str, count: Int) -> Entry? {
  @layouts[..count].filter_map(page => page.entry(key)).last()
}

fn History.is_lifted(self, key: Str, now: Duration) -> Bool {
  for index, page in @layouts {
    entry = page.entry(key) else continue
    if now - page.at >= duration or not @is_on_page(key, index, page.at) { continue }
    if @latest_entry(key, index)?.parent != entry.parent { return true }
  }

  false
}

fn History.expect_frame(self, frame: [Placement], now: Duration) {
  count = @layouts.size
  for key in all_keys {
    expect frame.count(box => box.key == key) == if @is_on_page(key, count, now) { 1 } else { 0 }
  }

  for box in frame {
    entry = @latest_entry(box.key, count) else panic("it's on the page")
    expect box.is_lifted == @is_lifted(box.key, now)
    expect box.is_leaving == (@layouts[count - 1].entry(box.key) is none)
    expect box.parent == if box.is_lifted { none } else { entry.parent }
    expect box.clips_children == entry.clips

    opacity =
      @weighted_mean(now, index => if @layouts[index].entry(box.key) is none { 0.0 } else { 1.0 })
    expect (box.opacity - opacity).abs() < 1e-9
    expect is_near(box.on_screen, @mean_rect(box.key, now))
    expect_laid_out(box, @place(box.key, count - 1, count))
    expect is_near(rendered(frame, box.key), box.on_screen)
    expect_clip(frame, box)
  }

  expect frame.map(box => box.key) == @drawing_order(now)
  expect_nesting(frame)
}

fn History.mean_rect(self, key: Str, now: Duration) -> Rect {
  count = @layouts.size
  Rect {
    x: @weighted_mean(now, index => @place(key, index, count).x),
    y: @weighted_mean(now, index => @place(key, index, count).y),
    width: @weighted_mean(now, index => @place(key, index, count).width),
    height: @weighted_mean(now, index => @place(key, index, count).height),
  }
}

// Where the layout at `index` puts a box that's on the page after `count` layouts. One that's from
// before the box entered, or that has dropped it, keeps its size and its distance from its parent.
fn History.place(self, key: Str, index: Int, count: Int) -> Rect {
  source = @source(key, index, count)
  entry = @layouts[source].entry(key) else panic("its source has it")
  parent = entry.parent else return entry.rect
  if source == index { return entry.rect }
  from = @place(parent, source, source + 1)
  to = @place(parent, index, max(source, index) + 1)
  riding = Rect { ..entry.rect, x: entry.rect.x + to.x - from.x, y: entry.rect.y + to.y - from.y }
  @corrected(riding, Ride { key, source, index })
}

// The layout that a box's place at `index` comes from: the last that had it, or else its first.
fn History.source(self, key: Str, index: Int, count: Int) -> Int {
  var source = count - 1
  while @layouts[source].entry(key) is none
      or (source > index and @is_on_page(key, source, @layouts[source].at)) {
    source -= 1
  }

  source
}

// The rule of the key's own box: a drag moves it by just the distance, and a scroll doesn't move
// it. Moving every layout nearly always does that. But a box that's fading in rides with its parent
// through the layouts from before it came, and those may have had that parent inside an earlier box
// of the same key. The box would then get the distance through its parent too, so that's taken
// back.
data Correction { ride: Ride, dx: F64, dy: F64 }

// A box's place in the layout at `index`, which it gets from its entry in the one at `source`.
data Ride { key: Text, source: Int, index: Int }

// `moved` is `before` with every layout moved by the gesture.
fn own_box_corrections(gesture: Gesture, before: History, moved: History) -> List<Correction> {
  (key, count) = (gesture.key, before.layouts.size)
  rides =
    List.filled_by(count, index => Ride { key, source: before.source(key, index, count), index })
  rides.filter(ride => ride.index < ride.source).map(ride => {
    (was, got) = (before.place(key, ride.index, count), moved.place(key, ride.index, count))
    wanted = if gesture.is_drag { gesture.moved(was) } else { was }
    Correction { ride, dx: wanted.x - got.x, dy: wanted.y - got.y }
  })
}

fn History.corrected(self, place: Rect, ride: Ride) -> Rect {
  own = @corrections.filter(correction => correction.ride == ride)
  Rect { ..place, x: place.x + own.sum(each => each.dx), y: place.y + own.sum(each => each.dy) }
}

// A parent's children after `count` layouts, from back to front. One that's leaving is just over
// the nearest that was under it and is staying.
fn History.children(self, parent: Text?, count: Int, now: Duration) -> List<Text> {
  if count == 0 { return [] }
  page = @layouts[count - 1]
  staying = page.entries.filter(entry => entry.parent == parent).map(entry => entry.key)
  var under: Text? = none, leaving = List<(Text?, Text)>()
  for key in @children(parent, count - 1, page.at) {
    if staying.has(key) {
      under = key
    } else if page.entry(key) is none and @is_on_page(key, count, now) {
      leaving.push((under, key))
    }
  }

  over(leaving, none) + staying.flat_map(key => [key] + over(leaving, key))
}

fn over(leaving: [(Text?, Text)], under: Text?) -> List<Text> {
  leaving.filter(pair => pair.0 == under).map(pair => pair.1)
}

// A parent's descendants in tree order, without the `skipped` ones and all that's inside those.
fn History.descendants(self, parent: Text?, skipped: [Text], now: Duration) -> List<Text> {
  drawn = @children(parent, @layouts.size, now).filter(key => not skipped.has(key))
  drawn.flat_map(key => [key] + @descendants(key, skipped, now))
}

// The page comes first, and then the lifted boxes, in the order that they'd have on the page.
fn History.drawing_order(self, now: Duration) -> List<Text> {
  lifted = @descendants(none, [], now).filter(key => @is_lifted(key, now))
  @descendants(none, lifted, now) + lifted.flat_map(key => [key] + @descendants(key, lifted, now))
}

// A box is laid out where it's going, and at that size unless the scale would be over a million.
fn expect_laid_out(box: Placement, goal: Rect) {
  expect is_near(box.rect, Rect {
    ..goal,
    width: usable_size(goal.width, box.on_screen.width),
    height: usable_size(goal.height, box.on_screen.height),
  })
}

fn usable_size(supplied: F64, shown: F64) -> F64 {
  if max(supplied, shown) > min(supplied, shown) * 1e6 { shown } else { supplied }
}

fn expect_clip(frame: [Placement], box: Placement) {
  var clips = List<Rect>(), next = box.parent
  while next is some(key) {
    ancestor = find(frame, key)
    if ancestor.clips_children { clips.push(ancestor.on_screen) }
    next = ancestor.parent
  }

  expect (box.clip is none) == clips.is_empty()
  clip = box.clip else return
  (x, y) = (largest(clips, r => r.x), largest(clips, r => r.y))
  (right, bottom) = (-largest(clips, r => -r.x - r.width), -largest(clips, r => -r.y - r.height))
  expect is_near(clip, Rect(x, y, max(right - x, 0.0), max(bottom - y, 0.0)))
}

fn largest(rects: [Rect], of: fn(Rect) -> F64) -> F64 {
  var most = -F64.infinity()
  for rect in rects { most = max(most, of(rect)) }
  most
}

// Each box is followed by all its descendants, and only lifted boxes start after a lifted one.
fn expect_nesting(frame: [Placement]) {
  var open = List<Text>(), is_above_page = false
  for box in frame {
    while not open.is_empty() and open.last() != box.parent { _ = open.pop() }
    expect open.last() == box.parent
    open.push(box.key)
    if box.parent is none and is_above_page { expect box.is_lifted }
    if box.is_lifted { is_above_page = true }
  }
}

// Nothing that was showing has moved or faded, and nothing else shows yet.
fn expect_no_jump(before: [Placement], after: [Placement]) {
  for box in before {
    expect find(after, box.key).on_screen == box.on_screen
    expect find(after, box.key).opacity == box.opacity
  }

  expect after.all(box => box.opacity == 0.0 or before.any(earlier => earlier.key == box.key))
}

// In a microsecond no box goes far, even as a change begins or ends, and none vanishes while it
// shows.
fn expect_small_step(before: [Placement], after: [Placement]) {
  for box in before {
    if after.first_where(later => later.key == box.key) is some(later) {
      expect is_near(later.on_screen, box.on_screen, 0.01)
    } else {
      expect box.opacity < 1e-4
    }
  }
}

// Returns what a frame should be when it's at rest, in the order of the caller's trees.
fn resting(nodes: [Node]) -> List<(Text, Rect)> {
  nodes.flat_map(node => [(node.key, node.rect)] + resting(node.children))
}

test "random layouts at random times follow every rule" (seed: Int) {
  var rng = random.new(seed), now = 0s
  easing = pick(edit rng, Easing.all)
  var latest = random_layout(edit rng, Page { at: -1h, entries: [] }, -1h)
  var history = History { layouts: [latest], easing }
  var transition = Transition(latest.layout(), duration, easing)
  for _ in 0..20 {
    // Round steps make layouts arrive together, and just as earlier changes end.
    waits = [0s, 1us, 250ms, 250ms, 500ms, 1s, rng.below(400_000) * 1us]
    now += pick(edit rng, waits)
    var undrawn = copy transition
    just_earlier = transition.frame(now - 1us)
    before = transition.frame(now)
    expect_small_step(just_earlier, before)
    history.expect_frame(before, now)
    if rng.chance(0.3) {
      transition.set_layout(latest.layout(), now)
      expect transition.frame(now) == before
      continue
    }

    latest = random_layout(edit rng, latest, now)
    history.layouts.push(latest)
    transition.set_layout(latest.layout(), now)
    after = transition.frame(now)
    history.expect_frame(after, now)
    expect_no_jump(before, after)

    // It makes no difference whether a frame was drawn just before the layout arrived.
    undrawn.set_layout(latest.layout(), now)
    expect undrawn.frame(now) == after
  }

  expect_exact_end(edit transition, latest)
}

fn expect_exact_end(edit transition: Transition, latest: Page) {
  end = transition.frame(latest.at + duration)
  expect transition.is_settled()
  expect end.map(box => (box.key, box.rect)) == resting(latest.nodes_in(none))
  expect end.all(box => box.on_screen == box.rect and box.transform.is_identity())
  expect end.all(box => box.opacity == 1.0 and not box.is_lifted)
}

// A dragged box has gone the whole distance, a scrolled one has stayed, and no box has gone
// further. If nothing is lifted, everything inside the key has gone all the way, and nothing else
// has moved.
fn expect_moved_at_once(gesture: Gesture, before: [Placement], after: [Placement]) {
  expect after.map(apart_from_place) == before.map(apart_from_place)
  is_grounded = not before.any(box => box.is_lifted)
  for at, box in before {
    expect is_part_of(after[at].on_screen.x - box.on_screen.x, gesture.dx)
    expect is_part_of(after[at].on_screen.y - box.on_screen.y, gesture.dy)
    if not (is_grounded or box.key == gesture.key) { continue }
    if gesture.reaches(box.key, key => find(before, key).parent) {
      expect is_near(after[at].on_screen, gesture.moved(box.on_screen))
    } else {
      expect after[at].on_screen == box.on_screen
    }
  }
}

fn is_part_of(moved: F64, distance: F64) -> Bool {
  min(distance, 0.0) - 1e-9 <= moved <= max(distance, 0.0) + 1e-9
}

fn apart_from_place(box: Placement) -> (Text, Text?, Bool, F64, F64, F64) {
  (box.key, box.parent, box.is_lifted, box.opacity, box.on_screen.width, box.on_screen.height)
}

test "scrolls and drags give the frames of layouts that were supplied already moved" (seed: Int) {
  var rng = random.new(seed), now = 0s
  easing = pick(edit rng, Easing.all)
  var latest = random_layout(edit rng, Page { at: -1h, entries: [] }, -1h)
  var history = History { layouts: [latest], easing }
  var transition = Transition(latest.layout(), duration, easing)
  is_restless = rng.chance(0.5)
  for _ in 0..30 {
    waits = [0s, 0s, 1us, 125ms, 250ms, 250ms, 500ms, rng.below(400_000) * 1us]
    now += pick(edit rng, waits)

    // These frames are drawn from a copy, since a call needn't have one just before it.
    var drawn = copy transition
    just_earlier = drawn.frame(now - 1us)
    before = drawn.frame(now)
    expect_small_step(just_earlier, before)
    if rng.chance(0.5) { transition = drawn }

    gesture = random_gesture(edit rng, latest)
    if rng.chance(0.4) {
      latest = if is_restless {
        restless_layout(edit rng, now)
      } else {
        random_layout(edit rng, latest, now)
      }

      history.layouts.push(latest)
      transition.set_layout(latest.layout(), now)
      expect_no_jump(before, transition.frame(now))
    } else if latest.entry(gesture.key) is none {
      expect gesture.send(edit transition, now + 1h) fails :unknown_key(_)
    } else {
      gesture.send(edit transition, now)
      expect_moved_at_once(gesture, before, transition.frame(now))
      latest = latest.after(gesture)
      history = history.after(gesture)
    }

    history.expect_frame(transition.frame(now), now)
  }

  expect_exact_end(edit transition, latest)
}

// It takes four layouts with the right timing for a key to fade out, and return inside a box that's
// still flying out of it. So this test gives many layouts, and tries every key after each.
test "no scroll or drag goes too far among keys that keep returning" (seed: Int, is_drag: Bool) {
  var rng = random.new(seed), now = 0s
  var history = History { layouts: [restless_layout(edit rng, -1h)], easing: :linear }
  var transition = Transition(history.layouts[0].layout(), duration, :linear)
  for _ in 0..12 {
    latest = restless_layout(edit rng, now)
    history.layouts.push(latest)
    transition.set_layout(latest.layout(), now)
    now += (250 + rng.below(500)) * 1ms
    before = transition.frame(now)
    for entry in latest.entries {
      gesture = Gesture { is_drag, key: entry.key, dx: 30.0, dy: -80.0 }
      var moved = copy transition
      gesture.send(edit moved, now)
      expect_moved_at_once(gesture, before, moved.frame(now))
      history.after(gesture).expect_frame(moved.frame(now), now)
    }
  }
}

fn edges(rect: Rect) -> List<F64> { [rect.x, rect.y, rect.x + rect.width, rect.y + rect.height] }

fn apart_from_geometry(box: Placement) -> (Text, Text?, Bool, Bool, Bool, F64) {
  (box.key, box.parent, box.is_lifted, box.is_leaving, box.clips_children, box.opacity)
}

// Where a box would be if the layouts that are still under way hadn't arrived.
fn History.start(self, key: Str, now: Duration) -> Rect {
  index = @layouts.find_last_where(page => now - page.at >= duration) else panic("the first is")
  @place(key, index, @layouts.size)
}

fn on_whole_pixels(exact: Rect, start: Rect) -> Rect {
  shown = List.filled_by(4, side => {
    (edge, from) = (edges(exact)[side], edges(start)[side])
    if (edge - from).abs() < 0.5 { from } else { edge.round_half_ceiling() }
  })

  Rect(shown[0], shown[1], max(shown[2] - shown[0], 0.0), max(shown[3] - shown[1], 0.0))
}

// The two frames are for the same calls, with whole pixels on and off.
fn History.expect_rounded(self, frame: [Placement], exact: [Placement], now: Duration) {
  count = @layouts.size
  expect frame.map(apart_from_geometry) == exact.map(apart_from_geometry)
  for at, box in frame {
    (unrounded, start) = (exact[at].on_screen, @start(box.key, now))
    expect is_near(box.on_screen, on_whole_pixels(unrounded, start), 1e-9)
    if unrounded == exact[at].rect and unrounded == start { expect box.on_screen == unrounded }
    expect_laid_out(box, @place(box.key, count - 1, count))
    expect is_near(rendered(frame, box.key), box.on_screen)
    expect_clip(frame, box)
  }
}

test "whole pixels round the edges that have left their starts, and change nothing else" (
  seed: Int,
) {
  var rng = random.new(seed), now = 0s, rested_at = 0s
  easing = pick(edit rng, Easing.all)
  var latest = random_layout(edit rng, Page { at: -1h, entries: [] }, -1h)
  var history = History { layouts: [latest], easing }
  var plain = Transition(latest.layout(), duration, easing)
  var transition = Transition(latest.layout(), duration, easing, whole_pixels: true)
  for _ in 0..30 {
    waits = [0s, 0s, 1us, 250ms, 500ms, 1s, rng.below(400_000) * 1us]
    now += pick(edit rng, waits)
    _ = plain.frame(now)
    if plain.is_settled() { rested_at = now }

    // This frame is drawn from a copy, since a call needn't have one just before it.
    var drawn = copy transition
    before = drawn.frame(now)
    if rng.chance(0.5) { transition = drawn }

    gesture = random_gesture(edit rng, latest)
    if rng.chance(0.4) {
      latest = random_layout(edit rng, latest, now)
      history.layouts.push(latest)
      plain.set_layout(latest.layout(), now)
      transition.set_layout(latest.layout(), now)
      expect_no_jump(before, transition.frame(now))
    } else if latest.entry(gesture.key) is not none {
      gesture.send(edit plain, now)
      gesture.send(edit transition, now)
      latest = latest.after(gesture)
      history = history.after(gesture)
    }

    (frame, exact) = (transition.frame(now), plain.frame(now))
    history.expect_rounded(frame, exact, now)
    if rested_at == now { expect frame == exact }
    expect transition.is_settled() == plain.is_settled()
  }

  expect_exact_end(edit transition, latest)
}

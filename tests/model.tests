// A slow, plain model of what a frame should hold. It shares no code with the package.

import transitions { Easing, Rect }
import ./pages { Entry, Gesture, Page }

pub const duration = 1s

// The model works each answer out afresh, from all the layouts so far.
pub data History { layouts: List<Page>, easing: Easing, corrections: List<Correction> = [] }

// A gesture moves every layout.
pub fn History.after(self, gesture: Gesture) -> History {
  var moved = History { ..self, layouts: @layouts.map(page => page.after(gesture)) }
  moved.corrections += own_box_corrections(gesture, self, moved)
  moved
}

// How much of the layout at `index` has taken effect.
fn History.progress(self, index: Int, now: Duration) -> F64 {
  if index == @layouts.size { return 0.0 }
  t = min((now - @layouts[index].at).float_seconds() / duration.float_seconds(), 1.0)
  match @easing {
    :ease_in_out => 3.0 * t.powi(2) - 2.0 * t.powi(3)
    :ease_out => 1.0 - (1.0 - t).powi(3)
    :linear => t
  }
}

// Averages a number over the layouts, which `of` is given by their indexes.
fn History.weighted_mean(self, now: Duration, of: fn(Int) -> F64) -> F64 {
  var mean = 0.0
  for index in 0..@layouts.size {
    weight = @progress(index, now) - @progress(index + 1, now)
    if weight != 0.0 { mean += weight * of(index) }
  }

  mean
}

// Whether one of the first `count` layouts had the key, and no later one had long dropped it.
pub fn History.is_on_page(self, key: Str, count: Int, now: Duration) -> Bool {
  last = @layouts[..count].find_last_where(page => page.entry(key) is not none) else return false
  last == count - 1 or now - @layouts[last + 1].at < duration
}

pub fn History.latest_entry(self, key: Str, count: Int) -> Entry? {
  @layouts[..count].filter_map(page => page.entry(key)).last()
}

pub fn History.is_lifted(self, key: Str, now: Duration) -> Bool {
  for index, page in @layouts {
    entry = page.entry(key) else continue
    if now - page.at >= duration or not @is_on_page(key, index, page.at) { continue }
    if @latest_entry(key, index)?.parent != entry.parent { return true }
  }

  false
}

pub fn History.opacity(self, key: Str, now: Duration) -> F64 {
  @weighted_mean(now, index => if @layouts[index].entry(key) is none { 0.0 } else { 1.0 })
}

pub fn History.mean_rect(self, key: Str, now: Duration) -> Rect {
  count = @layouts.size
  Rect {
    x: @weighted_mean(now, index => @place(key, index, count).x),
    y: @weighted_mean(now, index => @place(key, index, count).y),
    width: @weighted_mean(now, index => @place(key, index, count).width),
    height: @weighted_mean(now, index => @place(key, index, count).height),
  }
}

// Where the layout at `index` puts a box that's on the page after `count` layouts. One that's from
// before the box entered, or that has dropped it, keeps its size and its distance from its parent.
pub fn History.place(self, key: Str, index: Int, count: Int) -> Rect {
  source = @source(key, index, count)
  entry = @layouts[source].entry(key) else panic("its source has it")
  parent = entry.parent else return entry.rect
  if source == index { return entry.rect }
  from = @place(parent, source, source + 1)
  to = @place(parent, index, max(source, index) + 1)
  riding = Rect { ..entry.rect, x: entry.rect.x + to.x - from.x, y: entry.rect.y + to.y - from.y }
  @corrected(riding, Ride { key, source, index })
}

// The layout that a box's place at `index` comes from: the last that had it, or else its first.
fn History.source(self, key: Str, index: Int, count: Int) -> Int {
  var source = count - 1
  while @layouts[source].entry(key) is none
      or (source > index and @is_on_page(key, source, @layouts[source].at)) {
    source -= 1
  }

  source
}

// The rule of the key's own box: a drag moves it by just the distance, and a scroll doesn't move
// it. Moving every layout nearly always does that. But a box that's fading in rides with its parent
// through the layouts from before it came, and those may have had that parent inside an earlier box
// of the same key. The box would then get the distance through its parent too, so that's taken
// back.
pub data Correction { ride: Ride, dx: F64, dy: F64 }

// A box's place in the layout at `index`, which it gets from its entry in the one at `source`.
pub data Ride { key: Text, source: Int, index: Int }

// `moved` is `before` with every layout moved by the gesture.
fn own_box_corrections(gesture: Gesture, before: History, moved: History) -> List<Correction> {
  (key, count) = (gesture.key, before.layouts.size)
  rides =
    List.filled_by(count, index => Ride { key, source: before.source(key, index, count), index })
  rides.filter(ride => ride.index < ride.source).map(ride => {
    (was, got) = (before.place(key, ride.index, count), moved.place(key, ride.index, count))
    wanted = if gesture.is_drag { gesture.moved(was) } else { was }
    Correction { ride, dx: wanted.x - got.x, dy: wanted.y - got.y }
  })
}

fn History.corrected(self, place: Rect, ride: Ride) -> Rect {
  own = @corrections.filter(correction => correction.ride == ride)
  Rect { ..place, x: place.x + own.sum(each => each.dx), y: place.y + own.sum(each => each.dy) }
}

// A parent's children after `count` layouts, from back to front. One that's leaving is just over
// the nearest that was under it and is staying.
fn History.children(self, parent: Text?, count: Int, now: Duration) -> List<Text> {
  if count == 0 { return [] }
  page = @layouts[count - 1]
  staying = page.entries.filter(entry => entry.parent == parent).map(entry => entry.key)
  var under: Text? = none, leaving = List<(Text?, Text)>()
  for key in @children(parent, count - 1, page.at) {
    if staying.has(key) {
      under = key
    } else if page.entry(key) is none and @is_on_page(key, count, now) {
      leaving.push((under, key))
    }
  }

  over(leaving, none) + staying.flat_map(key => [key] + over(leaving, key))
}

fn over(leaving: [(Text?, Text)], under: Text?) -> List<Text> {
  leaving.filter(pair => pair.0 == under).map(pair => pair.1)
}

// A parent's descendants in tree order, without the `skipped` ones and all that's inside those.
fn History.descendants(self, parent: Text?, skipped: [Text], now: Duration) -> List<Text> {
  drawn = @children(parent, @layouts.size, now).filter(key => not skipped.has(key))
  drawn.flat_map(key => [key] + @descendants(key, skipped, now))
}

// The page comes first, and then the lifted boxes, in the order that they'd have on the page.
pub fn History.drawing_order(self, now: Duration) -> List<Text> {
  lifted = @descendants(none, [], now).filter(key => @is_lifted(key, now))
  @descendants(none, lifted, now) + lifted.flat_map(key => [key] + @descendants(key, lifted, now))
}

// Where a box would be if the layouts that are still under way hadn't arrived.
pub fn History.start(self, key: Str, now: Duration) -> Rect {
  index = @layouts.find_last_where(page => now - page.at >= duration) else panic("the first is")
  @place(key, index, @layouts.size)
}

pub fn on_whole_pixels(exact: Rect, start: Rect) -> Rect {
  shown = List.filled_by(4, side => {
    (edge, from) = (edges(exact)[side], edges(start)[side])
    if (edge - from).abs() < 0.5 { from } else { edge.round_half_ceiling() }
  })

  Rect(shown[0], shown[1], max(shown[2] - shown[0], 0.0), max(shown[3] - shown[1], 0.0))
}

fn edges(rect: Rect) -> List<F64> { [rect.x, rect.y, rect.x + rect.width, rect.y + rect.height] }

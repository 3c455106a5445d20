// A log of the recent changes to how the boxes are nested. A scroll or a drag undoes them one by
// one, to learn what each layout that still shows had inside its key.

import ./cast { Cast }
import ./timeline { Timeline, Window }

// A box left its old parent at this time, either for another or because it had faded out.
internal data Change { key: Text, old_parent: Text?, at: Duration, is_gone: Bool = false }

// The changes are oldest first. Within one moment, the boxes that went are listed children first,
// and then those that changed parents, in their new tree order. So undoing the changes from last to
// first never puts a box inside itself, or inside one that's missing.
internal type Lineage { internal readonly changes: List<Change> }
  claim is_oldest_first(@changes)

internal fn Lineage.new() -> Lineage { Lineage { changes: [] } }

// Whether no box is logged as changing parents.
internal fn Lineage.has_no_flights(self) -> Bool { @changes.all(change => change.is_gone) }

// Logs the boxes that a new layout has given other parents.
internal fn Lineage.record(edit self, before: Cast, after: Cast, now: Duration) {
  proved require every change in @changes { change.is_gone or change.at <= now }
  claim every change in @changes {
    (change.at == now and after.get(change.key) is some(actor) and actor.was_lifted_at(now))
      or (old @changes).has(change)
  }

  // Layouts that arrive together share their changes, so that none pile up while time is paused.
  var first_parents = Map<Text, Text?>()
  while @changes.last() is some(change) and change.at == now and not change.is_gone {
    first_parents[change.key] = change.old_parent
    _ = @changes.pop()
  }

  for key, actor in after {
    if not actor.was_lifted_at(now) { continue }
    if first_parents.get(key) is some(old_parent) {
      @changes.push(Change { key, old_parent, at: now })
    } else if before.get(key) is some(was) {
      @changes.push(Change { key, old_parent: was.parent, at: now })
    }
  }
}

// This has to be called whenever the timeline advances, while the cast still has the boxes that
// have faded out.
internal fn Lineage.advance(edit self, cast: Cast, timeline: Timeline) {
  claim every change in @changes {
    change.is_gone or ((old @changes).has(change) and not timeline.is_over(change.at))
  }

  @changes.retain(change => not timeline.is_over(change.at))
  if @has_no_flights() {
    @changes.clear()
    return
  }

  // A box that's still flying may have come out of one of these.
  for at in reverse 0..cast.size {
    actor = cast.value_at(at)
    if not actor.is_gone_by(timeline) { continue }
    @changes.push(Change {
      key: cast.key_at(at),
      old_parent: actor.parent,
      at: timeline.now,
      is_gone: true,
    })
  }
}

spec fn is_oldest_first(changes: [Change]) -> Bool {
  opaque
  every j in 0..changes.size {
    every i in 0..j {
      changes[i].is_gone or changes[j].is_gone or changes[i].at <= changes[j].at
    }
  }
}

internal spec fn Lineage.is_current(self, window: Window) -> Bool {
  every change in @changes { change.is_gone or window.has(change.at) }
}

// Each box that's logged as changing parents is still in the air.
internal spec fn Lineage.is_in_flight(self, cast: Cast) -> Bool {
  every change in @changes {
    change.is_gone or (cast.get(change.key) is some(actor) and actor.flies_from(change.at))
  }
}

// A log of the recent changes to how the boxes are nested. A scroll or a drag undoes them one by
// one, to learn what each layout that still shows had inside its key.

import ./cast { Cast }
import ./timeline { Timeline }

// A box left its old parent at this time.
internal data Change { key: Text, old_parent: Text?, at: Duration }

// The changes are oldest first. Those of one moment are in the tree order that they led to, so that
// undoing them from the last to the first never puts a box inside itself.
internal type Lineage { internal readonly changes: List<Change> }

internal fn Lineage.new() -> Lineage { Lineage { changes: [] } }

// Logs the boxes that a new layout has given other parents.
internal fn Lineage.record(edit self, before: Cast, after: Cast, now: Duration) {
  // Layouts that arrive together share their changes, so that none pile up while time is paused.
  var first_parents = Map<Text, Text?>()
  while @changes.last() is some(change) and change.at == now {
    first_parents[change.key] = change.old_parent
    _ = @changes.pop()
  }

  for key, actor in after {
    if not actor.was_lifted_at(now) { continue }
    if first_parents.get(key) is some(old_parent) {
      @changes.push(Change { key, old_parent, at: now })
    } else if before.get(key) is some(was) {
      @changes.push(Change { key, old_parent: was.parent, at: now })
    }
  }
}

// This has to be called whenever the timeline advances.
internal fn Lineage.advance(edit self, timeline: Timeline) {
  needed = @changes.find_where(change => not timeline.is_over(change.at)) else @changes.size
  @changes.remove_range(0, needed)
}

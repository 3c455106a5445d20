import ./cast { recast }
import ./geometry { Rect }
import ./layout { Layout, Node }

fn at(now: Duration) -> Timeline { Timeline { now, duration: 1s, easing: :linear } }

fn card_in(column: Int) -> Layout {
  rect = Rect(0.0, 0.0, 1.0, 1.0)
  var columns = List.filled_by(3, number => Node { key: "column {number}", rect })
  columns[column].children.push(Node { key: "card", rect })
  Layout(columns)
}

test "changes don't pile up while time is paused, and are dropped once they're over" {
  var lineage = Lineage(), page = recast(Cast(), card_in(0), at(0s))
  for step in 1..=100 {
    next = recast(page, card_in(step % 3), at(0s))
    lineage.record(page, next, 0s)
    page = next
  }

  lineage.advance(page, at(999ms))
  expect lineage.changes.size == 1 and lineage.changes[0].old_parent == "column 0"
  lineage.advance(page, at(1s))
  expect lineage.changes.is_empty()
}

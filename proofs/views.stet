// The rules about what a caller is given to draw.
part of proved

// There's a button for each action on the uncovered side. They're in order from the edge inward,
// each starts where the one before ends, and together they're as wide as the gap.
spec fn fills_gap(view: RowView<Int, Int>, row: Row<Int, Int>) -> Bool {
  actions = if view.offset > 0 { row.left } else { row.right }
  view.key == row.key
    and view.offset.abs() <= row.width
    and view.buttons.size == (if view.offset == 0 { 0 } else { actions.size })
    and view.buttons.sum(button => button.width) == view.offset.abs()
    and every index, button in view.buttons {
      inset = view.buttons[..index].sum(outer => outer.width)
      button.action == actions[index].id
        and button.x == if view.offset > 0 { inset } else { row.width - inset - button.width }
    }
}

// Every listed row has a view, and its buttons fill its gap, whether it's held, moving or at rest.
pub fn one_view(list: Inbox, key: Int) -> RowView<Int, Int>? {
  claim if list.listing.rows.get(key) is some(row) {
    result is some(view) and fills_gap(view, row)
  } else {
    result is none
  }

  list.view(key)
}

pub fn all_views(list: Inbox) -> List<RowView<Int, Int>> {
  claim result.size == list.listing.rows.size
  claim every index, entry in list.listing.rows.entry_list() {
    fills_gap(result[index], entry.value)
  }

  list.views()
}

// The rows that the other claims speak of are the caller's own.
pub fn relist(edit list: Inbox, rows: [Row<Int, Int>], key: Int) {
  claim if succeeds { list.listing.rows.values() == rows } else { identical(list, old list) }

  // A row that wasn't listed before is closed, and whole unless its removal is still waiting.
  claim if not (old list).listing.rows.has(key) and list.view(key) is some(view) {
    view.offset == 0
      and not view.is_armed
      and view.height
        == if list.outbox.pending.has(key) { 0 } else { list.listing.rows[key].height }
  }

  list.set_rows(rows)
}

// How a row looks once no finger is swiping, and the rows have had time to stop.
pub fn view_at_rest(edit list: Inbox, key: Int) -> RowView<Int, Int>? {
  require list.gesture() != :swiping

  // Any row that's aside is the one open row, and only the removed rows are collapsed.
  claim if result is some(view) and view.offset != 0 { list.open?.key == key }
  claim if result is some(view) {
    view.height == if list.is_removed(key) { 0 } else { list.listing.rows[key].height }
  }

  list.advance(list.now + list.settings.animation)
  list.view(key)
}

// Lays out the buttons in the gap that a swiped row leaves.
import ./rows { Action, Length }

// A share of something, in thousandths.
pub const whole = 1000
pub type Share = Int where 0 <= it <= whole

// `x` is the button's left edge, measured from where the row's left edge is when it's closed.
pub data Button<Id> { action: Id, x: Length, width: Length }

// Divides the gap among the actions, in proportion to their own widths. The main action first gets
// `takeover` of the gap to itself, which is how it covers the others when it's armed.
pub fn widths<Id>(actions: [Action<Id>], gap: Length, takeover: Share) -> List<Length> {
  claim result.size == actions.size
  claim if not actions.is_empty() { result.sum() == gap }

  taken = gap * takeover / whole
  var widths = List<Length>(), room = gap - taken
  var weight = actions.sum(action => i128(action.width))
  for index, action in actions {
    invariant weight == actions[index..].sum(later => i128(later.width))
    invariant room >= 0 and widths.sum() + room == if index == 0 { gap - taken } else { gap }
    invariant if index > 0 and index == actions.size { room == 0 }

    // Dividing what's left, and not the whole gap, leaves no pixel over from rounding.
    width = Int(i128(room) * action.width / weight)
    widths.push(if index == 0 { taken + width } else { width })
    room -= width
    weight -= action.width
  }

  widths
}

// The buttons that show when a row has moved by `offset`, from its edge inward.
pub fn layout<K, Id: Copy>(row: rows.Row<K, Id>, offset: Int, takeover: Share) -> List<Button<Id>> {
  require offset.abs() <= row.width

  spec shown = row.actions(if offset > 0 { :left } else { :right })

  claim result.size == if offset == 0 { 0 } else { shown.size }
  claim if not result.is_empty() { result.sum(button => button.width) == offset.abs() }
  claim every index, button in result {
    button.action == shown[index].id
      and inset(button, row.width, offset) == result[..index].sum(outer => outer.width)
  }

  if offset == 0 { return [] }
  actions = row.actions(if offset > 0 { :left } else { :right })
  var buttons = List<Button<Id>>(), used = 0
  shares = widths(actions, offset.abs(), takeover)
  for index, width in shares {
    invariant buttons.size == index and used == shares[..index].sum()
    invariant used == buttons.sum(button => button.width)

    x = if offset > 0 { used } else { row.width - used - width }
    buttons.push(Button { action: actions[index].id, x, width })
    used += width
  }

  buttons
}

// How far a button is from the edge that the row has uncovered.
spec fn inset<Id>(button: Button<Id>, row_width: Int, offset: Int) -> Int {
  if offset > 0 { button.x } else { row_width - button.x - button.width }
}

import ./rows { Row, Width }

fn row_with(widths: [Width]) -> Row<Int, Int> {
  actions = List.filled_by(widths.size, id => Action { id, effect: :harmless, width: widths[id] })
  Row { key: 0, width: 360, height: 60, left: actions, right: actions }
}

test "buttons stretch and shrink in proportion" {
  actions = row_with([80, 40]).left
  expect widths(actions, 120, 0) == [80, 40]
  expect widths(actions, 30, 0) == [20, 10]
  expect widths(actions, 300, 0) == [200, 100]
  expect widths(actions, 1, 0) == [0, 1]
}

test "the main button takes over from the others" {
  actions = row_with([80, 40]).left
  expect widths(actions, 300, 500) == [250, 50]
  expect widths(actions, 300, whole) == [300, 0]
}

test "the main button is at the row's edge" {
  row = row_with([80, 40])
  expect layout(row, 120, 0).map(button => (button.action, button.x)) == [(0, 0), (1, 80)]
  expect layout(row, -120, 0).map(button => (button.action, button.x)) == [(0, 280), (1, 240)]
  expect layout(row, 0, 0).is_empty()
}

test "a row opens no wider than itself" {
  expect row_with([80, 40]).open_width(:left) == 120
  expect row_with([300, 300]).open_width(:right) == 360
  expect row_with([]).open_width(:left) == 0
}

type Gap = Int where 1 <= it <= 360

test "buttons tile the gap" (first: Width, others: List<Width>, gap: Gap, takeover: Share) {
  row = row_with([first] + others)
  var left_edge = 0, right_edge = 360
  for button in layout(row, gap, takeover) {
    expect button.x == left_edge
    left_edge += button.width
  }

  for button in layout(row, -gap, takeover) {
    right_edge -= button.width
    expect button.x == right_edge
  }

  expect left_edge == gap and right_edge == 360 - gap
}

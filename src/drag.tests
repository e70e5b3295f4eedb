import ./rows { Action }

// It's 360 wide. The left side opens to 72, and the right to 144.
fn mail() -> Row<Int, Text> {
  Row {
    key: 1,
    width: 360,
    height: 60,
    left: [Action { id: "read", effect: :harmless }],
    right: [Action { id: "delete", effect: :removal }, Action { id: "flag", effect: :harmless }],
  }
}

// Lands at (0, 0) at time 0, and goes through each (x, y, milliseconds).
fn dragged(
  points: [(i32, i32, Int)],
  row: Row<Int, Text> = mail(),
  offset: Int = 0,
) -> Drag<Int, Text> {
  var drag = Drag.new(row, Touch { x: 0, y: 0, time: 0s })
  for (x, y, ms) in points {
    drag.move(Touch { x, y, time: ms * 1ms }, offset, Settings {})
  }

  drag
}

test "a finger inside the slop has decided nothing" {
  expect dragged([(10, -10, 50), (-10, 10, 90)]).phase == :undecided
}

test "a sideways drag moves the row, without a jump at the slop" {
  expect dragged([(11, 0, 50)]).offset() == 1
  expect dragged([(-11, 0, 50), (-110, 20, 200)]).offset() == -100
}

test "a drag that starts up, down or diagonally scrolls for good" {
  expect dragged([(each(i32(0), 5, 11, -11), each(i32(11), -11), 50), (300, 0, 400)]).phase
    == :scrolling
}

test "a drag toward a side with no actions isn't a swipe" {
  expect dragged([(50, 0, 50)], Row { ..mail(), left: [] }).phase == :scrolling
}

test "a swipe picks the row up where it is, and keeps to that side" {
  expect dragged([(30, 0, 50)], offset: -144).offset() == -124
  expect dragged([(300, 0, 50)], offset: -144).offset() == 0
  expect dragged([(-50, 0, 50), (200, 0, 300)]).offset() == 0
}

test "a row goes no further than its own width" {
  expect dragged([(i32.min_value(), 0, 50)]).offset() == -360
}

test "a side that only takes taps resists past its buttons" {
  row = Row { ..mail(), left: [Action { id: "pay", effect: :destructive, needs_tap: true }] }
  expect dragged([(82, 0, 50)], row).offset() == 72
  expect dragged([(172, 0, 50)], row).offset() == 102
}

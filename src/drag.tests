import ./rows { Action, Effect }

// It's 360 wide. The left side opens to 72, and the right to 144.
fn mail() -> Row<Int, Text> {
  Row {
    key: 1,
    width: 360,
    height: 60,
    left: [Action { id: "read", effect: :harmless }],
    right: [Action { id: "delete", effect: :removal }, Action { id: "flag", effect: :harmless }],
  }
}

// Lands at (0, 0) at time 0, and goes through each (x, y, milliseconds). A row with an offset is
// open on its right side.
fn dragged(
  points: [(i32, i32, Int)],
  row: Row<Int, Text> = mail(),
  offset: Int = 0,
) -> Drag<Int, Text> {
  var drag = Drag.new(row, :plain, Touch { x: 0, y: 0, time: 0s })
  for (x, y, ms) in points {
    drag.move(
      Touch { x, y, time: ms * 1ms },
      offset,
      if offset == 0 { none } else { :right },
      Settings {},
    )
  }

  drag
}

test "a finger inside the slop has decided nothing" {
  expect dragged([(10, -10, 50), (-10, 10, 90)]).phase == :undecided
}

test "a sideways drag moves the row, without a jump at the slop" {
  expect dragged([(11, 0, 50)]).offset(Settings {}) == 1
  expect dragged([(-11, 0, 50), (-110, 20, 200)]).offset(Settings {}) == -100
}

test "a drag that starts up, down or diagonally scrolls for good" {
  expect dragged([(each(i32(0), 5, 11, -11), each(i32(11), -11), 50), (300, 0, 400)]).phase
    == :scrolling
}

test "a drag toward a side with no actions isn't a swipe" {
  expect dragged([(50, 0, 50)], Row { ..mail(), left: [] }).phase == :scrolling
}

test "a swipe picks the row up where it is, and keeps to that side" {
  expect dragged([(30, 0, 50)], offset: -144).offset(Settings {}) == -124
  expect dragged([(300, 0, 50)], offset: -144).offset(Settings {}) == 0
  expect dragged([(-50, 0, 50), (200, 0, 300)]).offset(Settings {}) == 0
}

test "a row goes no further than its own width" {
  expect dragged([(i32.min_value(), 0, 50)]).offset(Settings {}) == -360
}

test "a side that only takes taps resists past its buttons" {
  row = Row { ..mail(), left: [Action { id: "pay", effect: :destructive, needs_tap: true }] }
  expect dragged([(82, 0, 50)], row).offset(Settings {}) == 72
  expect dragged([(172, 0, 50)], row).offset(Settings {}) == 102
}

fn lifted(drag: Drag<Int, Text>) -> Verdict<Text> {
  :swiping(swipe) = drag.phase else panic("it isn't a swipe")
  drag.verdict(swipe, Settings {})
}

// The finger stops before it lifts, so its last move isn't a flick.
fn lifted_at_rest(take drag: Drag<Int, Text>) -> Verdict<Text> {
  drag.move(Touch { ..drag.last, time: drag.last.time + 100ms }, 0, none, Settings {})
  lifted(drag)
}

test "a slow swipe stays open if it shows half of the buttons" {
  expect lifted_at_rest(dragged([(-81, 0, 1000)])) == :close
  expect lifted_at_rest(dragged([(-82, 0, 1000)])) == :open
  expect lifted_at_rest(dragged([(82, 0, 1000)], offset: -144)) == :open
  expect lifted_at_rest(dragged([(83, 0, 1000)], offset: -144)) == :close
}

test "a flick opens or closes the row, however short it is" {
  expect lifted(dragged([(-20, 0, 50)])) == :open
  expect lifted(dragged([(-20, 0, 51)])) == :close
  expect lifted(dragged([(20, 0, 50)], offset: -144)) == :close
  expect lifted(dragged([(20, 0, 51)], offset: -144)) == :open
}

test "a flick that never uncovers the buttons opens nothing" {
  expect lifted(dragged([(-20, 0, 100), (200, 0, 500), (50, 0, 600)])) == :close
}

test "a swipe that turns mostly vertical counts for nothing" {
  expect lifted_at_rest(dragged([(-30, 0, 100), (-130, 129, 1000)])) == :open
  expect lifted_at_rest(dragged([(-30, 0, 100), (-130, 130, 1000)])) == :revert
  expect lifted_at_rest(dragged([(-30, 0, 100), (-60, -400, 500), (-130, 0, 1000)])) == :revert
}

test "a report that's stamped too early takes the time of the one before" {
  drag = dragged([(-100, 0, 1000), (-101, 0, 10)])
  expect drag.last.time == 1s and lifted(drag) == :open
}

test "a harmless action arms at the threshold, and disarms a little short of it" {
  expect lifted_at_rest(dragged([(189, 0, 1000)])) == :open
  expect lifted_at_rest(dragged([(190, 0, 1000)])) is :commit(Action { id: "read", .. })
  expect lifted_at_rest(dragged([(190, 0, 1000), (174, 0, 2000)])) is :commit(_)
  expect lifted_at_rest(dragged([(190, 0, 1000), (173, 0, 2000)])) == :open
  expect lifted_at_rest(dragged([(190, 0, 1000), (173, 0, 2000), (189, 0, 3000)])) == :open
}

test "a flick from halfway to the threshold commits a harmless action" {
  expect lifted(dragged([(135, 0, 50)])) == :open
  expect lifted(dragged([(136, 0, 50)])) is :commit(_)
}

test "a destructive action has to be held past the threshold" {
  row = Row { ..mail(), left: [Action { id: "x", effect: each(Effect.destructive, :removal) }] }
  expect lifted(dragged([(350, 0, 50)], row)) == :open
  expect lifted(dragged([(190, 0, 50), (350, 0, 149)], row)) == :open
  steady: List<(i32, i32, Int)> = [(20, 0, 50), (80, 0, 120), (140, 0, 190), (190, 0, 250)]
  expect lifted(dragged(steady + [(350, 0, 349)], row)) == :open
  expect lifted(dragged(steady + [(350, 0, 350)], row)) is :commit(_)

  // The swipe also has to last longer than a flick.
  expect lifted(dragged([(190, 0, 50), (350, 0, each(150, 249))], row)) == :open
  expect lifted(dragged([(190, 0, 50), (350, 0, 250)], row)) is :commit(_)

  // A rest of 100 ms short of the threshold starts that time again.
  expect lifted(dragged([(21, 0, 50), (190, 0, 149), (350, 0, 300)], row)) is :commit(_)
  expect lifted(dragged([(20, 0, 50), (190, 0, 149), (350, 0, 300)], row)) == :open
  expect lifted(dragged([(each(i32(20), 21), 0, 50), (190, 0, 150), (350, 0, 349)], row)) == :open
  expect lifted(dragged([(20, 0, 50), (190, 0, 150), (350, 0, 350)], row)) is :commit(_)

  // Time that's spent short of the threshold doesn't count, and nor does an earlier visit.
  expect lifted(dragged([(20, 0, 50), (21, 0, 5000), (350, 0, 5050)], row)) == :open
  expect lifted(dragged([(190, 0, 50), (100, 0, 900), (350, 0, 950)], row)) == :open
}

test "flicking back, or turning vertical, calls off an armed action" {
  expect lifted(dragged([(-350, 0, 100), (-350, 0, 500), (-280, 0, 600)])) == :close
  turned = dragged([(-250, 0, 100), (-250, 300, 900)])
  expect not turned.is_armed(1s, Settings {}) and lifted(turned) == :revert
}

test "an action that needs a tap never arms" {
  row = Row { ..mail(), left: [Action { id: "pay", effect: :harmless, needs_tap: true }] }
  expect lifted(dragged([(350, 0, 50), (350, 0, each(50, 900))], row)) == :open
}

test "wide buttons push the threshold out" {
  row = Row { ..mail(), left: [Action { id: "read", effect: :harmless, width: 250 }] }
  expect lifted_at_rest(dragged([(291, 0, 1000)], row)) == :open
  expect lifted_at_rest(dragged([(292, 0, 1000)], row)) is :commit(_)
}

test "catching a row that's far out doesn't arm it" {
  expect lifted(dragged([(-15, 0, 50), (-15, 0, 900)], offset: -300)) == :open
}

test "the hold still applies at the latest time that there is" {
  time = Duration.from_seconds(Int.max_value())
  var drag = Drag.new(mail(), :plain, Touch { x: 0, y: 0, time })
  drag.move(Touch { x: -350, y: 0, time }, 0, none, Settings {})
  expect lifted(drag) == :open
}

// Rows whose actions change while they're open, or a finger is on them.
import random
import swipe { Action, OpenRow, Row, Settings, Touch }
import ./inbox {
  Inbox, Verb, actions, at, change, commands_by, delete, drag_through, five_rows, inbox_with,
  just_read, long_swipe_part, mail, move_through, new_inbox, offers, offsets, opened, outcome,
  tap_row, with_left, with_right,
}

fn offset_at(edit list: Inbox, ms: Int) -> Int {
  list.advance(ms * 1ms)
  offsets(list)[0]
}

// Row "a"'s buttons, each with its x and its width.
fn buttons(list: Inbox) -> List<Text> {
  list.views()[0].buttons.map(button => "{button.action} {button.x} {button.width}")
}

const open_right = OpenRow<Text> { key: "a", side: :right }

test "an open row stays open, and its new button works" {
  var list = opened(250ms)
  change(edit list, 2000, with_right([:delete, :unflag]))
  expect list.open == open_right and list.take_cues() == [] and list.next_wake() is none
  expect offsets(list)[0] == -144 and buttons(list) == ["delete 288 72", "unflag 216 72"]
  expect tap_row(edit list, "a", 3000, x: 250) is none
  expect commands_by(edit list, 9000) == ["unflag a"]
}

test "an open row eases to the room that its new buttons take" {
  var list = opened(250ms)
  change(edit list, 2000, with_right([:delete, :flag, :snooze]))
  expect offsets(list)[0] == -144 and list.open == open_right
  expect buttons(list) == ["delete 312 48", "flag 264 48", "snooze 216 48"]
  expect offset_at(edit list, 2125) == -207 and offset_at(edit list, 2250) == -216
  expect buttons(list)[2] == "snooze 144 72"
  change(edit list, 3000, with_right([:delete]))
  expect offsets(list)[0] == -216 and offset_at(edit list, 3250) == -72
  expect list.open == open_right and list.take_cues() == []
}

test "a row that's sliding open keeps its pace, unless it has a new place to go" {
  var list = opened(250ms)
  (row, offset) = each(
    (with_left([]), -144),
    (with_right([:delete, :unflag]), -144),
    (with_right([:delete, :flag, :snooze]), -207),
  )
  change(edit list, 425, row)
  expect offsets(list)[0] == -139 and offset_at(edit list, 550) == offset
}

test "a row that lost the actions that it was showing stays shut when they come back" {
  var list = opened(250ms)
  if each(false, true) { list.close(1990ms) }
  change(edit list, 2000, with_right([]))
  change(edit list, each(2000, 2050), mail("a"))
  expect offsets(list)[0] == 0 and offset_at(edit list, 2100) == 0
  expect list.open is none and list.take_cues() == []
}

test "a tap on a closed row carries on" {
  var list = new_inbox(250ms)
  list.touch_down("a", at(100, 0))
  change(edit list, 40, each(with_left([:mark_unread]), with_left([]), with_right([])))
  expect list.touch_up(at(100, 80)) == "a"
}

test "a long press carries on" {
  var list = five_rows([], Settings { long_press: 500ms })
  list.touch_down("a", at(100, 0))
  change(edit list, 40, with_left([:mark_unread]))
  list.advance(499ms)
  expect list.selection() == [] and list.next_wake() == 500ms
  list.advance(500ms)
  expect list.selection() == ["a"] and list.take_cues() == [:selected("a")]
}

test "a scroll carries on, even toward a side that has gained actions" {
  var list = new_inbox()
  change(edit list, 0, with_right([]))
  list.touch_down("a", at(340, 0))
  list.touch_move(each(at(340, 50, y: 50), at(290, 50)))
  change(edit list, 60, mail("a"))
  list.touch_move(at(40, 100))
  expect list.gesture() == :scrolling and list.touch_up(at(40, 700)) is none
  expect list.open is none and list.flush() == []
}

// Lands on the open row's flag, and lifts after the row has changed. Returns what that ran.
fn press_flag_with(row: Row<Text, Verb>) -> List<Text> {
  var list = opened(250ms)
  list.touch_down("a", at(250, 1000))
  change(edit list, 1040, row)
  expect list.touch_up(at(250, each(1030, 1080, 2000))) is none and list.open is none
  commands_by(edit list, 9000)
}

test "a tap runs the button that it landed on, wherever that has gone on its side" {
  row = each(
    with_left([]),
    with_right([:flag, :delete]),
    with_right([:flag]),
    with_right([:delete, :snooze, :flag]),
    Row {
      ..mail("a"),
      right: [Action { id: :flag, effect: :harmless, width: 20, needs_tap: true }],
    },
  )
  expect press_flag_with(row) == ["flag a"]
}

test "a tap whose button has gone only closes the row" {
  row = each(
    with_right([:delete, :unflag]),
    with_right([]),
    Row { ..with_right([:delete]), left: actions([:flag]) },
    Row { ..mail("a"), right: [Action { id: :flag, effect: :destructive }] },
  )
  expect press_flag_with(row) == []
}

test "a tap doesn't press a button that slides under it" {
  var list = opened(250ms)
  list.touch_down("a", at(180, 1000))
  change(edit list, 1040, with_right([:delete, :flag, :snooze]))
  expect list.touch_up(at(180, 1500)) is none
  expect list.open is none and list.flush() == []
}

test "a tap on a row that's sliding shut is canceled if that side loses its actions" {
  var list = opened(250ms)
  list.close(1s)
  list.touch_down("a", at(100, 1010))
  (row, is_canceled) = each((with_right([]), true), (with_left([]), false))
  change(edit list, 1020, row)
  expect (list.touch_up(at(100, 1080)) is none) == is_canceled
}

// The long swipe holds row "a" at -290, with delete armed.
fn armed() -> Inbox {
  var list = new_inbox(250ms)
  long_swipe_part(edit list, "a")
  expect list.take_cues() == [:armed("a")]
  list
}

test "an armed swipe carries on through a change that leaves it its action" {
  var list = armed()
  row = each(with_left([:mark_unread]), with_left([]), with_right([:delete, :unflag, :snooze]))
  change(edit list, 600, row)
  expect list.gesture() == :swiping and list.views()[0].is_armed and offsets(list)[0] == -290
  list.touch_up(at(40, 700))
  expect offers(list) == ["a: a until 5700"] and list.take_cues() == [:committed("a")]
}

const four_buttons = with_right([:delete, :flag, :snooze, :move])

test "more buttons put the threshold out of a swipe's reach" {
  var list = new_inbox(250ms)
  long_swipe_part(edit list, "a", until: 100)
  change(edit list, 100, four_buttons)
  long_swipe_part(edit list, "a", after: 100)
  expect offsets(list)[0] == -290
  list.touch_up(at(40, 700))
  expect list.take_cues() == [:opened("a")] and offset_at(edit list, 950) == -288
  expect list.flush() == []
}

test "an armed swipe goes by a further threshold from its next report" {
  var list = armed()
  change(edit list, 600, four_buttons)
  expect offset_at(edit list, 690) == -290 and list.views()[0].is_armed
  expect buttons(list).size == 4
  list.touch_up(at(40, 700))
  expect list.take_cues() == [:disarmed("a"), :opened("a")] and list.flush() == []
}

test "a swipe goes by a nearer threshold from its next report, and has to be held past it" {
  // With five buttons there's no room for a threshold, however far the finger goes.
  (wide, x) =
    each((four_buttons, i32(40)), (with_right([:delete, :flag, :snooze, :move, :clear]), i32(-100)))
  var list = new_inbox(250ms)
  change(edit list, 0, wide)
  long_swipe_part(edit list, "a")
  list.touch_move(at(x, 510))
  offset = offsets(list)[0]
  change(edit list, 600, mail("a"))
  expect offset_at(edit list, 1000) == offset and list.take_cues() == []
  if each(false, true) {
    list.touch_up(at(x, 1000))
    expect list.take_cues() == [:opened("a")] and list.flush() == []
  } else {
    list.touch_move(at(x, 1000))
    expect list.next_wake() == 1200ms
    list.touch_up(at(x, 1200))
    expect offers(list) == ["a: a until 6200"]
  }
}

test "a swipe is canceled if its side loses its actions, or its row changes width" {
  var list = armed()
  (row, offset) = each((with_right([]), 0), (Row { ..mail("a"), width: 400 }, -290))
  change(edit list, 600, row)
  expect offsets(list)[0] == offset and list.take_cues() == [:disarmed("a")]
  list.touch_up(at(40, 700))
  expect offset_at(edit list, 850) == 0 and list.flush() == [] and list.take_cues() == []
}

test "a swipe keeps its group, and a waiting removal keeps its action and its deadline" {
  var list = five_rows(["a", "b"])
  long_swipe_part(edit list, "a", until: 300)
  unread = with_left([:mark_unread])
  list.set_rows([unread, Row { ..unread, key: "b" }])
  long_swipe_part(edit list, "a", after: 300)
  list.touch_up(at(40, 700))
  expect offers(list) == ["a: a b until 5700"]
  list.advance(1s)
  list.set_rows([with_right([:flag]), Row { ..with_right([:flag]), key: "b" }])
  expect commands_by(edit list, 5699) == []
  expect commands_by(edit list, 5700) == ["delete a", "delete b"]
}

test "a swipe doesn't cross to a side that has lost its actions, even if they come back" {
  var list = just_read()
  list.touch_down("a", at(340, 400))
  list.touch_move(at(328, 420))
  change(edit list, 420, with_right([]))
  list.touch_move(at(40, 500))
  expect list.gesture() == :swiping and offsets(list)[0] == 0
  if each(false, true) { change(edit list, 600, mail("a")) }
  list.touch_move(at(40, 700))
  list.touch_up(at(40, 1100))
  expect offsets(list)[0] == 0 and list.open is none and list.flush() == []
}

test "a swipe that's about to cross is canceled if the side that it's leaving loses its actions" {
  var list = inbox_with([:clear, :flag])
  drag_through(edit list, "a", [at(20, 0), at(270, 300)])
  expect outcome(edit list) == "runs mark_read"
  _ = list.take_cues()

  is_emptied = each(false, true)
  long_swipe_part(edit list, "a", until: 20, start_ms: 450)
  if is_emptied {
    change(edit list, 470, Row { ..with_right([:clear, :flag]), left: [] })
  }

  long_swipe_part(edit list, "a", after: 20, start_ms: 450)
  list.touch_up(at(40, 1150))
  expect outcome(edit list) == if is_emptied { "closes" } else { "runs clear" }
  if is_emptied { expect list.take_cues() == [] and offsets(list)[0] == 0 }
}

fn with_main(main: Action<Verb>) -> Row<Text, Verb> {
  Row { ..mail("a"), right: [main] + actions([:flag]) }
}

// Each of these differs from the others in its id, its effect or whether it needs a tap.
const mains: List<Action<Verb>> = actions([:delete, :clear, :snooze, :move])
  + [Action { ..delete, effect: :destructive }, Action { ..delete, needs_tap: true }]

test "a swipe runs nothing if its main action is replaced while it's past the threshold" {
  before = mains[each(0..mains.size)]
  after = mains[each(0..mains.size)]
  if before == after { return }

  var list = new_inbox(250ms)
  change(edit list, 0, with_main(before))
  long_swipe_part(edit list, "a")
  change(edit list, 600, with_main(after))
  expect list.gesture() == :swiping and not list.views()[0].is_armed
  expect list.take_cues() == if before.needs_tap { [] } else { [:armed("a"), :disarmed("a")] }

  // It makes no difference how long the finger waits, or how much further it goes.
  drag = each(at(40, 610), at(0, 650), at(40, 3000))
  list.touch_move(drag)
  list.touch_up(Touch { ..drag, time: drag.time + each(0s, 1s) })
  expect list.take_cues() == [:opened("a")] and list.flush() == []
}

test "a main action that goes and comes straight back has been replaced" {
  var list = inbox_with([:clear, :flag])
  long_swipe_part(edit list, "a")
  change(edit list, 600, with_right([:flag]))
  change(edit list, 600, with_right([:clear, :flag]))
  list.touch_up(at(40, 900))
  expect list.take_cues() == [:armed("a"), :disarmed("a"), :opened("a")] and list.flush() == []
}

test "a swipe runs a new main action that came before it got to the threshold" {
  var list = new_inbox(250ms)
  ms = each(10, 100, 310)
  long_swipe_part(edit list, "a", until: ms)
  verb = each(Verb.snooze, :clear)
  change(edit list, ms, with_right([verb, :flag]))
  long_swipe_part(edit list, "a", after: ms)
  list.touch_up(at(40, 700))
  expect list.take_cues() == [:armed("a"), :committed("a")]
  expect commands_by(edit list, 700) == ["{verb} a"]
}

test "a finger gets to a new main action by coming back from the threshold, and passing it again" {
  // The threshold is at x 150, and the hysteresis ends at 166.
  (back, has_run) = each((i32(166), false), (i32(167), true))
  var list = armed()
  change(edit list, 600, with_right([:clear, :flag]))
  move_through(edit list, [at(40, 600), at(back, 900), at(100, 1200)])
  list.touch_up(at(100, 1500))
  expect commands_by(edit list, 9000) == if has_run { ["clear a"] } else { [] }
}

test "a flick only runs a new main action if it then gets halfway to the threshold" {
  // Halfway is at x 136.
  (x, has_run) = each((i32(135), true), (i32(136), false))
  var list = new_inbox(250ms)
  list.touch_down("a", at(0, 0))
  list.touch_move(at(x, 40))
  change(edit list, 45, with_left([:mark_unread]))
  list.touch_up(at(160, 50))
  expect commands_by(edit list, 9000) == if has_run { ["mark_unread a"] } else { [] }
}

test "a quick flick doesn't run a destructive action that takes a harmless one's place" {
  var list = new_inbox(250ms)
  list.touch_down("a", at(0, 0))
  list.touch_move(at(each(i32(5), 50, 300), 40))
  change(edit list, 45, with_left([:delete]))
  list.touch_move(at(350, 50))
  list.touch_up(at(350, 190))
  expect list.flush() == []
}

test "moving the threshold past a still finger doesn't take it to a new main action" {
  var list = armed()
  change(edit list, 600, with_right([:snooze, :flag, :move, :unflag]))
  list.touch_move(at(40, 700))
  change(edit list, 800, with_right([:snooze]))
  list.touch_move(at(40, 900))
  list.touch_up(at(40, 1500))
  expect list.take_cues() == [:disarmed("a"), :opened("a")] and list.flush() == []
}

test "a main action whose button changes width is still the same action" {
  var list = armed()
  change(edit list, 600, with_main(Action { ..delete, width: 100 }))
  list.touch_up(at(40, 700))
  expect offers(list) == ["a: a until 5700"]
}

// All that a caller can see of a list. This takes its cues and its commands.
fn seen(edit list: Inbox) -> Text {
  views = list.views().map(view => "{view}")
  "{views} {list.gesture()} {list.take_cues()} {list.take_commands()} {offers(list)}"
    + " {list.next_wake() else 24h}"
}

test "changes on the other side make no difference to any touch" {
  var rng = random.new(each(1..=4)), runs = 0
  for _ in 0..500 {
    // The row is closed, sliding open or open. The finger taps, or else sets off to the left.
    var calm = if rng.below(2) == 0 { opened(250ms) } else { new_inbox(250ms) }
    change(edit calm, 300, mail("a"))
    var busy = copy calm, touch = at(i32(rng.below(360)), 300 + rng.below(500))
    calm.touch_down("a", touch)
    busy.touch_down("a", touch)
    for report in 0..rng.below(8) {
      touch.time += rng.below(150) * 1ms
      frame = touch.time + rng.below(2) * 50ms
      left = List.filled_by(rng.below(6), _ => Verb.all[rng.below(Verb.all.size)])
      calm.advance(frame)
      change(edit busy, frame.ms(), with_left(left))
      expect seen(edit busy) == seen(edit calm)

      if calm.gesture() == :swiping {
        touch.x += i32(rng.below(200) - 130)
      } else if report == 1 {
        touch.x -= i32(rng.below(200))
      }

      calm.touch_move(touch)
      busy.touch_move(touch)
    }

    expect busy.touch_up(touch) == calm.touch_up(touch) and seen(edit busy) == seen(edit calm)
    runs += calm.flush().size
  }

  expect runs >= 20
}

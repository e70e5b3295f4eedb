// The rules about what a finger can do.
part of proved

// What came of lifting a finger.
pub data Ending {
  ran: Command<Int, Int>?,  // The touched row's command.
  opened: OpenRow<Int>?,

  // How its row looked where it lifted. It's none if the list had let go of the finger.
  shown: RowView<Int, Int>?,
  pressed: Command<Int, Int>?,  // The command of the button that it landed on.
}

// One whole drag, from `first` to `last`, that lands on the row with this key. Any calls at all can
// come in between, apart from that finger's landing or lifting again, which would be another drag.
pub fn one_drag(edit list: Inbox, key: Int, first: Touch, between: [Call], last: Touch) -> Ending {
  require last.finger == first.finger
  proved require every call in between { not lands_or_lifts(call, first.finger) }

  spec settings = old list.settings
  spec was_idle = (old list).gesture() == :idle
  spec listed = (old list).listing.rows.get(key)
  spec landed_on = advanced(old list, first.time).view(key)
  spec sideways = (Int(last.x) - first.x).abs()

  // Its action goes to the row first touched, and it can only open that row. groups.stet says which
  // other rows the action reaches.
  claim if result.ran is some(command) { command.key == key and result.shown is not none }
  claim if result.opened is some(open) { open.key == key }

  // A tap runs the button that it landed on, if there was one and that side still has it, and
  // nothing else. If it's handled too late to tell which that was, it runs nothing.
  spec is_tap = is_a_tap(first, between, last, settings)
  spec is_too_late = (old list).has_moved_since(first.time)
  claim if is_tap and is_too_late { result.ran is none }
  claim if is_tap and not is_too_late and result.shown is not none {
    listed is some(row)
      and landed_on is some(view)
      and presses(view, row, old list.open, first.x, result.pressed)
      and result.ran == if_side_has(list, (old list).open?.side, result.pressed)
  }

  // A swipe only runs the main action that it's showing, as that's listed when the finger lifts.
  // changes.stet says when it can run one that has replaced another.
  claim if not is_tap and result.ran is some(command) {
    list.listing.rows.get(key) is some(row)
      and result.shown is some(view)
      and swipe_may_run(view, row, command)
  }

  // And it has to have drawn the row out past its buttons, on a side with room for the threshold.
  claim if not is_tap and result.ran is not none {
    list.listing.rows.get(key) is some(row)
      and result.shown is some(view)
      and is_drawn_out(view, row, settings)
  }

  // No other row stays open, unless another finger had a turn.
  spec is_alone = was_idle and between.all(call => call is not :touch_up(_))
  claim if is_alone and list.open is some(open) { open.key == key }

  // If it's mostly vertical, it opens nothing and runs nothing. That takes any two of its points
  // that are as far apart in height as it ends up sideways.
  spec path = [Call.touch_move(first)] + between + [Call.touch_move(last)]
  claim if not is_tap and (result.ran is not none or result.opened is not none) {
    every low in path {
      every high in path { y_of(low, first) - y_of(high, first) < sideways }
    }
  }

  land(edit list, key, first)
  carry_on(edit list, first, between, first.time)
  lift(edit list, last)
}

// The same drag, if it's a tap and a frame of any later time is handled ahead of it.
pub fn late_tap(
  edit list: Inbox,
  frame: Duration,
  key: Int,
  first: Touch,
  between: [Call],
  last: Touch,
) -> Ending {
  require list.now <= first.time <= frame and last.finger == first.finger
  proved require every call in between { not lands_or_lifts(call, first.finger) }
  proved require is_a_tap(first, between, last, list.settings)

  // It only runs the button that was under the finger when it landed. If the rows had had time to
  // stop by then, it does run it, if that side still has it.
  spec had_stopped =
    (old list).gesture() != :swiping and first.time >= old list.now + old list.settings.animation
  claim if result.ran is not none or (had_stopped and result.shown is not none) {
    (old list).listing.rows.get(key) is some(row)
      and advanced(old list, first.time).view(key) is some(seen)
      and presses(seen, row, old list.open, first.x, result.pressed)
      and result.ran == if_side_has(list, (old list).open?.side, result.pressed)
  }

  list.advance(frame)
  one_drag(edit list, key, first, between, last)
}

// The same drag, if it leaves the slop. This returns whether it ran anything destructive. `moment`
// is any time at all, and the claims go by the finger's own stamps, however late the frames are.
pub fn swipe_destroys(
  edit list: Inbox,
  key: Int,
  first: Touch,
  between: [Call],
  last: Touch,
  moment: Duration,
) -> Bool {
  require last.finger == first.finger
  proved require every call in between { not lands_or_lifts(call, first.finger) }
  proved require not is_a_tap(first, between, last, list.settings)

  spec settings = old list.settings

  // A quick flick destroys nothing, however far it goes and however long the finger rested first.
  claim if rests_until(between, first, moment, settings)
      and ends_within(between, first, moment, settings.flick_time)
      and last.time - moment < settings.flick_time
      and settings.flick_time > 0s {
    not result
  }

  // Nor does a swipe that's shorter than `hold`, whatever `flick_time` is.
  spec is_short =
    ends_within(between, first, moment, settings.hold) and last.time - moment < settings.hold
  claim if is_short and rests_until(between, first, moment, settings) { not result }

  // However slow it is, a swipe on a shut row has to be far enough across for its last `hold`.
  claim if (old list).gesture() == :idle
      and (old list).is_shut(key)
      and (old list).listing.rows.get(key) is some(row)
      and result {
    not (is_short and falls_short_until(between, first, moment, row.width, settings))
      and goes_sideways(
        :touch_move(last),
        first,
        far_enough(row.width, settings) - settings.hysteresis,
      )
  }

  land(edit list, key, first)
  carry_on(edit list, first, between, moment)
  lift(edit list, last).ran is some(command) and command.effect != :harmless
}

// Whether the finger stays inside the slop from its landing to its lift.
spec fn is_a_tap(first: Touch, between: [Call], last: Touch, settings: Settings) -> Bool {
  not leaves(:touch_move(last), first, settings.slop)
    and not between.any(call => leaves(call, first, settings.slop))
}

// Whether the finger stays inside the slop until this moment.
spec fn rests_until(calls: [Call], first: Touch, moment: Duration, settings: Settings) -> Bool {
  moment <= first.time
    or calls.all(call => not leaves(call, first, settings.slop) or is_from(call, first, moment))
}

// Whether every report comes less than `length` after this moment.
spec fn ends_within(calls: [Call], first: Touch, moment: Duration, length: Duration) -> Bool {
  calls.all(call => not (report(call, first) is some(touch) and touch.time - moment >= length))
}

// Whether the finger gets far enough no sooner than this moment, or is more than the hysteresis
// short of that afterward.
spec fn falls_short_until(
  calls: [Call],
  first: Touch,
  moment: Duration,
  width: Int,
  settings: Settings,
) -> Bool {
  far = far_enough(width, settings)
  calls.all(call => not goes_sideways(call, first, far) or is_from(call, first, moment))
    or calls.any(
      call => is_from(call, first, moment)
        and not goes_sideways(call, first, far - settings.hysteresis)
    )
}

// How far a finger has to go to take a shut row `threshold_percent` of the way across.
spec fn far_enough(width: Int, settings: Settings) -> Int {
  width * settings.threshold_percent / 100 + settings.slop
}

// Where the call moves the first touch's finger, if it does.
spec fn report(call: Call, first: Touch) -> Touch? {
  if call is :touch_move(touch) and touch.finger == first.finger { touch } else { none }
}

spec fn is_from(call: Call, first: Touch, moment: Duration) -> Bool {
  report(call, first) is some(touch) and touch.time >= moment
}

spec fn goes_sideways(call: Call, first: Touch, distance: Int) -> Bool {
  report(call, first) is some(touch) and (Int(touch.x) - first.x).abs() >= distance
}

spec fn lands_or_lifts(call: Call, finger: Int) -> Bool {
  match call {
    :touch_down(_, touch) | :touch_up(touch) => touch.finger == finger
    else => false
  }
}

// A call that isn't a report of the finger counts as its landing.
spec fn y_of(call: Call, first: Touch) -> Int { (report(call, first) else first).y }

// Whether the call takes the finger at least this far up or down.
spec fn goes_up_or_down(call: Call, first: Touch, height: Int) -> Bool {
  report(call, first) is some(touch) and (Int(touch.y) - first.y).abs() >= height
}

spec fn leaves(call: Call, first: Touch, slop: Int) -> Bool {
  goes_sideways(call, first, slop + 1) or goes_up_or_down(call, first, slop + 1)
}

// Whether this is what a tap at x should run: the button there, if the row is open on that side.
spec fn presses(
  view: RowView<Int, Int>,
  row: Row<Int, Int>,
  open: OpenRow<Int>?,
  x: Int,
  ran: Command<Int, Int>?,
) -> Bool {
  opaque

  actions = if view.offset > 0 { row.left } else { row.right }
  is_open = open?.key == row.key and (open?.side == :left) == (view.offset > 0)
  if ran is some(command) {
    is_open and any index, button in view.buttons {
      button.x <= x < button.x + button.width
        and button.action == command.action
        and actions.get(index)?.effect == command.effect
    }
  } else {
    not is_open or every button in view.buttons { not (button.x <= x < button.x + button.width) }
  }
}

// The command, if its row has that action on this side.
spec fn if_side_has(list: Inbox, side: Side?, pressed: Command<Int, Int>?) -> Command<Int, Int>? {
  command = try pressed
  row = try list.listing.rows.get(command.key)
  actions = if side == :left { row.left } else { row.right }
  if actions.any(own => own.id == command.action and own.effect == command.effect) {
    command
  } else {
    none
  }
}

// Whether a swipe may run this command, given how its row looks.
spec fn swipe_may_run(
  view: RowView<Int, Int>,
  row: Row<Int, Int>,
  command: Command<Int, Int>,
) -> Bool {
  opaque

  actions = if view.offset > 0 { row.left } else { row.right }
  view.offset != 0
    and actions.first() is some(main)
    and command.action == main.id
    and command.effect == main.effect
    and not main.needs_tap
    and (view.is_armed or main.effect == :harmless)
}

spec fn is_drawn_out(view: RowView<Int, Int>, row: Row<Int, Int>, settings: Settings) -> Bool {
  opaque

  actions = if view.offset > 0 { row.left } else { row.right }
  buttons = actions.sum(action => action.width)
  view.offset.abs() > buttons and buttons + 2 * settings.hysteresis <= row.width
}

fn advanced(list: Inbox, time: Duration) -> Inbox {
  var later = list
  later.advance(time)
  later
}

// While one finger is being followed, another one's reports only tell the time. That may end a
// long press, after which the first finger is no longer followed.
pub fn second_finger(edit list: Inbox, call: Call) -> ProofOnly<Bool> {
  claim result

  touch = match call {
    :touch_down(_, touch) | :touch_move(touch) | :touch_up(touch) | :touch_cancel(touch) => touch
    else => return proof_only(true)
  }

  var undisturbed = copy list
  undisturbed.advance(touch.time)
  is_second = undisturbed.drag is some(held) and held.first.finger != touch.finger
  _ = make_call(edit list, call)
  proof_only(not is_second or identical(list, undisturbed))
}

// The rules about what a finger can do.
part of proved

// What came of lifting a finger.
pub data Ending {
  ran: Command<Int, Int>?,
  opened: OpenRow<Int>?,

  // How its row looked where it lifted. It's none if the list had let go of the finger.
  shown: RowView<Int, Int>?,
}

// One whole drag, from `first` to `last`, that lands on the row with this key. Any calls at all can
// come in between, apart from that finger's landing or lifting again, which would be another drag.
pub fn one_drag(edit list: Inbox, key: Int, first: Touch, between: [Call], last: Touch) -> Ending {
  require last.finger == first.finger
  proved require every call in between { not lands_or_lifts(call, first.finger) }

  spec settings = old list.settings
  spec was_idle = (old list).gesture() == :idle
  spec listed = (old list).rows.get(key)
  spec landed_on = advanced(old list, first.time).view(key)
  spec sideways = (Int(last.x) - first.x).abs()

  // It can only act on the row first touched, or open that row.
  claim if result.ran is some(command) { command.key == key and result.shown is not none }
  claim if result.opened is some(open) { open.key == key }

  // A tap runs the button that it landed on, if there was one, and nothing else.
  spec is_tap = not leaves(:touch_move(last), first, settings.slop)
    and not between.any(call => leaves(call, first, settings.slop))
  claim if is_tap and was_idle and result.shown is not none {
    listed is some(row)
      and landed_on is some(view)
      and presses(view, row, old list.open, first.x, result.ran)
  }

  // A swipe only runs the main action that it's showing, as that was when the finger landed.
  claim if not is_tap and result.ran is some(command) {
    listed is some(row) and result.shown is some(view) and offers(view, row, command)
  }

  // No other row stays open, unless another finger had a turn.
  spec is_alone = was_idle and between.all(call => call is not :touch_up(_))
  claim if is_alone and list.open is some(open) { open.key == key }

  // If it's mostly vertical, it opens nothing and runs nothing.
  spec height = max(sideways, settings.slop + 1)
  claim if strays(:touch_move(last), first, height)
      or between.any(call => strays(call, first, height)) {
    result.ran is none and result.opened is none
  }

  // If it's a quick flick, it destroys nothing, however far it goes and however late the frames
  // are.
  spec limit = first.time + settings.hold
  claim if sideways > settings.slop
      and last.time < limit
      and between.all(call => is_before(call, first.finger, limit)) {
    not destroys(result)
  }

  land(edit list, key, first)
  carry_on(edit list, first, between)
  lift(edit list, last)
}

spec fn destroys(ending: Ending) -> Bool {
  ending.ran is some(command) and command.effect != :harmless
}

spec fn lands_or_lifts(call: Call, finger: Int) -> Bool {
  match call {
    :touch_down(_, touch) | :touch_up(touch) => touch.finger == finger
    else => false
  }
}

// Whether the call takes the first touch's finger at least this far up or down.
spec fn strays(call: Call, first: Touch, height: Int) -> Bool {
  call is :touch_move(touch)
    and touch.finger == first.finger
    and (Int(touch.y) - first.y).abs() >= height
}

// Whether the call takes the first touch's finger out of the slop.
spec fn leaves(call: Call, first: Touch, slop: Int) -> Bool {
  call is :touch_move(touch)
    and touch.finger == first.finger
    and max((Int(touch.x) - first.x).abs(), (Int(touch.y) - first.y).abs()) > slop
}

// Whether this is what a tap at x should run: the button there, if the row is open on that side.
spec fn presses(
  view: RowView<Int, Int>,
  row: Row<Int, Int>,
  open: OpenRow<Int>?,
  x: Int,
  ran: Command<Int, Int>?,
) -> Bool {
  opaque

  actions = if view.offset > 0 { row.left } else { row.right }
  is_open = open?.key == row.key and (open?.side == :left) == (view.offset > 0)
  if ran is some(command) {
    is_open and any index, button in view.buttons {
      button.x <= x < button.x + button.width
        and button.action == command.action
        and actions.get(index)?.effect == command.effect
    }
  } else {
    not is_open or every button in view.buttons { not (button.x <= x < button.x + button.width) }
  }
}

// Whether a swipe may run this command, given how its row looks.
spec fn offers(view: RowView<Int, Int>, row: Row<Int, Int>, command: Command<Int, Int>) -> Bool {
  opaque

  actions = if view.offset > 0 { row.left } else { row.right }
  view.offset != 0
    and actions.first() is some(main)
    and command.action == main.id
    and command.effect == main.effect
    and not main.needs_tap
    and (view.is_armed or main.effect == :harmless)
}

fn advanced(list: Inbox, time: Duration) -> Inbox {
  var later = list
  later.advance(time)
  later
}

spec fn is_before(call: Call, finger: Int, limit: Duration) -> Bool {
  if call is :touch_move(touch) and touch.finger == finger { touch.time < limit } else { true }
}

// The list's drag, if it's this finger's.
spec fn followed(list: Inbox, finger: Int) -> Drag<Int, Int>? {
  if list.drag?.first.finger == finger { list.drag } else { none }
}

// What the drag would run if it turned out to be a tap.
spec fn tapped(held: Drag<Int, Int>) -> Command<Int, Int>? {
  :press(_, action) = held.tap else return none
  Command { key: held.row.key, action: action.id, effect: action.effect }
}

fn land(edit list: Inbox, key: Int, touch: Touch) {
  claim if (old list).drag is none and list.drag is some(held) {
    advanced(old list, touch.time).view(key) is some(view)
      and presses(view, held.row, old list.open, touch.x, tapped(held))
  }

  claim if (old list).drag is none and list.open is some(open) { open.key == key }
  claim if followed(list, touch.finger) is some(held) {
    held.row.key == key and has_just_landed(held, touch) and (old list).rows.get(key) == held.row
  }

  list.touch_down(key, touch)
}

// Makes the calls that come while the finger is down.
fn carry_on(edit list: Inbox, first: Touch, between: [Call]) {
  proved require every call in between { not lands_or_lifts(call, first.finger) }
  proved require if followed(list, first.finger) is some(held) { has_just_landed(held, first) }

  spec landed = followed(old list, first.finger)
  spec is_alone = between.all(call => call is not :touch_up(_))

  claim list.settings == old list.settings
  claim if is_alone { list.open is none or list.open == old list.open }
  claim if followed(list, first.finger) is some(held) {
    landed is some(start)
      and is_same_drag(held, start)
      and remembers(held, first, between, list.settings)
  }

  for done, call in between {
    invariant list.settings == old list.settings
    invariant if is_alone { list.open is none or list.open == old list.open }
    invariant if followed(list, first.finger) is some(held) {
      landed is some(start)
        and is_same_drag(held, start)
        and remembers(held, first, between[..done], list.settings)
    }

    if call is :touch_move(touch) and touch.finger == first.finger {
      move(edit list, touch)
    } else {
      interrupt(edit list, call, first.finger)
    }
  }
}

spec fn has_just_landed(held: Drag<Int, Int>, touch: Touch) -> Bool {
  held.first == touch and held.last == touch and held.drift == 0 and held.phase is :undecided
}

spec fn is_same_drag(held: Drag<Int, Int>, before: Drag<Int, Int>) -> Bool {
  identical(held.row, before.row) and identical(held.tap, before.tap) and held.first == before.first
}

// What a drag knows of the reports among these calls.
spec fn remembers(held: Drag<Int, Int>, first: Touch, calls: [Call], settings: Settings) -> Bool {
  limit = first.time + settings.hold
  (held.phase is :undecided) == (not calls.any(call => leaves(call, first, settings.slop)))
    and (held.phase is not :undecided or held.drift <= settings.slop)
    and (every call in calls { not strays(call, first, held.drift + 1) })
    and (held.last.time == first.time
      or held.last.time < limit
      or not calls.all(call => is_before(call, first.finger, limit)))
}

fn move(edit list: Inbox, touch: Touch) {
  claim if followed(old list, touch.finger) is some(before) {
    list.drag is some(held)
      and is_same_drag(held, before)
      and held.last.time == max(touch.time, before.last.time)
      and held.drift == max(before.drift, (Int(touch.y) - held.first.y).abs())
      and (held.phase is not :undecided or held.drift <= list.settings.slop)
      and (held.phase is :undecided) == stays_a_tap(before, touch, list.settings.slop)
  } else {
    identical(list.drag, old list.drag)
  }

  list.touch_move(touch)
}

spec fn stays_a_tap(held: Drag<Int, Int>, touch: Touch, slop: Int) -> Bool {
  held.phase is :undecided
    and held.drift <= slop
    and not leaves(:touch_move(touch), held.first, slop)
}

// A call that isn't a report of this finger can end its drag, but can't change it or start one.
fn interrupt(edit list: Inbox, call: Call, finger: Int) {
  proved require not lands_or_lifts(call, finger)
  require not (call is :touch_move(touch) and touch.finger == finger)

  claim followed(list, finger) is none or identical(list.drag, old list.drag)
  claim call is :touch_up(_) or list.open is none or list.open == old list.open
  claim list.settings == old list.settings

  _ = make(edit list, call)
}

fn lift(edit list: Inbox, touch: Touch) -> Ending {
  // The result is all that happened. So one action runs at most, and if it's a removal, it can be
  // undone for the whole grace period.
  claim if result.ran is some(command) {
    adds(old list.outbox, list.outbox, command, list.now + list.settings.grace)
  } else {
    identical(list.outbox, old list.outbox)
  }

  claim if result.ran is not none or result.opened is not none {
    followed(old list, touch.finger) is some(held)
      and (result.ran?.key else held.row.key) == held.row.key
      and (result.opened?.key else held.row.key) == held.row.key
      and max(held.drift, (Int(touch.y) - held.first.y).abs())
        < max((Int(touch.x) - held.first.x).abs(), list.settings.slop + 1)
  }

  claim result.opened == if list.open == old list.open { none } else { list.open }

  claim if followed(old list, touch.finger) is some(held) {
    result.shown is some(view)
      and if stays_a_tap(held, touch, list.settings.slop) {
        result.ran == tapped(held)
      } else {
        if result.ran is some(command) { offers(view, held.row, command) }
      }
  } else {
    result.shown is none
  }

  before = copy list
  list.touch_up(touch)
  opened = if list.open == before.open { none } else { list.open }
  if before.drag is some(held) and held.first.finger == touch.finger {
    ran = newest(before.outbox, list.outbox, held.row.key)
    prove if ran is some(command) {
      adds(before.outbox, list.outbox, command, list.now + list.settings.grace)
    }

    Ending { ran, opened, shown: moved(before, touch).view(held.row.key) }
  } else {
    Ending { ran: none, opened, shown: none }
  }
}

fn moved(list: Inbox, touch: Touch) -> Inbox {
  var later = list
  later.touch_move(touch)
  later
}

// The action that has been added, if it's this row's removal or isn't a removal.
fn newest(before: Outbox<Int, Int>, after: Outbox<Int, Int>, key: Int) -> Command<Int, Int>? {
  removal = after.pending.get(key) else return after.ready.get(before.ready.size)
  Command { key, action: removal.action, effect: :removal }
}

// Whether this command has been added, and nothing else has changed.
spec fn adds(
  before: Outbox<Int, Int>,
  after: Outbox<Int, Int>,
  command: Command<Int, Int>,
  deadline: Duration,
) -> Bool {
  opaque

  if command.effect is :removal {
    after.ready == before.ready
      and not before.pending.has(command.key)
      and after.pending.get(command.key)
        == Removal { key: command.key, action: command.action, deadline }
      and every other: Int {
        other == command.key or after.pending.get(other) == before.pending.get(other)
      }
  } else {
    after.ready == before.ready + [command] and identical(after.pending, before.pending)
  }
}

// While one finger is being followed, another one's reports only tell the time.
pub fn second_finger(edit list: Inbox, call: Call) -> ProofOnly<Bool> {
  claim result

  touch = match call {
    :touch_down(_, touch) | :touch_move(touch) | :touch_up(touch) | :touch_cancel(touch) => touch
    else => return proof_only(true)
  }

  var undisturbed = copy list
  undisturbed.advance(touch.time)
  is_second = list.drag is some(held) and held.first.finger != touch.finger
  _ = make(edit list, call)
  proof_only(not is_second or identical(list, undisturbed))
}

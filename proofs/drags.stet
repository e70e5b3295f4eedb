// The rules about what a finger can do.
part of proved

// What came of lifting a finger.
pub data Ending { ran: Command<Int, Int>?, opened: OpenRow<Int>? }

// One whole drag, from `first` to `last`, that lands on the row with this key. Any calls at all can
// come in between, apart from that finger's landing or lifting again, which would be another drag.
pub fn one_drag(edit list: Inbox, key: Int, first: Touch, between: [Call], last: Touch) -> Ending {
  require last.finger == first.finger
  proved require every call in between { not lands_or_lifts(call, first.finger) }

  spec settings = old list.settings
  spec sideways = (Int(last.x) - first.x).abs()

  // It can only act on the row first touched, or open that row.
  claim if result.ran is some(command) { command.key == key }
  claim if result.opened is some(open) { open.key == key }

  // No other row stays open, unless another finger had a turn.
  spec is_alone = (old list).gesture() == :idle and between.all(call => call is not :touch_up(_))
  claim if is_alone and list.open is some(open) { open.key == key }

  // If it's mostly vertical, it opens nothing and runs nothing.
  spec height = max(sideways, settings.slop + 1)
  claim if strays(:touch_move(last), first, height)
      or between.any(call => strays(call, first, height)) {
    result.ran is none and result.opened is none
  }

  // If it's a quick flick, it destroys nothing, however far it goes and however late the frames
  // are.
  spec limit = first.time + settings.hold
  claim if sideways > settings.slop
      and last.time < limit
      and between.all(call => is_before(call, first.finger, limit)) {
    not destroys(result)
  }

  land(edit list, key, first)
  for done, call in between {
    invariant list.settings == settings
    invariant if is_alone and list.open is some(open) { open.key == key }
    invariant if followed(list, first.finger) is some(held) {
      held.row.key == key
        and held.first == first
        and (held.phase is not :undecided or held.drift <= settings.slop)
        and (held.drift >= height or not between[..done].any(past => strays(past, first, height)))
        and (held.last.time == first.time
          or held.last.time < limit
          or not between[..done].all(past => is_before(past, first.finger, limit)))
    }

    if call is :touch_move(touch) and touch.finger == first.finger {
      move(edit list, touch)
    } else {
      interrupt(edit list, call, first.finger)
    }
  }

  lift(edit list, last)
}

spec fn destroys(ending: Ending) -> Bool {
  ending.ran is some(command) and command.effect != :harmless
}

spec fn lands_or_lifts(call: Call, finger: Int) -> Bool {
  match call {
    :touch_down(_, touch) | :touch_up(touch) => touch.finger == finger
    else => false
  }
}

// Whether the call takes the first touch's finger at least this far up or down.
spec fn strays(call: Call, first: Touch, height: Int) -> Bool {
  call is :touch_move(touch)
    and touch.finger == first.finger
    and (Int(touch.y) - first.y).abs() >= height
}

spec fn is_before(call: Call, finger: Int, limit: Duration) -> Bool {
  if call is :touch_move(touch) and touch.finger == finger { touch.time < limit } else { true }
}

// The list's drag, if it's this finger's.
spec fn followed(list: Inbox, finger: Int) -> Drag<Int, Int>? {
  if list.drag?.first.finger == finger { list.drag } else { none }
}

fn land(edit list: Inbox, key: Int, touch: Touch) {
  claim if (old list).drag is none and list.open is some(open) { open.key == key }
  claim if followed(list, touch.finger) is some(held) {
    held.row.key == key and held.first == touch and held.last == touch and held.drift == 0
  }

  list.touch_down(key, touch)
}

fn move(edit list: Inbox, touch: Touch) {
  claim if followed(old list, touch.finger) is some(before) {
    list.drag is some(held)
      and held.row == before.row
      and held.first == before.first
      and held.last.time == max(touch.time, before.last.time)
      and held.drift == max(before.drift, (Int(touch.y) - held.first.y).abs())
      and (held.phase is not :undecided or held.drift <= list.settings.slop)
  } else {
    identical(list.drag, old list.drag)
  }

  list.touch_move(touch)
}

// A call that isn't a report of this finger can end its drag, but can't change it or start one.
fn interrupt(edit list: Inbox, call: Call, finger: Int) {
  proved require not lands_or_lifts(call, finger)
  require not (call is :touch_move(touch) and touch.finger == finger)

  claim followed(list, finger) is none or identical(list.drag, old list.drag)
  claim call is :touch_up(_) or list.open is none or list.open == old list.open
  claim list.settings == old list.settings

  _ = make(edit list, call)
}

fn lift(edit list: Inbox, touch: Touch) -> Ending {
  // The result is all that happened. So one action runs at most, and if it's a removal, it can be
  // undone for the whole grace period.
  claim if result.ran is some(command) {
    adds(old list.outbox, list.outbox, command, list.now + list.settings.grace)
  } else {
    identical(list.outbox, old list.outbox)
  }

  claim if result.ran is not none or result.opened is not none {
    followed(old list, touch.finger) is some(held)
      and (result.ran?.key else held.row.key) == held.row.key
      and (result.opened?.key else held.row.key) == held.row.key
      and max(held.drift, (Int(touch.y) - held.first.y).abs())
        < max((Int(touch.x) - held.first.x).abs(), list.settings.slop + 1)
  }

  claim result.opened == if list.open == old list.open { none } else { list.open }

  before = copy list
  list.touch_up(touch)
  Ending {
    ran: if before.drag is some(held) {
      newest(before.outbox, list.outbox, held.row.key)
    } else {
      none
    },
    opened: if list.open == before.open { none } else { list.open },
  }
}

// The action that has been added, if it's this row's removal or isn't a removal.
fn newest(before: Outbox<Int, Int>, after: Outbox<Int, Int>, key: Int) -> Command<Int, Int>? {
  removal = after.pending.get(key) else return after.ready.get(before.ready.size)
  Command { key, action: removal.action, effect: :removal }
}

// Whether this command has been added, and nothing else has changed.
spec fn adds(
  before: Outbox<Int, Int>,
  after: Outbox<Int, Int>,
  command: Command<Int, Int>,
  deadline: Duration,
) -> Bool {
  if command.effect is :removal {
    after.ready == before.ready
      and not before.pending.has(command.key)
      and after.pending.get(command.key)
        == Removal { key: command.key, action: command.action, deadline }
      and every other: Int {
        other == command.key or after.pending.get(other) == before.pending.get(other)
      }
  } else {
    after.ready == before.ready + [command] and identical(after.pending, before.pending)
  }
}

// While one finger is being followed, another one's reports only tell the time.
pub fn second_finger(edit list: Inbox, call: Call) -> ProofOnly<Bool> {
  claim result

  touch = match call {
    :touch_down(_, touch) | :touch_move(touch) | :touch_up(touch) | :touch_cancel(touch) => touch
    else => return proof_only(true)
  }

  var undisturbed = copy list
  undisturbed.advance(touch.time)
  is_second = list.drag is some(held) and held.first.finger != touch.finger
  _ = make(edit list, call)
  proof_only(not is_second or identical(list, undisturbed))
}

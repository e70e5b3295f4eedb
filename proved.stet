// The rules that span several calls. Each function makes those calls on any list at all, and its
// claims say what comes of them. This file has no "pub module" line, so users can't import it.

// This covers the whole package. In swipe.stet it would make a user's release fail, since that
// doesn't use SwipeList's claims to rule out the guards for the user's own key type.
must only panic explicitly

part proofs/views

import ./swipe { Command, Row, RowView, SwipeList, Touch }

type Inbox = SwipeList<Int, Int>

// Every call that changes a list.
pub type Call =
  | set_rows(List<Row<Int, Int>>)
  | advance(Duration)
  | touch_down(Int, Touch)
  | touch_move(Touch)
  | touch_up(Touch)
  | touch_cancel(Touch)
  | close(Duration)
  | perform(Int, Int, Duration)
  | undo(Int, Duration)
  | restore(Int, Duration)
  | take_cues
  | take_commands
  | flush

// What came of one call: the row whose removal it undid, and the commands that it returned.
data Outcome { undone: Int? = none, commands: List<Command<Int, Int>> = [] }

fn deliveries(commands: [Command<Int, Int>], key: Int) -> Int {
  commands.count(command => command.effect == :removal and command.key == key)
}

spec fn time_of(call: Call) -> Duration? {
  match call {
    :advance(time) | :close(time) | :perform(_, _, time) | :undo(_, time) | :restore(_, time) =>
      time
    :touch_down(_, touch) | :touch_move(touch) | :touch_up(touch) | :touch_cancel(touch) =>
      touch.time
    :set_rows(_) | :take_cues | :take_commands | :flush => none
  }
}

fn make(edit list: Inbox, call: Call) -> Outcome {
  // A removal stays just as it is until it's undone in time, or delivered when it's due.
  claim every key: Int {
    times = deliveries(result.commands, key)
    after = list.outbox.pending.get(key)
    if (old list).outbox.pending.get(key) is some(removal) {
      is_due = removal.deadline <= list.now
      is_delivered = call is :flush or (call is :take_commands and is_due)
      is_undone = call is :undo(undone, _) and undone == key and not is_due
      times == (if is_delivered { 1 } else { 0 })
        and (result.undone == key) == is_undone
        and after == if is_delivered or is_undone { none } else { some(removal) }
    } else {
      times == 0 and result.undone != key
    }
  }

  // The list's clock, which deadlines go by, is the latest time that it has been told.
  claim list.now == max(old list.now, time_of(call) else old list.now)

  // What's delivered is the action that was chosen.
  claim every command in result.commands {
    if command.effect == :removal {
      (old list).outbox.pending.get(command.key)?.action == command.action
    }
  }

  match call {
    :set_rows(rows) => list.set_rows(rows) catch _ {}
    :advance(time) => list.advance(time)
    :touch_down(key, touch) => list.touch_down(key, touch)
    :touch_move(touch) => list.touch_move(touch)
    :touch_up(touch) => list.touch_up(touch)
    :touch_cancel(touch) => list.touch_cancel(touch)
    :close(time) => list.close(time)
    :perform(key, id, time) => list.perform(key, id, time)
    :undo(key, time) => if list.undo(key, time) { return Outcome { undone: key } }
    :restore(key, time) => list.restore(key, time)
    :take_cues => _ = list.take_cues()
    :take_commands => return Outcome { commands: list.take_commands() }
    :flush => return Outcome { commands: list.flush() }
  }

  Outcome {}
}

pub data Tally { begun: Int = 0, undone: Int = 0, delivered: Int = 0 }

// Over any session that ends with a flush, a row's removals are each undone or delivered, once.
pub fn removals_add_up(edit list: Inbox, key: Int, calls: [Call]) -> Tally {
  claim result.begun == result.undone + result.delivered

  var tally = Tally { begun: pending_count(list, key) }
  for call in calls {
    invariant tally.begun == tally.undone + tally.delivered + pending_count(list, key)

    before = pending_count(list, key)
    outcome = make(edit list, call)
    if pending_count(list, key) > before { tally.begun += 1 }
    if outcome.undone == key { tally.undone += 1 }
    tally.delivered += deliveries(outcome.commands, key)
  }

  tally.delivered += deliveries(make(edit list, :flush).commands, key)
  tally
}

fn pending_count(list: Inbox, key: Int) -> Int {
  if list.outbox.pending.has(key) { 1 } else { 0 }
}

// What can happen between a finger's landing and its lifting.
pub type Meanwhile = move(Touch) | frame(Duration) | relist(List<Row<Int, Int>>)

// One whole drag, from `first` to `last`, that lands on the row with this key.
pub fn one_drag(edit list: Inbox, key: Int, first: Touch, between: [Meanwhile], last: Touch) {
  require list.gesture() == :idle and last.finger == first.finger

  spec settings = old list.settings
  spec before = old list.outbox
  spec sideways = (Int(last.x) - first.x).abs()

  // It runs one action at most, and that's on the row first touched. No other row opens.
  claim list.outbox.ready == before.ready or adds_ready(before.ready, list.outbox.ready, key)
  claim list.outbox.ready == before.ready or identical(list.outbox.pending, before.pending)
  claim every other: Int {
    other == key or list.outbox.pending.get(other) == before.pending.get(other)
  }

  claim if list.open is some(open) { open.key == key }

  // A removal that it begins can be undone for the whole grace period.
  claim if list.outbox.pending.get(key) is some(removal) and not before.pending.has(key) {
    removal.deadline == list.now + settings.grace and list.now >= last.time
  }

  // If it's mostly vertical, it opens nothing and runs nothing.
  spec height = max(sideways, settings.slop + 1)
  claim if strays(:move(last), first, height)
      or between.any(event => strays(event, first, height)) {
    identical(list.outbox, before) and (list.open is none or list.open == old list.open)
  }

  // If it's a quick flick, it destroys nothing, however far it goes and however late the frames
  // are.
  spec limit = first.time + settings.hold
  claim if sideways > settings.slop
      and last.time < limit
      and between.all(event => is_before(event, limit)) {
    identical(list.outbox.pending, before.pending)
      and (list.outbox.ready == before.ready or list.outbox.ready.last()?.effect == :harmless)
  }

  list.touch_down(key, first)
  for done, event in between {
    invariant identical(list.outbox, before) and list.settings == settings
    invariant list.open is none or (list.open == old list.open and list.open?.key == key)
    invariant if list.drag is some(held) {
      held.row.key == key
        and held.first == first
        and (held.phase is not :undecided or held.drift <= settings.slop)
        and (held.drift >= height or not between[..done].any(past => strays(past, first, height)))
        and (held.last.time == first.time
          or held.last.time < limit
          or not between[..done].all(past => is_before(past, limit)))
    }

    match event {
      :move(touch) => list.touch_move(touch)
      :frame(time) => list.advance(time)
      :relist(rows) => list.set_rows(rows) catch _ {}
    }
  }

  list.touch_up(last)
}

spec fn adds_ready(before: [Command<Int, Int>], after: [Command<Int, Int>], key: Int) -> Bool {
  after.last() is some(command) and command.key == key and after == before + [command]
}

// Whether the event takes the first touch's finger at least this far up or down.
spec fn strays(event: Meanwhile, first: Touch, height: Int) -> Bool {
  event is :move(touch)
    and touch.finger == first.finger
    and (Int(touch.y) - first.y).abs() >= height
}

spec fn is_before(event: Meanwhile, limit: Duration) -> Bool {
  if event is :move(touch) { touch.time < limit } else { true }
}

// The rules that span several calls. Each function makes those calls on any list at all, and its
// claims say what comes of them. This file has no "pub module" line, so users can't import it.

// This covers the whole package. In swipe.stet it would make a user's release fail, since that
// doesn't use SwipeList's claims to rule out the guards for the user's own key type.
must only panic explicitly

part proofs/changes, proofs/drags, proofs/drag_steps, proofs/groups, proofs/views

import ./src/drag { Drag, Swipe }
import ./src/outbox { Outbox, added_keys, adds }
import ./swipe { Command, OpenRow, Removal, Row, RowView, Settings, Side, SwipeList, Touch, chosen }

type Inbox = SwipeList<Int, Int>

// Every call that changes a list.
pub type Call =
  | set_rows(List<Row<Int, Int>>)
  | advance(Duration)
  | touch_down(Int, Touch)
  | touch_move(Touch)
  | touch_up(Touch)
  | touch_cancel(Touch)
  | close(Duration)
  | perform(Int, Int, Duration)
  | undo(Int, Duration)
  | restore(Int, Duration)
  | select(Int)
  | deselect(Int)
  | clear_selection
  | take_cues
  | take_commands
  | flush

// What came of one call: the rows whose removal it undid, and the commands that it returned.
data Outcome { undone: List<Int> = [], commands: List<Command<Int, Int>> = [] }

fn deliveries(commands: [Command<Int, Int>], key: Int) -> Int {
  commands.count(command => command.effect == :removal and command.key == key)
}

spec fn time_of(call: Call) -> Duration? {
  match call {
    :advance(time) | :close(time) | :perform(_, _, time) | :undo(_, time) | :restore(_, time) =>
      time
    :touch_down(_, touch) | :touch_move(touch) | :touch_up(touch) | :touch_cancel(touch) =>
      touch.time
    :set_rows(_) | :take_cues | :take_commands | :flush => none
    :select(_) | :deselect(_) | :clear_selection => none
  }
}

// Whether the row is still collapsed, though its removal is no longer waiting.
spec fn is_spent(list: Inbox, key: Int) -> Bool {
  list.is_removed(key) and not list.outbox.pending.has(key)
}

// Makes any one call. Its claims say what a call can do to the removals, the commands and the
// clock.
fn make_call(edit list: Inbox, call: Call) -> Outcome {
  // A removal stays just as it is until it's undone in time, or delivered when it's due. An undo
  // goes by its own time, and a delivery by the list's.
  claim every key: Int {
    times = deliveries(result.commands, key)
    after = list.outbox.removal_of(key)
    if (old list).outbox.removal_of(key) is some(removal) {
      is_due = removal.deadline <= list.now
      is_delivered = call is :flush or (call is :take_commands and is_due)
      is_undone =
        call is :undo(undone, time) and removal.keys.has(undone) and time < removal.deadline
      times == (if is_delivered { 1 } else { 0 })
        and result.undone.has(key) == is_undone
        and after == if is_delivered or is_undone { none } else { some(removal) }
    } else {
      times == 0 and not result.undone.has(key)
    }
  }

  // The list's clock, which deadlines go by, is the latest time that it has been told.
  claim list.now == max(old list.now, time_of(call) else old list.now)

  // What's delivered is the action that was chosen.
  claim every command in result.commands {
    if command.effect == :removal {
      (old list).outbox.removal_of(command.key)?.action == command.action
    }
  }

  // Any other action is handed over once, at the next chance. Only a lift or `perform` adds one.
  claim if call is :take_commands | :flush {
    result.commands.filter(command => command.effect != :removal) == (old list).outbox.ready
      and list.outbox.ready.is_empty()
  } else {
    call is :touch_up(_) | :perform(_, _, _) or list.outbox.ready == (old list).outbox.ready
  }

  // Nor does any other call begin a removal.
  claim every key: Int {
    if list.outbox.pending.has(key) and not (old list).outbox.pending.has(key) {
      call is :touch_up(_) | :perform(_, _, _)
    }
  }

  // A delivered row stays removed for as long as it's listed, unless it's restored.
  claim every key: Int {
    is_delivered = is_spent(old list, key) or deliveries(result.commands, key) > 0
    is_restored = call is :restore(restored, _) and restored == key
    is_spent(list, key) == (is_delivered and list.listing.rows.has(key) and not is_restored)
  }

  // A removed row can't be removed again.
  claim every key: Int {
    if is_spent(old list, key) { not list.outbox.pending.has(key) }
  }

  // Only the caller drops a row.
  claim every key: Int {
    if (old list).listing.rows.has(key) and keeps_row(call, key) { list.listing.rows.has(key) }
  }

  match call {
    :set_rows(rows) => list.set_rows(rows) catch _ {}
    :advance(time) => list.advance(time)
    :touch_down(key, touch) => list.touch_down(key, touch)
    :touch_move(touch) => list.touch_move(touch)
    :touch_up(touch) => list.touch_up(touch)
    :touch_cancel(touch) => list.touch_cancel(touch)
    :close(time) => list.close(time)
    :perform(key, id, time) => list.perform(key, id, time)
    :undo(key, time) => {
      undone: List<Int> = if list.outbox.removal_of(key) is some(removal) {
        removal.keys.value
      } else {
        []
      }

      if list.undo(key, time) { return Outcome { undone } }
    }
    :restore(key, time) => list.restore(key, time)
    :select(key) => list.select(key)
    :deselect(key) => list.deselect(key)
    :clear_selection => list.clear_selection()
    :take_cues => _ = list.take_cues()
    :take_commands => return Outcome { commands: list.take_commands() }
    :flush => return Outcome { commands: list.flush() }
  }

  Outcome {}
}

pub data Tally { begun: Int = 0, undone: Int = 0, delivered: Int = 0 }

// Over any session that ends with a flush, a row's removals are each undone or delivered, once.
pub fn removals_add_up(edit list: Inbox, key: Int, calls: [Call]) -> Tally {
  claim result.begun == result.undone + result.delivered

  var tally = Tally { begun: pending_count(list, key) }
  for call in calls {
    invariant tally.begun == tally.undone + tally.delivered + pending_count(list, key)

    before = pending_count(list, key)
    outcome = make_call(edit list, call)
    if pending_count(list, key) > before { tally.begun += 1 }
    if outcome.undone.has(key) { tally.undone += 1 }
    tally.delivered += deliveries(outcome.commands, key)
  }

  tally.delivered += deliveries(make_call(edit list, :flush).commands, key)
  tally
}

// `removals_add_up` would count a second removal of the same row as another good one. So this says
// that a row that the caller goes on listing, and doesn't restore, is delivered once at most.
pub fn times_delivered(edit list: Inbox, key: Int, calls: [Call]) -> Int {
  require list.listing.rows.has(key)
  proved require every call in calls { keeps_row(call, key) }

  claim result <= if is_spent(old list, key) { 0 } else { 1 }

  var times = 0
  for call in calls {
    invariant list.listing.rows.has(key)
      and 0 <= times <= if is_spent(old list, key) { 0 } else { 1 }
    invariant is_spent(list, key) == (times > 0 or is_spent(old list, key))

    times += deliveries(make_call(edit list, call).commands, key)
  }

  times
}

spec fn keeps_row(call: Call, key: Int) -> Bool {
  match call {
    :set_rows(rows) => rows.any(row => row.key == key)
    :restore(restored, _) => restored != key
    else => true
  }
}

fn pending_count(list: Inbox, key: Int) -> Int {
  if list.outbox.pending.has(key) { 1 } else { 0 }
}

// The offers that a user sees are exactly the undos that would work if they were pressed now.
pub fn undo_as_offered(edit list: Inbox, key: Int) -> Bool {
  claim result == (old list).undo_offers().any(offer => offer.keys.has(key))

  list.undo(key, list.now)
}

pub proof fn offers_are_waiting(list: Inbox) {
  claim every offer in list.undo_offers() { list.outbox.removal_of(offer.key) == offer }
}

// `perform` runs just the action that it names, whenever a row that's still there has it. If that's
// a removal, it gets the whole grace period.
pub fn perform(edit list: Inbox, key: Int, id: Int, time: Duration) -> Bool {
  claim if (old list).listing.rows.get(key) is some(row) and not (old list).is_removed(key) {
    result == (row.left + row.right).any(action => action.id == id)
  } else {
    not result
  }

  claim if result {
    added_command(old list.outbox, list.outbox, key) is some(command)
      and command.key == key
      and command.action == id
      and (list.listing.rows[key].left + list.listing.rows[key].right).any(
        action => action.id == id and action.effect == command.effect
      )
      and adds(old list.outbox, list.outbox, command, list.now + list.settings.grace)
  } else {
    identical(list.outbox, old list.outbox)
  }

  list.perform(key, id, time)
}

// This row's command for the action that has been added, if that's its removal or isn't a removal.
fn added_command(
  before: Outbox<Int, Int>,
  after: Outbox<Int, Int>,
  key: Int,
) -> Command<Int, Int>? {
  claim every command: Command<Int, Int> {
    every deadline: Duration {
      if adds(before, after, command, deadline) and command.key == key { result == command }
    }
  }

  removal = after.removal_of(key)
    else return Command { ..try after.ready.get(before.ready.size), key }
  Command { key, action: removal.action, effect: :removal }
}

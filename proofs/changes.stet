// The rules about changing a row's actions while it's open, or a finger is on it.
part of proved

pub fn change_actions(edit list: Inbox, rows: [Row<Int, Int>], key: Int) {
  // Listing the rows again never opens a row or runs an action, and it leaves the waiting removals
  // as they are.
  claim list.open is none or list.open == old list.open
  claim identical(list.outbox, old list.outbox)

  // A row that keeps its width, and has actions on any side that's in use, stays open and held.
  claim if is_still_usable(old list, list, key) and (old list).open?.key == key {
    list.open == old list.open
  }

  claim if is_still_usable(old list, list, key)
      and old list.drag is some(was)
      and was.key() == key {
    list.drag is some(held) and held.is_as_far_as(was)
  }

  // One whose width changes closes, and loses its finger.
  claim if (old list).listing.rows.get(key)?.width != list.listing.rows.get(key)?.width {
    list.open?.key != key and list.drag?.key() != key
  }

  // So does one that's drawn aside over a side with no actions left.
  claim if (old list).view(key) is some(view)
      and view.offset != 0
      and list.listing.rows.get(key) is some(row)
      and (if view.offset > 0 { row.left } else { row.right }).is_empty() {
    list.open?.key != key and list.drag?.key() != key
  }

  list.set_rows(rows)
}

spec fn is_still_usable(list: Inbox, after: Inbox, key: Int) -> Bool {
  after.listing.rows.get(key) is some(row)
    and list.listing.rows.get(key)?.width == row.width
    and (not row.left.is_empty() or not uses_side(list, key, :left))
    and (not row.right.is_empty() or not uses_side(list, key, :right))
}

// Whether a row is open, drawn aside or being swiped on this side.
spec fn uses_side(list: Inbox, key: Int, side: Side) -> Bool {
  (list.open?.key == key and list.open?.side == side)
    or (list.view(key) is some(view) and view.offset * side.sign > 0)
    or (list.drag?.key() == key and swiped_side(list) == side)
}

spec fn swiped_side(list: Inbox) -> Side? {
  if list.drag is some(held) and held.phase is :swiping(swipe) { swipe.side } else { none }
}

// A whole tap that lands before the rows are listed again, but is handled afterward.
pub fn tap_before_change(
  edit list: Inbox,
  rows: [Row<Int, Int>],
  key: Int,
  first: Touch,
  between: [Call],
  last: Touch,
) -> Ending {
  require first.time < list.now and last.finger == first.finger
  proved require every call in between { not lands_or_lifts(call, first.finger) }
  proved require is_a_tap(first, between, last, list.settings)

  // It runs nothing if the open side's actions have changed.
  claim if succeeds and result.ran is not none {
    old list.open is some(open)
      and open.key == key
      and rows.any(
        row => row.key == key
          and row.actions(open.side) == (old list).listing.rows[key].actions(open.side)
      )
  }

  relist_after(edit list, rows, first.time)
  one_drag(edit list, key, first, between, last)
}

fn relist_after(edit list: Inbox, rows: [Row<Int, Int>], time: Duration) {
  require time < list.now

  claim list.settings == old list.settings
  claim if succeeds and list.open is some(open) and not list.has_moved_since(time) {
    old list.open == open
      and rows.any(
        row => row.key == open.key
          and row.actions(open.side) == (old list).listing.rows[open.key].actions(open.side)
      )
  }

  list.set_rows(rows)
}

// What came of the rest of a drag. `went_out` is whether any report that's stamped no earlier than
// the change took the finger further out on the side in question.
pub data Sequel { ending: Ending, went_out: Bool }

// The rows are listed again during a drag, which then goes on through any calls until it lifts.
pub fn swipe_after_change(
  edit list: Inbox,
  rows: [Row<Int, Int>],
  side: Side,
  between: [Call],
  last: Touch,
) -> Sequel {
  proved require every call in between { not lands_or_lifts(call, last.finger) }

  // If that side has a new main action, a swipe on it runs nothing unless the finger goes on to it.
  claim if succeeds
      and followed(old list, last.finger) is some(held)
      and held.phase is :swiping(_)
      and rows.all(row => row.key != held.key() or has_new_main(old list, row, side))
      and result.ending.ran is not none
      and result.ending.shown is some(view)
      and view.offset * side.sign > 0 {
    result.went_out
  }

  replace_main(edit list, rows, side, last.finger)
  finish_drag(edit list, side, list.now, between, last)
}

// A drag lands before the rows are listed again, but its landing is passed on afterward.
pub fn swipe_before_change(
  edit list: Inbox,
  rows: [Row<Int, Int>],
  side: Side,
  key: Int,
  first: Touch,
  between: [Call],
  last: Touch,
) -> Sequel {
  require first.time < list.now and last.finger == first.finger
  proved require every call in between { not lands_or_lifts(call, last.finger) }

  // The same goes for it. On a row that's open on its other side, it could be a tap on a button.
  claim if succeeds
      and ((old list).open?.side else side) == side
      and rows.all(row => row.key != key or has_new_main(old list, row, side))
      and result.ending.ran is not none
      and result.ending.shown is some(view)
      and view.offset * side.sign > 0 {
    result.went_out
  }

  land_late(edit list, rows, side, key, first)
  finish_drag(edit list, side, list.now, between, last)
}

fn land_late(edit list: Inbox, rows: [Row<Int, Int>], side: Side, key: Int, first: Touch) {
  require first.time < list.now

  claim list.now == old list.now
  claim if succeeds
      and ((old list).open?.side else side) == side
      and rows.all(row => row.key != key or has_new_main(old list, row, side)) {
    is_held_back(list, first.finger, side, list.now)
  }

  list.set_rows(rows)
  list.touch_down(key, first)
}

// Makes the rest of a drag's calls, after a change at this time.
fn finish_drag(
  edit list: Inbox,
  side: Side,
  change: Duration,
  between: [Call],
  last: Touch,
) -> Sequel {
  proved require every call in between { not lands_or_lifts(call, last.finger) }
  proved require change <= list.now

  spec is_replaced = is_held_back(old list, last.finger, side, change)

  claim if is_replaced
      and result.ending.ran is not none
      and result.ending.shown is some(view)
      and view.offset * side.sign > 0 {
    result.went_out
  }

  var went_out = false
  for call in between {
    invariant if is_replaced and not went_out { is_held_back(list, last.finger, side, change) }

    if call is :touch_move(touch) { went_out = went_out or goes_out(list, touch, side, change) }
    hold_back(edit list, call, last.finger, side, change)
  }

  went_out = went_out or goes_out(list, last, side, change)
  Sequel { ending: lift_held_back(edit list, last, side, change), went_out }
}

spec fn has_new_main(list: Inbox, row: Row<Int, Int>, side: Side) -> Bool {
  before = list.listing.rows.get(row.key)?.actions(side).first()
  after = row.actions(side).first()
  before?.id != after?.id
    or before?.effect != after?.effect
    or before?.needs_tap != after?.needs_tap
}

// Whether this report takes the finger that's followed further out on a side, at or after a time.
fn goes_out(list: Inbox, touch: Touch, side: Side, time: Duration) -> Bool {
  list.drag is some(held)
    and held.first.finger == touch.finger
    and max(touch.time, held.last.time) >= time
    and (Int(touch.x) - held.last.x) * side.sign > 0
}

// Whether the finger, if it's followed, can't press a button, and has yet to swipe to a main action
// that came at this time or later.
spec fn is_held_back(list: Inbox, finger: Int, side: Side, time: Duration) -> Bool {
  if followed(list, finger) is some(held) {
    (held.phase is :swiping(_) or tapped(held) is none)
      and held.unmet_main_since(side) is some(replaced)
      and replaced >= time
  } else {
    true
  }
}

fn replace_main(edit list: Inbox, rows: [Row<Int, Int>], side: Side, finger: Int) {
  claim list.now == old list.now
  claim if succeeds
      and followed(old list, finger) is some(held)
      and held.phase is :swiping(_)
      and rows.all(row => row.key != held.key() or has_new_main(old list, row, side)) {
    is_held_back(list, finger, side, list.now)
  }

  list.set_rows(rows)
}

fn hold_back(edit list: Inbox, call: Call, finger: Int, side: Side, time: Duration) {
  proved require not lands_or_lifts(call, finger) and time <= list.now

  claim time <= list.now
  claim if is_held_back(old list, finger, side, time)
      and not (call is :touch_move(touch) and goes_out(old list, touch, side, time)) {
    is_held_back(list, finger, side, time)
  }

  match call {
    :set_rows(rows) => list.set_rows(rows) catch _ {}
    :touch_move(touch) => list.touch_move(touch)
    :touch_down(key, touch) => list.touch_down(key, touch)
    else => _ = make_call(edit list, call)
  }
}

fn lift_held_back(edit list: Inbox, touch: Touch, side: Side, time: Duration) -> Ending {
  claim if is_held_back(old list, touch.finger, side, time)
      and not goes_out(old list, touch, side, time)
      and result.shown is some(view)
      and view.offset * side.sign > 0 {
    result.ran is none
  }

  lift(edit list, touch)
}

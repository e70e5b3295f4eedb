// The rules about acting on several rows at once.
part of proved

// What came of a drag, for one other row.
pub data Reach {
  ran: Command<Int, Int>?,
  stayed: Bool,  // Whether it and the touched row were both selected all the way through.
  at_lift: SwipeList<Int, Int>,  // The list just before the finger lifted.
}

// One whole drag, as in `one_drag`, that looks at the selection after every call.
pub fn drag_reaches(
  edit list: Inbox,
  key: Int,
  first: Touch,
  between: [Call],
  last: Touch,
  other: Int,
) -> Reach {
  require last.finger == first.finger
  proved require every call in between { not lands_or_lifts(call, first.finger) }

  // The action reaches the touched row, and just those that stayed selected with it and have that
  // action, once each. If the landing is handled late, it may reach fewer.
  claim if result.ran is some(command) {
    is_swipe = result.at_lift.drag is some(held) and not stays_a_tap(held, last, list.settings.slop)
    times = added_keys(result.at_lift.outbox, list.outbox, command).count_of(other)
    is_owed = other == key or (result.stayed and has_action(list, other, command, is_swipe))
    times <= (if is_owed { 1 } else { 0 })
      and (times == 1 or not is_owed or first.time < old list.now)
  }

  // Those rows leave the selection, and the rest stay in it.
  claim if result.ran is some(command) { deselects_reached(result.at_lift, list, command, other) }

  var stayed = land_in_group(edit list, key, first, other)
  for call in between {
    invariant if followed(list, first.finger) is some(held) {
      held.key() == key
        and if are_grouped(list, key, other) {
          stayed
        } else {
          not stayed or first.time < old list.now
        }
    }

    keep_group(edit list, call, first.finger)
    stayed = stayed and are_selected(list, key, other)
  }

  at_lift = copy list
  Reach { ran: lift_group(edit list, key, last, other), stayed, at_lift }
}

// `perform` on a selected row reaches each selected row that has its action, and otherwise no
// other.
pub fn perform_reaches(
  edit list: Inbox,
  key: Int,
  id: Int,
  time: Duration,
  other: Int,
) -> Command<Int, Int>? {
  spec before = advanced(old list, time)

  claim if result is some(command) {
    is_owed = other == key
      or (are_selected(before, key, other) and has_action(list, other, command, is_swipe: false))
    added_keys(old list.outbox, list.outbox, command).count_of(other)
        == (if is_owed { 1 } else { 0 })
      and list.selected.has(other) == (before.selected.has(other) and not is_owed)
  }

  outbox = copy list.outbox
  if list.perform(key, id, time) { added_command(outbox, list.outbox, key) } else { none }
}

// No call parts two rows that were removed together. `make_call` says what becomes of each.
pub fn share_a_fate(edit list: Inbox, call: Call, key: Int, other: Int) -> Bool {
  require list.outbox.removal_of(key) is some(removal) and removal.keys.has(other)

  claim result and list.outbox.removal_of(key) == list.outbox.removal_of(other)

  outcome = make_call(edit list, call)
  deliveries(outcome.commands, key) == deliveries(outcome.commands, other)
    and outcome.undone.has(key) == outcome.undone.has(other)
}

// The selection that these claims speak of is the one that the caller reads and draws.
pub fn read_selection(list: Inbox, key: Int) -> List<Int> {
  claim result.count_of(key) == if list.selected.has(key) { 1 } else { 0 }
  claim result.has(key) == (list.view(key)?.is_selected == true)
  claim not (result.has(key) and list.is_removed(key))

  list.selection()
}

spec fn has_action(list: Inbox, key: Int, command: Command<Int, Int>, is_swipe: Bool) -> Bool {
  list.listing.rows.get(key) is some(row)
    and (row.left + row.right).any(
      action => action.id == command.action
        and action.effect == command.effect
        and (not is_swipe or not action.needs_tap)
    )
}

spec fn deselects_reached(
  before: Inbox,
  after: Inbox,
  command: Command<Int, Int>,
  key: Int,
) -> Bool {
  after.selected.has(key)
    == (before.selected.has(key)
      and added_keys(before.outbox, after.outbox, command).count_of(key) == 0)
}

fn are_selected(list: Inbox, key: Int, other: Int) -> Bool {
  list.selected.has(key) and list.selected.has(other)
}

spec fn are_grouped(list: Inbox, key: Int, other: Int) -> Bool {
  list.is_grouped(key) and list.is_grouped(other)
}

// Returns whether both rows were selected just before the landing.
fn land_in_group(edit list: Inbox, key: Int, touch: Touch, other: Int) -> Bool {
  claim if followed(list, touch.finger) is some(held) {
    held.key() == key
      and if are_grouped(list, key, other) {
        result
      } else {
        not result or touch.time < old list.now
      }
  }

  were_selected = are_selected(advanced(list, touch.time), key, other)
  list.touch_down(key, touch)
  were_selected
}

fn keep_group(edit list: Inbox, call: Call, finger: Int) {
  proved require not lands_or_lifts(call, finger)

  claim if followed(list, finger) is some(held) {
    followed(old list, finger)?.key() == held.key()
      and every key, _ in list.selected { list.is_grouped(key) == (old list).is_grouped(key) }
  }

  _ = make_call(edit list, call)
}

fn lift_group(edit list: Inbox, key: Int, touch: Touch, other: Int) -> Command<Int, Int>? {
  proved require if followed(list, touch.finger) is some(held) { held.key() == key }

  claim result is none or followed(old list, touch.finger) is not none
  claim if result is some(command) and followed(old list, touch.finger) is some(held) {
    is_swipe = not stays_a_tap(held, touch, list.settings.slop)
    is_owed = other == key
      or (are_grouped(old list, key, other) and has_action(list, other, command, is_swipe))
    added_keys(old list.outbox, list.outbox, command).count_of(other) == if is_owed { 1 } else { 0 }
  }

  claim if result is some(command) { deselects_reached(old list, list, command, other) }

  later = moved(list, touch)

  // The last report changes nothing that the group depends on, unless it ends the drag.
  prove if followed(later, touch.finger) is some(last) {
    followed(list, touch.finger) is some(held)
      and last.key() == key
      and (last.phase is :undecided) == stays_a_tap(held, touch, list.settings.slop)
      and identical(later.selected, list.selected)
      and identical(later.outbox, list.outbox)
      and identical(later.listing.rows, list.listing.rows)
      and later.landing == list.landing
  }

  lift_and_compare(edit list, touch).ran
}

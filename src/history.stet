// Keeps track of how a side's actions change. A drag goes by the Changes since its finger landed.
// The list keeps a History, to tell a landing that's passed on late of those that it missed.
import ./rows { Length, Row, Side }

// All that a drag needs to know of the changes to one side of its row, since the finger landed.
pub data Changes {
  // When the main action was replaced, until the finger has swiped to the new one.
  unmet_main_since: Duration?,
  most_room: Length,  // The most room that the buttons have taken.
}

// Adds a change that comes while the finger is being followed.
pub fn Changes.with_change<K, Id: Equal>(
  self,
  before: Row<K, Id>,
  after: Row<K, Id>,
  side: Side,
  now: Duration,
) -> Changes {
  Changes {
    unmet_main_since: if after.replaces_main(before, side) { now } else { @unmet_main_since },
    most_room: max(@most_room, after.open_width(side)),
  }
}

// The past of one side of a row, from when its key was listed. It's only read by `changes_since`.
pub data History {
  replaced_at: Duration? = none,  // When its main action last came or went.
  narrowed_at: Duration? = none,  // When its buttons last came to take less room.
  narrowed_from: Length = 0,      // The most room that they had taken by then.
}

// The changes that a finger has missed, if it landed at this time and is only now passed on. `room`
// is what the buttons take now.
pub fn History.changes_since(self, landing: Duration, room: Length) -> Changes {
  is_replaced = @replaced_at is some(replaced) and landing < replaced
  is_narrowed = @narrowed_at is some(narrowed) and landing < narrowed
  Changes {
    unmet_main_since: if is_replaced { @replaced_at } else { none },
    most_room: if is_narrowed { max(@narrowed_from, room) } else { room },
  }
}

fn History.with_change<K, Id: Equal>(
  self,
  before: Row<K, Id>,
  after: Row<K, Id>,
  side: Side,
  now: Duration,
) -> History {
  if after.actions(side) == before.actions(side) { return self }

  var next = self
  if after.replaces_main(before, side) { next.replaced_at = now }
  if after.open_width(side) < before.open_width(side) {
    next.narrowed_at = now
    next.narrowed_from = max(@narrowed_from, before.open_width(side))
  }

  next
}

// The histories of the rows `after`, in order, given those of the rows `before`. A key that wasn't
// listed has new main actions on both sides.
pub fn updated<K: Key, Id: Equal>(
  histories: [[History; 2]],
  before: Map<K, Row<K, Id>>,
  after: Map<K, Row<K, Id>>,
  now: Duration,
) -> List<[History; 2]> {
  require histories.size == before.size

  claim result.size == after.size
  claim dates_new_mains(result, before, after, now)

  var kept = List<[History; 2]>(), next: Size = 0
  kept.reserve(after.size)
  for index in 0..after.size {
    invariant kept.size == index
    invariant dates_new_mains(kept, before, after, now)

    key = after.key_at(index)
    row = after.value_at(index)

    // Most rows follow the one that they followed before, and needn't be looked up.
    found = if next < before.size and before.key_at(next) == key {
      some(next)
    } else {
      before.position(key)
    }

    if found is some(position) {
      was = before.value_at(position)
      [left, right] = histories[position]
      kept.push([left.with_change(was, row, :left, now), right.with_change(was, row, :right, now)])
      next = position + 1
    } else {
      kept.push([History { replaced_at: now }; 2])
    }
  }

  kept
}

// Whether these histories of the rows `after` give this time for each main action that's new.
pub spec fn dates_new_mains<K: Key, Id: Equal>(
  histories: [[History; 2]],
  before: Map<K, Row<K, Id>>,
  after: Map<K, Row<K, Id>>,
  now: Duration,
) -> Bool {
  histories.size <= after.size and every index, sides in histories {
    listed = before.get(after.key_at(index))
    every side: Side {
      (listed is some(was) and not after.value_at(index).replaces_main(was, side))
        or sides[Int(side)].replaced_at == now
    }
  }
}

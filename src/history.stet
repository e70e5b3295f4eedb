// Remembers how rows have changed, for a finger that landed before a change but is passed on after
// it.
import ./rows { Length, Row, Side }

// The changes to one side of a row.
pub data History {
  replaced_at: Duration? = none,  // When its main action came or went.
  narrowed_at: Duration? = none,  // When its buttons last came to take less room.
  widest: Length = 0,             // The most room that they had taken by then.
}

// When the main action was last replaced, if that's after this time.
pub fn History.replaced_after(self, time: Duration) -> Duration? {
  if @replaced_at is some(replaced) and time < replaced { replaced } else { none }
}

// The most room that the buttons may have taken since this time, given what they take now.
pub fn History.widest_since(self, time: Duration, room: Length) -> Length {
  if @narrowed_at is some(narrowed) and time < narrowed { max(@widest, room) } else { room }
}

fn History.with_change<K, Id: Equal>(
  self,
  before: Row<K, Id>,
  after: Row<K, Id>,
  side: Side,
  now: Duration,
) -> History {
  if after.actions(side) == before.actions(side) { return self }

  var next = self
  if after.replaces_main(before, side) { next.replaced_at = now }
  if after.open_width(side) < before.open_width(side) {
    next.narrowed_at = now
    next.widest = max(@widest, before.open_width(side))
  }

  next
}

// The histories of the rows `after`, in order, given those of the rows `before`. A key that wasn't
// listed has new main actions on both sides.
pub fn updated<K: Key, Id: Equal>(
  histories: [[History; 2]],
  before: Map<K, Row<K, Id>>,
  after: Map<K, Row<K, Id>>,
  now: Duration,
) -> List<[History; 2]> {
  require histories.size == before.size

  claim result.size == after.size
  claim dates_new_mains(result, before, after, now)

  var kept = List<[History; 2]>(), next: Size = 0
  kept.reserve(after.size)
  for index in 0..after.size {
    invariant kept.size == index
    invariant dates_new_mains(kept, before, after, now)

    key = after.key_at(index)
    row = after.value_at(index)

    // Most rows follow the one that they followed before, and needn't be looked up.
    found = if next < before.size and before.key_at(next) == key {
      some(next)
    } else {
      before.position(key)
    }

    if found is some(position) {
      was = before.value_at(position)
      [left, right] = histories[position]
      kept.push([left.with_change(was, row, :left, now), right.with_change(was, row, :right, now)])
      next = position + 1
    } else {
      kept.push([History { replaced_at: now }; 2])
    }
  }

  kept
}

// Whether these histories of the rows `after` give this time for each main action that's new.
pub spec fn dates_new_mains<K: Key, Id: Equal>(
  histories: [[History; 2]],
  before: Map<K, Row<K, Id>>,
  after: Map<K, Row<K, Id>>,
  now: Duration,
) -> Bool {
  histories.size <= after.size and every index, sides in histories {
    listed = before.get(after.key_at(index))
    every side: Side {
      (listed is some(was) and not after.value_at(index).replaces_main(was, side))
        or sides[Int(side)].replaced_at == now
    }
  }
}

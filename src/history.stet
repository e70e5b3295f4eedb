// Keeps track of how a side's actions change. A drag goes by the Changes since its finger landed.
// The list keeps a History, to tell a landing that's passed on late of those that it missed.
import ./rows { Length, Row, Side }

// All that a drag needs to know of the changes to one side of its row, since the finger landed.
pub data Changes {
  // When the main action was replaced, until the finger has swiped to the new one.
  unmet_main_since: Duration?,
  most_room: Length,  // The most room that the buttons have taken.
}

// Adds a change that comes while the finger is being followed.
pub fn Changes.with_change<K, Id: Equal>(
  self,
  before: Row<K, Id>,
  after: Row<K, Id>,
  side: Side,
  now: Duration,
) -> Changes {
  Changes {
    unmet_main_since: if after.replaces_main(before, side) { now } else { @unmet_main_since },
    most_room: max(@most_room, after.open_width(side)),
  }
}

// The past of one side of a row, from when its key was listed. It's only read by `changes_since`.
pub data History {
  replaced_at: Duration? = none,  // When its main action last came or went.
  narrowed_at: Duration? = none,  // When its buttons last came to take less room.
  narrowed_from: Length = 0,      // The most room that they had taken by then.
}

// The changes that a finger has missed, if it landed at this time and is only now passed on. `room`
// is what the buttons take now.
pub fn History.changes_since(self, landing: Duration, room: Length) -> Changes {
  is_replaced = @replaced_at is some(replaced) and landing < replaced
  is_narrowed = @narrowed_at is some(narrowed) and landing < narrowed
  Changes {
    unmet_main_since: if is_replaced { @replaced_at } else { none },
    most_room: if is_narrowed { max(@narrowed_from, room) } else { room },
  }
}

// Adds a change to the past.
pub fn History.with_change<K, Id: Equal>(
  self,
  before: Row<K, Id>,
  after: Row<K, Id>,
  side: Side,
  now: Duration,
) -> History {
  if after.actions(side) == before.actions(side) { return self }

  var next = self
  if after.replaces_main(before, side) { next.replaced_at = now }
  if after.open_width(side) < before.open_width(side) {
    next.narrowed_at = now
    next.narrowed_from = max(@narrowed_from, before.open_width(side))
  }

  next
}

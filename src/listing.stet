// Keeps the caller's rows, along with the history of each one's sides.
import ./history { History }
import ./rows { Row, Side }

pub type Listing<K: Key + Owned, Id: Equal + Owned> {
  pub readonly rows: Map<K, Row<K, Id>> = Map(),

  // These are in the order of `rows`, and not in a map by key, which made `set_rows` 2.5 times
  // slower. Only `replace_rows` changes either, so they stay in step.
  histories: List<[History; 2]> = [],
}
  claim every key, row in @rows { row.key == key }
  claim @histories.size == @rows.size

pub fn Listing.new() -> Listing<K, Id> { Listing {} }

// The history of each side of the row that's at this position in `rows`.
pub fn Listing.history_at(self, position: Int) -> [History; 2] {
  require 0 <= position < @rows.size

  @histories[position]
}

// A row keeps its history for as long as its key stays listed. A key that wasn't listed has new
// main actions on both sides.
pub fn Listing.replace_rows(edit self, take listed: Map<K, Row<K, Id>>, now: Duration) {
  proved require every key, row in listed { row.key == key }

  claim identical(@rows, old listed) and @dates_new_mains(old self, now)

  @histories = @histories_for(listed, now)
  @rows = listed
}

fn Listing.histories_for(self, listed: Map<K, Row<K, Id>>, now: Duration) -> List<[History; 2]> {
  claim result.size == listed.size
  claim are_dated(result, @rows, listed, now)

  var kept = List<[History; 2]>(), next: Size = 0
  kept.reserve(listed.size)
  for index in 0..listed.size {
    // The claims hold of the rows so far.
    invariant kept.size == index
    invariant are_dated(kept, @rows, listed, now)

    key = listed.key_at(index)
    row = listed.value_at(index)

    // Most rows follow the one that they followed before, and needn't be looked up.
    found = if next < @rows.size and @rows.key_at(next) == key {
      some(next)
    } else {
      @rows.position(key)
    }

    if found is some(position) {
      was = @rows.value_at(position)
      [left, right] = @histories[position]
      kept.push([left.with_change(was, row, :left, now), right.with_change(was, row, :right, now)])
      next = position + 1
    } else {
      kept.push([History { replaced_at: now }; 2])
    }
  }

  kept
}

// Whether the histories give this time for each main action that wasn't in `before`.
pub spec fn Listing.dates_new_mains(self, before: Listing<K, Id>, now: Duration) -> Bool {
  are_dated(@histories, before.rows, @rows, now)
}

// The same, for the histories of the first few of the rows `after`.
spec fn are_dated<K: Key, Id: Equal>(
  histories: [[History; 2]],
  before: Map<K, Row<K, Id>>,
  after: Map<K, Row<K, Id>>,
  now: Duration,
) -> Bool {
  histories.size <= after.size and every index, sides in histories {
    listed = before.get(after.key_at(index))
    every side: Side {
      (listed is some(was) and not after.value_at(index).replaces_main(was, side))
        or sides[Int(side)].replaced_at == now
    }
  }
}

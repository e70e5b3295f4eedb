// Replaces the rows, and carries the open row and the finger over to the new ones.
part of swipe

// Replaces the rows, at any time. A row keeps its state as long as it keeps its key, even if its
// actions change. But it closes, and the finger loses hold of it, if its width has changed or the
// side that it's showing has no actions left. Advance to the time of the change first, so that a
// touch from before then can't run an action that nobody had seen.
pub fn SwipeList.set_rows(edit self, new_rows: [Row<K, Id>]) fails DuplicateKey {
  claim if succeeds {
    @listing.rows.values() == new_rows and every row in new_rows { @listing.rows.has(row.key) }
  } else {
    identical(self, old self)
  }

  claim every key: K {
    @gone.has(key) == ((old @gone).has(key) and @listing.rows.has(key))
  }

  claim every key, _ in @motions { (old @listing.rows).has(key) }
  claim if succeeds { @listing.dates_new_mains(old @listing, @now) }
  claim if @drag is some(held) {
    old @drag is some(before)
      and held.is_as_far_as(before)
      and held.notes_new_mains(
        before,
        (old @listing.rows)[held.key()],
        @listing.rows[held.key()],
        @now,
      )
  }

  claim if @open is some(open) and @rests_from < @now {
    @listing.rows[open.key].actions(open.side) == (old @listing.rows)[open.key].actions(open.side)
  }

  var by_key = Map<K, Row<K, Id>>()
  for second, row in new_rows {
    if by_key.position(row.key) is some(first) { fail DuplicateKey { first, second } }
    by_key[row.key] = row
  }

  @make_way_for(by_key)
  emptied = @emptied_rows(by_key)
  @swap_rows(by_key)

  // These have shut at once. Their old slides would show again if their actions came back.
  @animate_all(emptied)
}

// Does what has to go by the old rows, so that any slide starts from where its row is drawn.
fn SwipeList.make_way_for(edit self, listed: Map<K, Row<K, Id>>) {
  claim @fits(listed) and (@drag is none or identical(@drag, old @drag))
  claim if @open is some(open) and @rests_from < @now {
    listed.get(open.key)?.actions(open.side) == @listing.rows[open.key].actions(open.side)
  }

  claim if @drag is some(held) and (old self).is_shut(held.key()) { @is_shut(held.key()) }

  loses_hold = @drag is some(held) and not @carries_over(held.key(), listed)
  @carry_open_over(listed)
  if loses_hold { @let_go() }
}

// Whether the open row is among these, and so is the held one, with its width.
spec fn SwipeList.fits(self, listed: Map<K, Row<K, Id>>) -> Bool {
  (if @open is some(open) { listed.has(open.key) })
    and if @drag is some(held) { listed.get(held.key())?.width == held.row_at_report.width }
}

// Gets the open row ready for its new buttons, or else closes it.
fn SwipeList.carry_open_over(edit self, listed: Map<K, Row<K, Id>>) {
  open = @open else return
  if not @carries_over(open.key, listed) or listed[open.key].actions(open.side).is_empty() {
    @set_open(none)
    return
  }

  before = @listing.rows[open.key]
  after = listed[open.key]
  if after.actions(open.side) == before.actions(open.side) { return }

  // A tap from before now may yet be handled, and it didn't land on these buttons.
  @rests_from = max(@rests_from, @now)
  if after.open_width(open.side) != before.open_width(open.side) { @animate(open.key) }
}

// Whether a row is listed again with the same width, and with actions on any side that it's
// showing.
fn SwipeList.carries_over(self, key: K, listed: Map<K, Row<K, Id>>) -> Bool {
  proved require @listing.rows.has(key)

  before = @listing.rows[key]
  after = listed.get(key) else return false
  after.width == before.width
    and not (@shown_side(before) is some(side) and after.actions(side).is_empty())
}

// A row can be swiped or open on a side, though it has no gap just now.
fn SwipeList.shown_side(self, row: Row<K, Id>) -> Side? {
  if @drag is some(held) and held.key() == row.key and held.phase is :swiping(swipe) {
    return swipe.side
  }

  @drawn_side(row) else if @open?.key == row.key { @open?.side } else { none }
}

fn SwipeList.drawn_side(self, row: Row<K, Id>) -> Side? {
  offset = @pose(row).offset
  if offset == 0 { none } else if offset > 0 { :left } else { :right }
}

// The rows that are sliding over a side that has no actions left. Removed rows don't count, since
// they have to go on collapsing.
fn SwipeList.emptied_rows(self, listed: Map<K, Row<K, Id>>) -> List<K> {
  claim every key in result {
    @listing.rows.has(key) and (not @is_shut(key) or is_swiping(@drag, key))
  }

  var keys = List<K>()
  for key, motion in @motions {
    // A whole group may be collapsing or coming back, and those rows needn't be looked up.
    if motion.from.offset == 0 or @is_removed(key) { continue }
    side = @drawn_side(@listing.rows[key]) else continue
    if listed.get(key) is some(after) and after.actions(side).is_empty() { keys.push(key) }
  }

  keys
}

fn SwipeList.swap_rows(edit self, take listed: Map<K, Row<K, Id>>) {
  proved require @fits(listed) and every key, row in listed { row.key == key }

  claim identical(@listing.rows, old listed) and @rests_from >= old @rests_from
  claim every key: K {
    @gone.has(key) == ((old @gone).has(key) and @listing.rows.has(key))
      and @selected.get(key) == if @listing.rows.has(key) { (old @selected).get(key) } else { none }
  }

  claim @selected.size <= (old @selected).size
  claim every key, _ in @motions { (old @listing.rows).has(key) }
  claim @listing.dates_new_mains(old @listing, @now)
  claim if old @drag is some(before) {
    @drag is some(held)
      and held.is_as_far_as(before)
      and held.notes_new_mains(
        before,
        (old @listing.rows)[held.key()],
        @listing.rows[held.key()],
        @now,
      )
      and if held.phase is :undecided and (old self).is_shut(held.key()) { @is_shut(held.key()) }
  } else {
    @drag is none
  }

  @gone.retain(key => listed.has(key))
  @motions.retain((key, _) => listed.has(key))
  @moves_until = @motions.map((_, motion) => motion.end).max() else -forever
  @selected.retain((key, _) => listed.has(key))
  if edit @drag is some(held) and not is_listed_alike(@listing.rows[held.key()], listed) {
    held.relist(@listing.rows[held.key()], listed[held.key()], @now)
  }

  @listing.replace_rows(listed, @now)
  @update_armed()
}

fn is_listed_alike<K: Key, Id: Equal>(row: Row<K, Id>, listed: Map<K, Row<K, Id>>) -> Bool {
  listed.get(row.key) is some(now)
    and now.width == row.width
    and now.left == row.left
    and now.right == row.right
}

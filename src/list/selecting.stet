// Keeps the selection.
part of swipe

// Selects a row, unless it's unlisted or removed.
pub fn SwipeList.select(edit self, key: K) { @select_at(key, @now) }

pub fn SwipeList.deselect(edit self, key: K) { @selected.swap_remove(key) }

pub fn SwipeList.clear_selection(edit self) { @selected = Map() }

// The selected rows, in the list's order.
pub fn SwipeList.selection(self) -> List<K> { @in_order(@selected.keys()) }

fn SwipeList.toggle(edit self, key: K, time: Duration) {
  proved require time <= @now

  if @selected.has(key) {
    @deselect(key)
    @cues.push(:deselected(key))
  } else {
    @select_at(key, time)
    @cues.push(:selected(key))
  }
}

fn SwipeList.select_at(edit self, key: K, time: Duration) {
  proved require time <= @now

  if not @listing.rows.has(key) or @is_removed(key) or @selected.has(key) { return }
  @selected[key] = @stamp(time)
  @selects += 1
}

fn SwipeList.stamp(self, time: Duration) -> Stamp { Stamp { selects: @selects, time } }

// Sorting costs the same however many other rows there are.
fn SwipeList.in_order(self, take keys: List<K>) -> List<K> {
  claim every key: K { result.count_of(key) == (old keys).count_of(key) }

  keys.sort_by_int(key => @listing.rows.position(key) else panic("a selected row is listed"))
  keys
}

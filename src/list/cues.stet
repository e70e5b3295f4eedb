// Opens and arms rows, and keeps the cues that say so.
part of swipe

// Returns the cues since this was last called, in order.
pub fn SwipeList.take_cues(edit self) -> List<Cue<K>> { replace(edit @cues, []) }

fn SwipeList.set_open(edit self, take open: OpenRow<K>?) {
  proved require if open is some(row) { @listing.rows.has(row.key) }

  if open == @open { return }
  if @open is some(before) { @animate(before.key) }
  if open is some(after) {
    @animate(after.key)
    @rests_from = @now + @settings.animation
    @cues.push(:opened(after.key))
  }

  @open = open
}

fn SwipeList.update_armed(edit self) {
  held = @drag else return
  @set_armed(if held.is_armed(@now, @settings) { held.key() } else { none })
}

fn SwipeList.set_armed(edit self, take armed: K?) {
  proved require if armed is some(key) { is_swiping(@drag, key) }

  if armed == @armed { return }
  if (copy @armed) is some(key) {
    @animate(key)
    @cues.push(:disarmed(key))
  }

  if armed is some(key) {
    @animate(key)
    @cues.push(:armed(key))
  }

  @armed = armed
}

// Keeps the list's time.
part of swipe

// Lets time pass. A time that's earlier than one that the list has seen changes nothing.
pub fn SwipeList.advance(edit self, time: Duration) {
  if time <= @now { return }
  @now = time
  if time >= @moves_until and not @motions.is_empty() { @motions = Map() }
  @update_armed()
  @finish_long_press()
}

// When to call `advance` next, if nothing else happens first. While anything is moving it's `now`,
// which means the next frame. It's none when there's nothing to wait for.
pub fn SwipeList.next_wake(self) -> Duration? {
  if not @outbox.ready.is_empty() or @moves_until > @now { return @now }

  var times = @outbox.removals.map((_, removal) => max(removal.deadline, @now))
  if @armed is none and @drag?.time_to_arm(@now, @settings) is some(wait) {
    times.push(@now + wait)
  }

  if @drag?.long_press_due() is some(due) { times.push(due) }
  times.min()
}

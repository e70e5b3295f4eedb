// Follows one finger from its landing, and carries out what its lift comes to.
part of swipe

// A finger has landed on the row with this key, which closes any other row. While one finger is
// down, the others are ignored.
pub fn SwipeList.touch_down(edit self, key: K, touch: Touch) {
  claim @now == max(old @now, touch.time)

  @advance(touch.time)
  if @drag is some(held) and held.first.finger != touch.finger { return }

  var landed: Drag<K, Id>? = none
  if @listing.rows.position(key) is some(position) and not @is_removed(key) {
    row = @listing.rows.value_at(position)
    tap = @tap_at(row, touch)
    long_press = if tap is :plain and not @selected.has(key) { @settings.long_press } else { none }
    selects_at = long_press.map(length => @now + length)
    landed = Drag.new(row, tap, touch, selects_at, @listing.history_at(position))
  }

  // If the same finger lands twice, the report that it lifted was lost. Letting go can move its
  // row, so this comes after the look at what's under the finger.
  @let_go()
  @drag = landed
  @landing = @stamp(touch.time)
  if @open is some(open) and open.key != key { @set_open(none) }
}

pub fn SwipeList.touch_move(edit self, touch: Touch) {
  claim @now == max(old @now, touch.time)
  claim @drag is none or identical(@selected, old @selected)

  @advance(touch.time)
  key = @held_by(touch.finger) else return
  offset = @pose(@listing.rows[key]).offset
  open = @open?.side  // Landing has closed any other row.
  edit held = @drag else return
  held.move(touch, offset, open, @settings)
  if held.phase is :scrolling { @set_open(none) }
  @update_armed()
}

// A finger has lifted. If it tapped a row while none was open, this returns that row's key, so that
// you can do what a tap does. A tap on a button runs its action, and any other closes the open row.
// While any row is selected, a tap that would return a key selects or deselects that row instead.
pub fn SwipeList.touch_up(edit self, touch: Touch) -> ignorable K? {
  claim @now == max(old @now, touch.time)

  @touch_move(touch)
  if @held_by(touch.finger) is none { none } else { @end_drag() }
}

// The system has taken a touch away. Its row goes back to where it was, and nothing runs.
pub fn SwipeList.touch_cancel(edit self, touch: Touch) {
  @advance(touch.time)
  if @held_by(touch.finger) is not none { @let_go() }
}

// Closes the open row and lets go of any touch, as for a tap outside the list or a scroll wheel.
// Pass on any waiting touches first, or they'll be taken as touches on a closed row.
pub fn SwipeList.close(edit self, time: Duration) {
  claim time > old @now or identical(@selected, old @selected)

  @advance(time)
  @let_go()
  @set_open(none)
}

pub fn SwipeList.gesture(self) -> Gesture {
  held = @drag else return :idle
  match held.phase {
    :undecided => :undecided
    :scrolling => :scrolling
    :swiping(_) => :swiping
  }
}

// Only the open row's buttons can be pressed, and not those of a row that's on its way to closing.
fn SwipeList.tap_at(self, row: Row<K, Id>, touch: Touch) -> Tap<Id> {
  open = @open else return :plain
  if @has_moved_since(touch.time) { return :dismiss }
  view = @view_of(row)
  if open.key != row.key or view.offset.sign() != open.side.sign { return :dismiss }
  x = touch.x
  index =
    view.buttons.find_where(button => button.x <= x < button.x + button.width) else return :dismiss
  :press(open.side, row.actions(open.side)[index])
}

// Whether the list is past this time, and the open row's buttons have moved or changed since. If
// so, what's under a finger now may not be what it landed on.
internal fn SwipeList.has_moved_since(self, time: Duration) -> Bool {
  time < @now and (time < @rests_from or @gesture() == :swiping)
}

// The key of the row that this finger is on, if it's the finger that's being followed.
fn SwipeList.held_by(self, finger: Int) -> K? {
  held = try @drag
  if held.first.finger == finger { held.key() } else { none }
}

// Carries out what the drag has come to at its last report.
fn SwipeList.end_drag(edit self) -> K? {
  claim @drag is none and @now == old @now
  claim if old @drag is some(held) and chosen(held, @settings) is some(command) {
    adds(old @outbox, @outbox, command, @now + @settings.grace)
  } else {
    identical(@outbox, old @outbox)
  }

  claim if old @drag is some(held) and chosen(held, @settings) is some(command) {
    (old self).acts_on_group(self, held, command)
  }

  claim if @open != old @open and @open is some(open) {
    old @drag is some(held)
      and open.key == held.key()
      and held.phase is :swiping(_)
      and not held.is_mostly_vertical()
  }

  // All that's needed of the drag is read before the list changes, so that it needn't be copied.
  held = try @drag
  key = copy held.key()
  match held.phase {
    :undecided => {
      tap = held.tap
      time = held.last.time
      has_button = tap is :press(side, action) and held.side_has(side, action)
      @close(@now)
      match tap {
        :plain if @selected.is_empty() => return key
        :plain => @toggle(key, time)
        :press(side, action) if has_button =>
          @commit(Choice { key, action, landing: @landing, is_swipe: false }, side)
        :press(_, _) | :dismiss => {}
      }
    }
    :scrolling => @let_go()
    :swiping(swipe) => {
      verdict = held.verdict(swipe, @settings)
      @let_go(commits: verdict is :commit(_))
      match verdict {
        :revert => {}
        :close => @set_open(none)
        :open => @set_open(OpenRow { key, side: swipe.side })
        :commit(action) =>
          @commit(Choice { key, action, landing: @landing, is_swipe: true }, swipe.side)
      }
    }
  }

  none
}

// What a drag would run if it lifted where it is.
internal spec fn chosen<K: Owned + Copy, Id: Equal + Owned + Copy>(
  held: Drag<K, Id>,
  settings: Settings,
) -> Command<K, Id>? {
  action = match held.phase {
    :undecided if held.tap is :press(side, pressed) and held.side_has(side, pressed) => pressed
    :swiping(swipe) if held.verdict(swipe, settings) is :commit(main) => main
    else => return none
  }

  Command { key: held.key(), action: action.id, effect: action.effect }
}

fn SwipeList.finish_long_press(edit self) {
  if @drag is some(held) and held.long_press_due() is some(due) and due <= @now {
    key = copy held.key()
    @drag = none
    if not @selected.has(key) { @toggle(key, due) }
  }
}

// Stops following the finger. An armed row is cued as disarmed, unless it commits.
fn SwipeList.let_go(edit self, commits: Bool = false) {
  if @drag is some(held) and held.phase is :swiping(_) { @animate(held.key()) }
  if commits { @armed = none } else { @set_armed(none) }
  @drag = none
}

spec fn is_swiping<K: Key + Owned, Id: Owned>(drag: Drag<K, Id>?, key: K) -> Bool {
  drag is some(held) and held.key() == key and held.phase is :swiping(_)
}

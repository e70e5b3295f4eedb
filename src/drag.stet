// Follows one finger from when it lands on a row, and tells a swipe from a scroll.
import ./history { Changes, History }
import ./rows { Action, Length, Row, Settings, Side, Touch }
import ./trail { Trail }

// Where no long swipe is possible, the finger moves this many times as far as the row does.
const resistance = 3

// The distance between two of a touch's coordinates, give or take the slop.
type Distance = Int where -(1 << 33) <= it <= 1 << 33

// A swipe keeps to one side, so that closing a row briskly can't open its other side. But one that
// sets off the way that a row is already sliding shut is meant for the other side, and can cross.
pub data Swipe {
  side: Side,
  origin: Distance,   // The x from which the row follows the finger.
  first_gap: Length,  // How far the row had already moved by then.
  can_cross: Bool,    // Whether it goes on to the other side once it's past shut.

  // `flick_time` counts from here. It's the time of the first report outside the slop, or else of
  // the first after the last rest that was short of the threshold.
  timed_from: Duration,
}

// A drag is `undecided` until it leaves the slop, and then it never changes its mind.
pub type Phase = undecided | scrolling | swiping(Swipe)

// What becomes of a swiped row when the finger lifts. `revert` puts it back as it was before.
pub type Verdict<Id> = revert | close | open | commit(Action<Id>)

// What a touch does if it turns out to be a tap. `dismiss` only closes the open row.
pub type Tap<Id> = plain | dismiss | press(Side, Action<Id>)

pub type Drag<K: Owned, Id: Owned> {
  // The row as it was at the finger's last report, which is the one that all its decisions go by.
  pub readonly row_at_report: Row<K, Id>,

  // The row as it has been listed since, if it has changed. It only waits for the next report.
  pub readonly next_row: Row<K, Id>? = none,
  pub readonly tap: Tap<Id>,
  pub readonly selects_at: Duration?,  // The list's time at which a tap becomes a long press.
  pub readonly first: Touch,
  pub readonly last: Touch,
  pub readonly top: i32,     // The least y that the finger has been at.
  pub readonly bottom: i32,  // And the greatest.
  pub readonly phase: Phase = :undecided,

  // When the swipe passed the threshold, if it's still past it. `hold` counts from here.
  pub readonly past_since: Duration? = none,

  pub readonly changes: [Changes; 2],  // For each side.

  // The time of the first report after the finger's last rest, wherever that was, or of its
  // landing. It becomes the swipe's `timed_from` if that rest turns out to have been short of the
  // threshold, which a later change or crossing can show.
  pub readonly rest_ended_at: Duration,
  trail: Trail,
}
  claim if @next_row is some(row) {
    identical(row.key, @row_at_report.key) and row.width == @row_at_report.width
  }
  claim @first.time <= @rest_ended_at <= @last.time
  claim if @phase is :swiping(swipe) { @first.time <= swipe.timed_from <= @last.time }
  claim if @past_since is some(since) { @phase is :swiping(swipe) and swipe.timed_from <= since }

// `history` is that of each side. The changes in it that came after the landing count as if the
// finger had been followed through them.
pub fn Drag.new(
  take row: Row<K, Id>,
  take tap: Tap<Id>,
  touch: Touch,
  selects_at: Duration? = none,
  history: [History; 2] = [History {}; 2],
) -> Drag<K, Id> {
  var trail = Trail.new()
  trail.add(touch.x, touch.time)
  [left, right] = history
  changes = [
    left.changes_since(touch.time, row.open_width(:left)),
    right.changes_since(touch.time, row.open_width(:right)),
  ]
  Drag {
    row_at_report: row,
    tap,
    selects_at,
    first: touch,
    last: touch,
    top: touch.y,
    bottom: touch.y,
    changes,
    rest_ended_at: touch.time,
    trail,
  }
}

// The key of the row that the finger landed on. Nothing depends on its place in the list.
pub fn Drag.key(self) -> read K { @row_at_report.key }

// When this side's main action was replaced, if the finger has yet to swipe to the new one.
pub fn Drag.unmet_main_since(self, side: Side) -> Duration? { @changes[Int(side)].unmet_main_since }

// The list has changed the row's actions. The drag goes by them from its next report, but a main
// action that has been replaced can't run from now on.
pub fn Drag.relist<K: Owned, Id: Owned + Equal>(
  edit self,
  before: Row<K, Id>,
  take after: Row<K, Id>,
  now: Duration,
) {
  proved require identical(after.key, @key()) and after.width == @row_at_report.width

  claim @notes_new_mains(old self, before, after, now)

  for side in Side.all {
    @changes[Int(side)] = @changes[Int(side)].with_change(before, after, side, now)
  }

  @next_row = after
}

// Whether nothing has happened to a drag, except that its row may have been listed again.
pub spec fn Drag.is_as_far_as(self, before: Drag<K, Id>) -> Bool {
  identical(self, Drag { ..before, next_row: @next_row, changes: @changes })
}

// Whether just the sides on which `after` has another main action than `before` have been marked
// with this time, since the drag was `earlier`.
pub spec fn Drag.notes_new_mains<K: Owned, Id: Owned + Equal>(
  self,
  earlier: Drag<K, Id>,
  before: Row<K, Id>,
  after: Row<K, Id>,
  now: Duration,
) -> Bool {
  every side: Side {
    @unmet_main_since(side)
      == if after.replaces_main(before, side) { some(now) } else { earlier.unmet_main_since(side) }
  }
}

// Follows the finger to a new place. `offset` is where the row is drawn, so that a swipe can pick
// it up without a jump. `open` is the side that it's open on, if any.
pub fn Drag.move(edit self, touch: Touch, offset: Int, open: Side?, settings: Settings) {
  require offset.abs() <= @row_at_report.width

  // The time past the threshold starts with a report that's past it, and ends with one that isn't.
  claim if @past_since is some(since) {
    (since == @last.time or old @past_since == since)
      and @phase is :swiping(swipe)
      and @pull(swipe) >= @row_at_report.threshold(swipe.side, settings) - settings.hysteresis
  }

  // Only a report that takes the finger further out can get it to a new main action.
  claim every side: Side {
    if (old self).unmet_main_since(side) is some(replaced) {
      @unmet_main_since(side) == replaced
        or (@last.time >= replaced and (Int(touch.x) - old @last.x) * side.sign > 0)
    }
  }

  from = @last.x
  rested_short = @take_report(touch, settings)

  // The side has to be settled next, since each side has its own threshold and main action.
  if @phase is :undecided { @phase = @recognize(offset, open, settings.slop) }
  has_crossed = @cross_if_past_shut()

  // Meeting a new main action depends on the hold as it was before this report, so it goes first.
  @meet_new_main(from, settings)
  @past_since = if @is_past_threshold(settings) { @past_since else @last.time } else { none }

  // A flick is no less a flick for starting from a rest in the middle of a swipe. Any rest on the
  // first side is short of the second side's threshold.
  if (rested_short or has_crossed) and edit @phase is :swiping(swipe) {
    swipe.timed_from = max(swipe.timed_from, @rest_ended_at)
  }
}

// Brings the row and the finger's path up to date. Returns whether that shows the finger's last
// rest to have been short of the threshold. Such a rest, if it has just ended, also ends the hold.
fn Drag.take_report(edit self, touch: Touch, settings: Settings) -> Bool {
  // The row comes first, so that its threshold is compared with where the finger was waiting.
  is_overtaken = @take_next_row(settings)
  has_rested = @extend_path(touch, settings.slop)

  // With no rest just now, the change may have come right after one.
  if not has_rested { return is_overtaken and not @is_past_threshold(settings) }

  if is_overtaken { @past_since = none }
  @past_since is none
}

// Goes over to the row's new buttons, if it has any. Returns whether they've moved the threshold
// out beyond a finger that was past it.
fn Drag.take_next_row(edit self, settings: Settings) -> Bool {
  @row_at_report = @next_row.take() else return false
  @past_since is not none and not @is_past_threshold(settings)
}

// Records where the finger is. Returns whether this report ends a rest.
fn Drag.extend_path(edit self, touch: Touch, slop: Length) -> Bool {
  @last = Touch { ..touch, time: max(touch.time, @last.time) }
  @top = min(@top, touch.y)
  @bottom = max(@bottom, touch.y)

  has_rested = @trail.has_rested(@last.time, slop)
  if has_rested { @rest_ended_at = @last.time }
  @trail.add(@last.x, @last.time)
  has_rested
}

fn Drag.recognize(self, offset: Int, open: Side?, slop: Length) -> Phase {
  require offset.abs() <= @row_at_report.width

  if max(@sideways().abs(), (Int(@last.y) - @first.y).abs()) <= slop { return :undecided }
  if @is_mostly_vertical() { return :scrolling }

  heading = if offset != 0 { offset } else { @sideways() }
  side: Side = if heading > 0 { :left } else { :right }

  // With nothing to reveal, the drag is left to whatever the list is in, such as a pager.
  if @row_at_report.actions(side).is_empty() { return :scrolling }

  origin = Int(@first.x) + slop * @sideways().sign()
  follows_slide = open != side and @sideways().sign() != side.sign
  can_cross = follows_slide and not @row_at_report.actions(side.other()).is_empty()
  :swiping(Swipe { side, origin, first_gap: offset.abs(), timed_from: @last.time, can_cross })
}

// Returns whether the swipe crossed. If so, it goes on as if it had picked the row up shut, and
// time that it spent past the first side's threshold doesn't count.
fn Drag.cross_if_past_shut(edit self) -> Bool {
  :swiping(swipe) = @phase else return false
  if not swipe.can_cross or swipe.first_gap + @travel(swipe) >= 0 { return false }

  // The other side has lost its actions. If they came back, crossing would make the row jump.
  if @row_at_report.actions(swipe.side.other()).is_empty() {
    @phase = :swiping(Swipe { ..swipe, can_cross: false })
    return false
  }

  @past_since = none
  @phase = :swiping(Swipe {
    ..swipe,
    side: swipe.side.other(),
    origin: swipe.origin - swipe.first_gap * swipe.side.sign,
    first_gap: 0,
    can_cross: false,
  })

  true
}

// A finger has swiped to a new main action once it takes the row out across the threshold, or
// across the point halfway there. One that was past the threshold has to come back by the
// hysteresis first.
fn Drag.meet_new_main(edit self, from: i32, settings: Settings) {
  :swiping(swipe) = @phase else return
  replaced = @unmet_main_since(swipe.side) else return
  if @last.time < replaced or @past_since is not none { return }

  after = @pull(swipe)
  before = after - (Int(@last.x) - from) * swipe.side.sign
  if before < @halfway(swipe.side, settings) <= after
      or before < @row_at_report.threshold(swipe.side, settings) <= after {
    @changes[Int(swipe.side)].unmet_main_since = none
  }
}

// Whether this side of the row still has an action with the same id and effect.
pub fn Drag.side_has<K: Owned, Id: Owned + Equal>(self, side: Side, action: Action<Id>) -> Bool {
  @row_at_report.actions(side).any(own => own.id == action.id and own.effect == action.effect)
}

// When the finger selects its row, if it stays within the slop.
pub fn Drag.long_press_due(self) -> Duration? {
  if @phase is :undecided { @selects_at } else { none }
}

fn Drag.sideways(self) -> Int { Int(@last.x) - @first.x }

pub fn Drag.is_mostly_vertical(self) -> Bool { Int(@bottom) - @top >= @sideways().abs() }

// How far the finger has moved in the direction that opens the row.
fn Drag.travel(self, swipe: Swipe) -> Int { (Int(@last.x) - swipe.origin) * swipe.side.sign }

// The width of the gap that the row has left.
fn Drag.gap(self, swipe: Swipe, settings: Settings) -> Length {
  var gap = swipe.first_gap + @travel(swipe)
  if @row_at_report.swipe_action(swipe.side, settings) is none {
    limit = max(@row_at_report.open_width(swipe.side), swipe.first_gap)
    if gap > limit { gap = limit + (gap - limit) / resistance }
  }

  gap.clamp(0, @row_at_report.width)
}

// Where the finger holds the row, if it's swiping.
pub fn Drag.offset(self, settings: Settings) -> Int? {
  :swiping(swipe) = @phase else return none
  @gap(swipe, settings) * swipe.side.sign
}

// The gap that counts toward the threshold. A row that was caught as it slid back from further out
// gets no credit for that, so the finger always has to cover the distance itself. But buttons that
// come to take less room under the finger don't take away a gap that counted.
fn Drag.pull(self, swipe: Swipe) -> Int {
  min(swipe.first_gap, @changes[Int(swipe.side)].most_room) + @travel(swipe)
}

// A flick only has to get halfway from the open buttons to the threshold.
fn Drag.halfway(self, side: Side, settings: Settings) -> Int {
  (@row_at_report.open_width(side) + @row_at_report.threshold(side, settings)).ceil_div(2)
}

// The action that this swipe can run, if there is one.
fn Drag.main(self, swipe: Swipe, settings: Settings) -> read Action<Id>? {
  if @unmet_main_since(swipe.side) is none {
    @row_at_report.swipe_action(swipe.side, settings)
  } else {
    none
  }
}

// A side that only takes taps has no threshold, so it can't store up a hold for when it gets one.
fn Drag.is_past_threshold(self, settings: Settings) -> Bool {
  :swiping(swipe) = @phase else return false
  leeway = if @past_since is none { 0 } else { settings.hysteresis }
  not @is_mostly_vertical()
    and @pull(swipe) >= @row_at_report.threshold(swipe.side, settings) - leeway
    and @row_at_report.swipe_action(swipe.side, settings) is not none
}

// How much longer the finger has to stay where it is for the main action to arm. It's none if
// waiting won't do it.
pub fn Drag.time_to_arm(self, now: Duration, settings: Settings) -> Duration? {
  :swiping(swipe) = @phase else return none
  since = try @past_since
  main = try @main(swipe, settings)
  if main.effect is :harmless { return 0s }
  wait = max(settings.hold - (now - since), settings.flick_time - (now - swipe.timed_from))
  max(wait, 0s)
}

pub fn Drag.is_armed(self, now: Duration, settings: Settings) -> Bool {
  @time_to_arm(now, settings) == 0s
}

// Decides what becomes of the row if the finger lifts where it last was.
pub fn Drag.verdict<K: Owned, Id: Owned + Copy>(
  self,
  swipe: Swipe,
  settings: Settings,
) -> Verdict<Id> {
  proved require @phase == :swiping(swipe)

  claim if result is :commit(action) and action.effect != :harmless {
    @past_since is some(since)
      and @last.time - since >= settings.hold
      and @last.time - swipe.timed_from >= settings.flick_time
  }

  claim if result is :commit(action) {
    @row_at_report.actions(swipe.side).first() == action and not action.needs_tap
  }

  // A flick back comes first, since even a level one counts as vertical near where it landed.
  speed = @trail.speed(settings.slop) * swipe.side.sign
  if speed <= -settings.flick_speed { return :close }
  if @is_mostly_vertical() { return :revert }

  gap = @gap(swipe, settings)
  if gap == 0 { return :close }

  is_flick = speed >= settings.flick_speed
  if @main(swipe, settings) is some(main) {
    // This goes by the touch's own time, and not the latest frame's. Otherwise a flick whose
    // reports were held up by a slow frame would seem to have been held.
    if @is_armed(@last.time, settings) { return :commit(main) }

    is_halfway = @pull(swipe) >= @halfway(swipe.side, settings)
    if main.effect is :harmless and is_flick and is_halfway { return :commit(main) }
  }

  if is_flick or 2 * gap >= @row_at_report.open_width(swipe.side) { :open } else { :close }
}

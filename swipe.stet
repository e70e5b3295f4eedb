// Swipe actions for the rows of a list.
//
// Give a SwipeList your rows and touches, and it says what to draw, what feedback to play and which
// actions to carry out. It has no clock and draws nothing itself.

pub module

part src/list/relisting
part src/list/selecting
part src/list/touches
part src/list/actions

import ./src/buttons
import ./src/drag { Drag, Tap }
import ./src/history { History }
import ./src/keys { remove_all }
import ./src/motion { Motion, Pose }
import ./src/outbox { Outbox, added_keys, adds }
import ./src/rows
import ./src/stamp { Stamp }

pub type Action<Id> = rows.Action<Id>
pub type Button<Id> = buttons.Button<Id>
pub type Command<K, Id> = outbox.Command<K, Id>
pub type Effect = rows.Effect
pub type Hold = rows.Hold
pub type Length = rows.Length
pub type Percent = rows.Percent
pub type Removal<K, Id> = outbox.Removal<K, Id>
pub type Row<K, Id> = rows.Row<K, Id>
pub type Settings = rows.Settings
pub type Side = rows.Side
pub type Span = rows.Span
pub type Touch = rows.Touch
pub type Width = rows.Width

// A Duration stops at the end of its range, so no time or deadline is later than this.
const forever = Duration.from_seconds(Int.max_value())

pub data OpenRow<K> { key: K, side: Side }

// What the finger is doing. Stop the list from scrolling while it's `swiping`.
pub type Gesture = idle | undecided | scrolling | swiping

// A moment for a haptic tick or a sound, with its row's key. Each `armed` is followed by a
// `disarmed` or a `committed` for the same row. Only a finger gives `selected` or `deselected`.
pub type Cue<K> = armed(K) | disarmed(K) | opened(K) | committed(K) | selected(K) | deselected(K)

Cue<K: Shown> is Shown {
  fn text(self) -> Text {
    match self {
      :armed(key) => "armed {key}"
      :disarmed(key) => "disarmed {key}"
      :opened(key) => "opened {key}"
      :committed(key) => "committed {key}"
      :selected(key) => "selected {key}"
      :deselected(key) => "deselected {key}"
    }
  }
}

// How to draw a row. Its content is moved right by `offset`, or left if that's negative.
pub data RowView<K, Id> {
  key: K,
  offset: Int,
  height: Length,
  buttons: List<Button<Id>>,
  is_armed: Bool,
  is_selected: Bool,
}

// Two rows had the same key. These are their positions.
pub data DuplicateKey { first: Int, second: Int }

DuplicateKey is Shown {
  fn text(self) -> Text { "rows {@first} and {@second} have the same key" }
}

// K is the type of a row's key, and Id names an action.
pub type SwipeList<K: Key + Copy + Owned, Id: Equal + Copy + Owned> {
  pub readonly settings: Settings,

  // The row that rests open. It stays set while that row is swiped again, until the finger lifts.
  pub readonly open: OpenRow<K>? = none,
  rests_from: Duration = -forever,  // When the open row's buttons last change or stop moving.
  internal readonly rows: Map<K, Row<K, Id>> = Map(),
  internal readonly histories: List<[History; 2]> = [],  // For each side of each row, in order.
  internal readonly drag: Drag<K, Id>? = none,
  armed: K? = none,  // The row that the cues have said is armed.
  cues: List<Cue<K>> = [],

  // The motions are all dropped when the last one ends, so that a frame needn't look at each.
  motions: Map<K, Motion> = Map(),
  moves_until: Duration = -forever,
  internal readonly outbox: Outbox<K, Id>,
  internal readonly selected: Map<K, Stamp> = Map(),  // The selected rows, and since when.
  internal readonly selects: Int = 0,
  internal readonly landing: Stamp = Stamp { selects: 0, time: -forever },  // When `drag` began.

  // Rows whose removals were delivered, but which the caller still lists. They stay collapsed, so
  // that they can't be removed again while the caller's own data catches up.
  gone: Set<K> = Set(),

  // The latest time that the list has been told.
  pub readonly now: Duration = -forever,
}
  claim every key, row in @rows { row.key == key }
  claim @histories.size == @rows.size
  claim if @open is some(open) { @rows.has(open.key) }
  claim every _, motion in @motions { motion.end <= @moves_until }
  claim @moves_until <= @now + @settings.animation
  claim if @drag is some(held) { held.last.time <= @now }
  claim if @armed is some(key) { is_swiping(@drag, key) }

  // `rests_from` outlasts the motion, which may be dropped once it ends.
  claim @rests_from <= @now + @settings.animation
  claim if @open is some(open) and @motions.get(open.key) is some(motion) {
    motion.end <= @rests_from
  }

  // A key that's dropped leaves nothing for a new row to inherit, apart from a waiting removal.
  claim every key, _ in @motions { @rows.has(key) }
  claim every key in @gone { @rows.has(key) and not @outbox.pending.has(key) }

  // Only a row that's listed, and isn't removed, can be selected.
  claim every key, _ in @selected {
    @rows.has(key) and not @outbox.pending.has(key) and not @gone.has(key)
  }

  claim @landing.selects <= @selects
  claim every _, since in @selected { since.selects < @selects and since.time <= @now }
  claim if @drag is some(held) and held.selects_at is not none {
    held.tap is :plain and @settings.long_press is not none
  }

  // A row only joins a group when a finger lands, and only leaves it by leaving the selection.
  claim every pub method except [touch_down] {
    @landing == old @landing
      and every key, _ in @selected { @is_grouped(key) == (old self).is_grouped(key) }
  }

  // With long presses off, only the caller can begin a selection.
  claim every pub method except [select] {
    if (old @selected).is_empty() and @settings.long_press is none { @selected.is_empty() }
  }

  // The finger is never on a row that has been removed, and it knows of any change to its row.
  claim if @drag is some(held) {
    is_listed_alike(held.listed(), @rows)
      and not @outbox.pending.has(held.row.key)
      and not @gone.has(held.row.key)
  }

  // Only these methods add an action, drop one or deliver one.
  claim every pub method except [touch_up, perform, undo, take_commands, flush] {
    identical(@outbox, old @outbox)
  }

  claim every pub method except [set_rows] { identical(@rows, old @rows) }
  claim every pub method except [set_rows, restore, take_commands, flush] {
    identical(@gone, old @gone)
  }

  // Any other call can only end a drag.
  claim every pub method except [touch_down, touch_move, set_rows] {
    @drag is none or identical(@drag, old @drag)
  }

  // Nothing else moves a shut row from under the finger.
  claim every pub method except [touch_down, touch_move] {
    if @drag is some(held) and held.phase is :undecided and (old self).is_shut(held.row.key) {
      @is_shut(held.row.key)
    }
  }

  // Only lifting a finger opens a row.
  claim every pub method except [touch_up] { @open is none or @open == old @open }
  claim every pub method { @now >= old @now and @settings == old @settings }

// Whether a row is closed, and isn't moving.
internal spec fn SwipeList.is_shut(self, key: K) -> Bool {
  @open?.key != key and (@motions.get(key)?.end else @now) <= @now
}

pub fn SwipeList.new(settings: Settings = Settings {}) -> SwipeList<K, Id> {
  SwipeList { settings, outbox: Outbox.new() }
}

// Lets time pass. A time that's earlier than one that the list has seen changes nothing.
pub fn SwipeList.advance(edit self, time: Duration) {
  if time <= @now { return }
  @now = time
  if time >= @moves_until and not @motions.is_empty() { @motions = Map() }
  @update_armed()
  @finish_long_press()
}

fn SwipeList.set_open(edit self, take open: OpenRow<K>?) {
  proved require if open is some(row) { @rows.has(row.key) }

  if open == @open { return }
  if @open is some(before) { @animate(before.key) }
  if open is some(after) {
    @animate(after.key)
    @rests_from = @now + @settings.animation
    @cues.push(:opened(after.key))
  }

  @open = open
}

fn SwipeList.update_armed(edit self) {
  held = @drag else return
  @set_armed(if held.is_armed(@now, @settings) { held.row.key } else { none })
}

fn SwipeList.set_armed(edit self, take armed: K?) {
  proved require if armed is some(key) { is_swiping(@drag, key) }

  if armed == @armed { return }
  if (copy @armed) is some(key) {
    @animate(key)
    @cues.push(:disarmed(key))
  }

  if armed is some(key) {
    @animate(key)
    @cues.push(:armed(key))
  }

  @armed = armed
}

// Returns the cues since this was last called, in order.
pub fn SwipeList.take_cues(edit self) -> List<Cue<K>> { replace(edit @cues, []) }

// Returns the actions to carry out now, each of which is only ever returned once. A removal comes
// when its grace period is over, even if its row is no longer listed.
pub fn SwipeList.take_commands(edit self) -> List<Command<K, Id>> { @deliver(@now) }

// Like `take_commands`, but it ends every grace period at once. Call it before you drop the list.
pub fn SwipeList.flush(edit self) -> List<Command<K, Id>> { @deliver(forever) }

fn SwipeList.deliver(edit self, time: Duration) -> List<Command<K, Id>> {
  claim every key: K {
    @gone.has(key) == ((old @gone).has(key) or (@rows.has(key) and removes(result, key)))
  }

  commands = @outbox.deliver(time)
  for done, command in commands {
    invariant every key: K {
      @gone.has(key)
        == ((old @gone).has(key) or (@rows.has(key) and removes(commands[..done], key)))
    }

    if command.effect is :removal and @rows.has(command.key) { @gone.add(command.key) }
  }

  commands
}

spec fn removes<K: Key, Id>(commands: [Command<K, Id>], key: K) -> Bool {
  commands.count(command => command.effect == :removal and command.key == key) > 0
}

// The removals that can be undone now, oldest first.
pub fn SwipeList.undo_offers(self) -> List<Removal<K, Id>> {
  @outbox.removals.values().filter(removal => removal.deadline > @now)
}

// Calls off a row's removal, and brings back all the rows that were removed with it. It works if
// `time` is before the deadline, whatever the list's own time is, unless the removal has been
// handed over. Returns whether it did.
pub fn SwipeList.undo(edit self, key: K, time: Duration) -> ignorable Bool {
  @advance(time)
  if not @outbox.can_undo(key, time) { return false }
  if (copy @outbox.removal_of(key)) is some(removal) { @animate_all(removal.keys.value) }
  @outbox.undo(key, time)
}

// Brings back a row whose removal was delivered, for when you couldn't carry it out. Returns false
// if there's no such row.
pub fn SwipeList.restore(edit self, key: K, time: Duration) -> ignorable Bool {
  @advance(time)
  if not @gone.has(key) { return false }
  @animate(key)
  _ = @gone.swap_remove(key)
  true
}

// Whether a row is collapsed because it was removed. Such a row can't be touched.
pub fn SwipeList.is_removed(self, key: K) -> Bool { @outbox.pending.has(key) or @gone.has(key) }

// How to draw one row, or none if it isn't listed. A long list only has to ask for those on screen.
pub fn SwipeList.view(self, key: K) -> RowView<K, Id>? { @view_of(try @rows.get(key)) }

// How to draw all the rows, in order.
pub fn SwipeList.views(self) -> List<RowView<K, Id>> { @rows.map((_, row) => @view_of(row)) }

// When to call `advance` next, if nothing else happens first. While anything is moving it's `now`,
// which means the next frame. It's none when there's nothing to wait for.
pub fn SwipeList.next_wake(self) -> Duration? {
  if not @outbox.ready.is_empty() or @moves_until > @now { return @now }

  var times = @outbox.removals.map((_, removal) => max(removal.deadline, @now))
  if @armed is none and @drag?.time_to_arm(@now, @settings) is some(wait) {
    times.push(@now + wait)
  }

  if @drag?.long_press_due() is some(due) { times.push(due) }
  times.min()
}

fn SwipeList.view_of(self, row: Row<K, Id>) -> RowView<K, Id> {
  pose = @pose(row)
  RowView {
    key: row.key,
    offset: pose.offset,
    height: pose.height,
    buttons: buttons.layout(row, pose.offset, pose.takeover),
    is_armed: @armed == row.key,
    is_selected: @selected.has(row.key),
  }
}

fn SwipeList.pose(self, row: Row<K, Id>) -> Pose {
  var pose = @resting_pose(row)
  if @motions.get(row.key) is some(motion) { pose = motion.pose(pose, @now) }
  if @drag is some(held) and held.row.key == row.key and held.offset(@settings) is some(offset) {
    pose.offset = offset
  }

  // Since its motion began, the row may have become narrower, or lost the actions on that side.
  Pose { ..pose, offset: pose.offset.clamp(-row.widest_gap(:right), row.widest_gap(:left)) }
}

fn SwipeList.resting_pose(self, row: Row<K, Id>) -> Pose {
  Pose {
    offset: if @open is some(open) and open.key == row.key {
      row.open_width(open.side) * open.side.sign
    } else {
      0
    },
    height: if @is_removed(row.key) { 0 } else { row.height },
    takeover: if @armed == row.key { buttons.whole } else { 0 },
  }
}

// Call this just before a change to where a row belongs, and it eases there from where it is.
fn SwipeList.animate(edit self, key: K, exit: Pose? = none) {
  row = @rows.get(key) else return
  motion = Motion { from: @pose(row), start: @now, end: @now + @settings.animation, exit }
  @motions[key] = motion
  @moves_until = motion.end
  if @open?.key == key { @rests_from = motion.end }
}

fn SwipeList.animate_all(edit self, keys: [K]) {
  claim @rests_from >= old @rests_from
  claim every key: K {
    keys.has(key) or @motions.get(key) == (old @motions).get(key)
  }

  for key in keys { @animate(key) }
}

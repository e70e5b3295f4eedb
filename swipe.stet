// Swipe actions for the rows of a list.
//
// Give a SwipeList your rows and touches, and it says what to draw, what feedback to play and which
// actions to carry out. It has no clock and draws nothing itself.

pub module

// This file has the types. Each part begins with these public calls, and then has their helpers.
part src/list/relisting  // set_rows
part src/list/selecting  // select, deselect, clear_selection, selection
part src/list/touches    // touch_down, touch_move, touch_up, touch_cancel, close, gesture
part src/list/actions    // perform
part src/list/delivery   // take_commands, flush, undo_offers, undo, restore, is_removed
part src/list/clock      // advance, next_wake
part src/list/cues       // take_cues
part src/list/drawing    // view, views

import ./src/buttons
import ./src/drag { Drag, Tap }
import ./src/keys { remove_all }
import ./src/listing { Listing }
import ./src/motion { Motion, Pose }
import ./src/outbox { Outbox, added_keys, adds }
import ./src/rows
import ./src/stamp { Stamp }

pub type Action<Id> = rows.Action<Id>
pub type Button<Id> = buttons.Button<Id>
pub type Command<K, Id> = outbox.Command<K, Id>
pub type Effect = rows.Effect
pub type Hold = rows.Hold
pub type Length = rows.Length
pub type Percent = rows.Percent
pub type Removal<K, Id> = outbox.Removal<K, Id>
pub type Row<K, Id> = rows.Row<K, Id>
pub type Settings = rows.Settings
pub type Side = rows.Side
pub type Span = rows.Span
pub type Touch = rows.Touch
pub type Width = rows.Width

// A Duration stops at the end of its range, so no time or deadline is later than this.
const forever = Duration.from_seconds(Int.max_value())

pub data OpenRow<K> { key: K, side: Side }

// What the finger is doing. Stop the list from scrolling while it's `swiping`.
pub type Gesture = idle | undecided | scrolling | swiping

// A moment for a haptic tick or a sound, with its row's key. Each `armed` is followed by a
// `disarmed` or a `committed` for the same row. Only a finger gives `selected` or `deselected`.
pub type Cue<K> = armed(K) | disarmed(K) | opened(K) | committed(K) | selected(K) | deselected(K)

Cue<K: Shown> is Shown {
  fn text(self) -> Text {
    match self {
      :armed(key) => "armed {key}"
      :disarmed(key) => "disarmed {key}"
      :opened(key) => "opened {key}"
      :committed(key) => "committed {key}"
      :selected(key) => "selected {key}"
      :deselected(key) => "deselected {key}"
    }
  }
}

// How to draw a row. Its content is moved right by `offset`, or left if that's negative.
pub data RowView<K, Id> {
  key: K,
  offset: Int,
  height: Length,
  buttons: List<Button<Id>>,
  is_armed: Bool,
  is_selected: Bool,
}

// Two rows had the same key. These are their positions.
pub data DuplicateKey { first: Int, second: Int }

DuplicateKey is Shown {
  fn text(self) -> Text { "rows {@first} and {@second} have the same key" }
}

// K is the type of a row's key, and Id names an action.
pub type SwipeList<K: Key + Copy + Owned, Id: Equal + Copy + Owned> {
  pub readonly settings: Settings,

  // The latest time that the list has been told.
  pub readonly now: Duration = -forever,

  // The caller's rows.
  internal readonly listing: Listing<K, Id>,

  // The row that rests open. It stays set while that row is swiped again, until the finger lifts.
  pub readonly open: OpenRow<K>? = none,
  rests_from: Duration = -forever,  // When the open row's buttons last change or stop moving.

  // The motions are all dropped when the last one ends, so that a frame needn't look at each.
  motions: Map<K, Motion> = Map(),
  moves_until: Duration = -forever,

  // The finger that's being followed.
  internal readonly drag: Drag<K, Id>? = none,
  armed: K? = none,  // The row that the cues have said is armed.
  cues: List<Cue<K>> = [],

  // The selected rows, and since when.
  internal readonly selected: Map<K, Stamp> = Map(),
  internal readonly selects: Int = 0,
  internal readonly landing: Stamp = Stamp { selects: 0, time: -forever },  // When `drag` began.

  // The actions that the caller hasn't taken yet.
  internal readonly outbox: Outbox<K, Id>,

  // Rows whose removals were delivered, but which the caller still lists. They stay collapsed, so
  // that they can't be removed again while the caller's own data catches up.
  gone: Set<K> = Set(),
}
  // Time never goes back, and the settings never change.
  claim every pub method { @now >= old @now and @settings == old @settings }

  // Only `set_rows` changes the rows.
  claim every pub method except [set_rows] { identical(@listing.rows, old @listing.rows) }

  // The open row is listed, and only lifting a finger opens one.
  claim if @open is some(open) { @listing.rows.has(open.key) }
  claim every pub method except [touch_up] { @open is none or @open == old @open }

  // Only listed rows move, and they stop within one animation. `rests_from` outlasts the open row's
  // motion, which may be dropped once it ends.
  claim every key, _ in @motions { @listing.rows.has(key) }
  claim every _, motion in @motions { motion.end <= @moves_until }
  claim @moves_until <= @now + @settings.animation
  claim @rests_from <= @now + @settings.animation
  claim if @open is some(open) and @motions.get(open.key) is some(motion) {
    motion.end <= @rests_from
  }

  // The finger is never on a row that has been removed, and it knows of any change to its row. Only
  // a swipe arms a row, and only a plain tap can become a long press.
  claim if @drag is some(held) {
    is_listed_alike(held.next_row else held.row_at_report, @listing.rows)
      and not @outbox.pending.has(held.key())
      and not @gone.has(held.key())
  }

  claim if @drag is some(held) { held.last.time <= @now }
  claim if @armed is some(key) { is_swiping(@drag, key) }
  claim if @drag is some(held) and held.selects_at is not none {
    held.tap is :plain and @settings.long_press is not none
  }

  // Other calls can end a drag, but can't alter it, or move a shut row from under the finger.
  claim every pub method except [touch_down, touch_move, set_rows] {
    @drag is none or identical(@drag, old @drag)
  }

  claim every pub method except [touch_down, touch_move] {
    if @drag is some(held) and held.phase is :undecided and (old self).is_shut(held.key()) {
      @is_shut(held.key())
    }
  }

  // Only a row that's listed, and isn't removed, can be selected. With long presses off, only the
  // caller can begin a selection.
  claim every key, _ in @selected {
    @listing.rows.has(key) and not @outbox.pending.has(key) and not @gone.has(key)
  }

  claim every pub method except [select] {
    if (old @selected).is_empty() and @settings.long_press is none { @selected.is_empty() }
  }

  // A row only joins a group when a finger lands, and only leaves it by leaving the selection.
  claim @landing.selects <= @selects
  claim every _, since in @selected { since.selects < @selects and since.time <= @now }
  claim every pub method except [touch_down] {
    @landing == old @landing
      and every key, _ in @selected { @is_grouped(key) == (old self).is_grouped(key) }
  }

  // Only these methods add an action, drop one or deliver one.
  claim every pub method except [touch_up, perform, undo, take_commands, flush] {
    identical(@outbox, old @outbox)
  }

  // A delivered row is only remembered while it's listed, so a new row can't inherit its removal.
  claim every key in @gone { @listing.rows.has(key) and not @outbox.pending.has(key) }
  claim every pub method except [set_rows, restore, take_commands, flush] {
    identical(@gone, old @gone)
  }

pub fn SwipeList.new(settings: Settings = Settings {}) -> SwipeList<K, Id> {
  SwipeList { settings, listing: Listing.new(), outbox: Outbox.new() }
}

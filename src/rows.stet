// What the caller tells the package: its rows, their actions, its touches and how swipes should
// feel.

// A distance on the screen. Like a touch's position, it's in whole pixels and fits in an i32.
pub type Length = Int where 0 <= it <= 0x7fff_ffff
pub type Width = Int where 1 <= it <= 0x7fff_ffff

// The edge of a row that buttons are behind. `sign` is the direction in which the row moves to show
// them.
pub table Side | sign: Int {
  left         | 1
  right        | -1
}

internal fn Side.other(self) -> Side {
  if self is :left { :right } else { :left }
}

// What an action does to its row.
pub type Effect =
  | harmless     // It's easy to take back, like marking a message as read, so a flick may run it.
  | destructive  // It loses something but the row stays, like clearing a chat. No flick runs it.
  | removal      // It's destructive and the row goes, so it waits while an undo is offered.

pub data Action<Id> {
  id: Id,
  effect: Effect,
  width: Width = 72,        // The width of its button while the row rests open.
  needs_tap: Bool = false,  // If this is set, no swipe runs it, even as its side's main action.
}

// Each side lists its actions from the row's edge inward, and the first is its main action.
pub data Row<K, Id> {
  key: K,
  width: Width,
  height: Length,
  left: List<Action<Id>> = [],
  right: List<Action<Id>> = [],
}

pub fn Row.actions(self, side: Side) -> [Action<Id>] {
  match side {
    :left => @left
    :right => @right
  }
}

// The action that swiping can run on this side, if there is one. There's none if the row can't move
// as far as its threshold.
pub fn Row.swipe_action(self, side: Side, settings: Settings) -> read Action<Id>? {
  main = try @actions(side).first()
  if main.needs_tap or @threshold(side, settings) > @width { none } else { main }
}

// Whether this side has another main action than it had. A button's width makes no difference.
internal fn Row.replaces_main<K, Id: Equal>(self, was: Row<K, Id>, side: Side) -> Bool {
  before = was.actions(side).first() else return not @actions(side).is_empty()
  after = @actions(side).first() else return true
  after.id != before.id or after.effect != before.effect or after.needs_tap != before.needs_tap
}

pub fn Row.find_action<K, Id: Equal + Copy>(self, id: Id) -> (Side, Action<Id>)? {
  claim if result is some((side, action)) {
    action.id == id and @actions(side).has(action)
  } else {
    every action in @left + @right { action.id != id }
  }

  for side in Side.all {
    if @actions(side).first_where(action => action.id == id) is some(action) {
      return (side, action)
    }
  }

  none
}

// How far the row has moved when it rests open. Buttons that don't fit in it are squeezed.
pub fn Row.open_width(self, side: Side) -> Length {
  claim result == min(@actions(side).sum(action => action.width), @width)

  var total: Length = 0
  for action in @actions(side) { total = min(total + action.width, @width) }
  total
}

// How far the row can ever move. A side with no actions has nothing to fill a gap with.
pub fn Row.widest_gap(self, side: Side) -> Length {
  if @actions(side).is_empty() { 0 } else { @width }
}

// One report of where a finger is. `x` is measured from the left edge of a closed row, and `y` on
// the screen, so that it doesn't scroll with the list. `time` is since any moment that the caller
// likes, on a clock that doesn't jump.
pub data Touch { x: i32, y: i32, time: Duration, finger: Int = 0 }

pub type Percent = Int where 0 <= it <= 100
pub type Span = Duration where it >= 0s
pub type Hold = Duration where it > 0s

// The defaults suit pixels of about 160 to the inch, such as CSS pixels, points or dp.
pub data Settings {
  // How far a finger can wander and still be tapping.
  slop: Length = 10,

  // A finger that lifts at this many pixels a second or more has flicked the row.
  flick_speed: Width = 400,

  // A swipe arms the main action once it passes this much of the row's width.
  threshold_percent: Percent = 50,

  // It disarms this far back from there, so that a shaky finger doesn't make it flicker.
  hysteresis: Width = 16,

  // A destructive action isn't armed until the row has stayed past the threshold for this long.
  hold: Hold = 100ms,

  // Nor is it armed until the swipe has lasted this long. `hold` alone doesn't rule out a quick
  // flick, since one that starts on an open row is past the threshold almost at once.
  flick_time: Span = 200ms,

  // How long a removal can be undone.
  grace: Span = 5s,

  // How long a row takes to slide, collapse or come back. Use 0s for reduced motion.
  animation: Span = 250ms,

  // How long a finger has to stay on a row to select it. With none, there are no long presses.
  long_press: Hold? = none,
}

// The gap at which the main action arms. It's always well clear of the open buttons, so that an
// armed row disarms before it's back at them.
pub fn Row.threshold(self, side: Side, settings: Settings) -> Int {
  max(@width * settings.threshold_percent / 100, @open_width(side) + 2 * settings.hysteresis)
}

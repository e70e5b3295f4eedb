// Plays sessions of jumbled touches, changes and slow frames, and watches them from outside for a
// broken rule. The referee has its own records, and uses none of the package's helpers.
import swipe { Action, Button, Command, Cue, OpenRow, Row, RowView, Settings, Touch }
import ./inbox { Inbox, Verb, at }
import ./steps { Listed, Name, Step, row_of }
import ./stroke { Ending, Press, Stroke, Version, open_gap, uncovered }

type View = RowView<Text, Verb>

// A removal: the row that was touched, all its rows, and when it's due.
data Owed { key: Text, keys: List<Text>, due: Duration }

pub data Referee {
  list: Inbox,
  rows: List<Row<Text, Verb>> = [],
  versions: Map<Text, List<Version>> = Map(),  // Those of each row since its key was last left out.
  ms: Int = 0,
  now: Duration = 0s,           // The latest time that the list has been told.
  overtaken: List<Inbox> = [],  // The list before each frame that's ahead of the touches.
  stroke: Stroke? = none,
  under_finger: Verb? = none,    // The button that was where the stroke landed, at that time.
  is_plain: Bool = false,        // Whether the stroke began with no row open.
  presses_at: Duration? = none,  // When the stroke becomes a long press, if it can.
  open: OpenRow<Text>? = none,
  still_from: Duration? = none,  // When the open row comes to rest. It's none while it's held.
  armed: Text? = none,
  ready: List<Command<Text, Verb>> = [],
  owed: List<Owed> = [],
  spent: List<Text> = [],  // The listed rows whose removals were delivered.
  selected: Map<Text, Duration> = Map(),  // When each was selected.
  group: List<Text> = [],  // The rows that have stayed selected since the stroke landed.
  toggles: List<Cue<Text>> = [],  // The cues that are owed for a finger's changes to the selection.
  delivered: Int = 0,
  undone: Int = 0,
  taps_run: Int = 0,
  long_presses: Int = 0,
  group_touches: Int = 0,
  destructive_swipes: Int = 0,
  changed_runs: Int = 0,  // Touches that ran an action, though their row changed under them.
}

// Plays these steps on three usual rows, and then flushes. It checks the list after each.
pub fn played(steps: [Step], settings: Settings = Settings {}) -> Referee {
  var referee = Referee { list: Inbox.new(settings) }
  opening: List<Step> = [:wait(0), :relist(Name.all.map(name => Listed.usual(name)))]
  for step in opening + steps + [Step.flush] { referee.play(step) }
  referee
}

fn Referee.row(self, key: Str) -> Row<Text, Verb>? { @rows.first_where(row => row.key == key) }

fn Referee.is_removed(self, key: Str) -> Bool {
  @spent.has(key) or @owed.any(owed => owed.keys.has(key))
}

fn Referee.play(edit self, step: Step) {
  was_open = copy @open
  time = @ms * 1ms
  var acted_on: Text? = none

  // `before` is how the rows look at the time of this step, just before it's taken.
  @now = max(@now, told(step, @ms) else @now)
  var waited = copy @list
  waited.advance(@now)
  before = waited.views()
  @check_easing(@list.views(), before)
  @press_if_due()

  rows_before = copy @rows
  if step is :move(x, y, finger) | :lift(x, y, finger) { @follow(at(x, @ms, y, finger), before) }
  stroke_before = copy @stroke
  match step {
    :land(name, x, finger) => @land(name.name, at(x, @ms, finger: finger), before)
    :move(x, y, finger) => @list.touch_move(at(x, @ms, y, finger))
    :lift(x, y, finger) => acted_on = @lift(at(x, @ms, y, finger))
    :cancel(finger) => {
      @list.touch_cancel(at(0, @ms, finger: finger))
      if @stroke?.first.finger == finger { @stroke = none }
    }
    :wait(ms) => {
      @ms += ms
      @list.advance(@ms * 1ms)
    }
    :miss_frames(ms) => @ms += ms
    :slow_frame(ms) => {
      if @list.now <= time { @overtaken.clear() }
      @overtaken.push(@list)
      @list.advance((@ms + ms) * 1ms)
    }
    :relist(listed) => @relist(listed.map(row_of), before)
    :perform(name, verb) => acted_on = @perform(name.name, verb)
    :undo(name) => {
      is_in_time = @owed.any(owed => owed.keys.has(name.name) and time < owed.due)
      expect @list.undo(name.name, time) == is_in_time
      if is_in_time {
        @owed.retain(owed => not owed.keys.has(name.name))
        @undone += 1
      }
    }
    :restore(name) => {
      expect @list.restore(name.name, time) == @spent.has(name.name)
      @spent.retain(key => key != name.name)
    }
    :select(name) => {
      @list.select(name.name)
      if @row(name.name) is not none and not @is_removed(name.name) {
        _ = @selected.get_or_insert(name.name, @now)
      }
    }
    :deselect(name) => {
      @list.deselect(name.name)
      @selected.swap_remove(name.name)
    }
    :clear_selection => {
      @list.clear_selection()
      @selected.clear()
    }
    :close => {
      @list.close(time)
      @stroke = none
      @open = none
    }
    :collect => @collect(@list.take_commands(), @now)
    :flush => @collect(@list.flush(), Duration.from_seconds(Int.max_value()))
  }

  @group.retain(key => @selected.has(key))
  if @stroke?.gesture == :swiping {
    @still_from = none
  } else if stroke_before?.gesture == :swiping {
    @still_from = @now + @list.settings.animation
  }

  expect @list.open == @open and @list.gesture() == (@stroke?.gesture else :idle)
  @check_cues(acted_on, opened: if @open == was_open { none } else { @open?.key })
  @check_views()
  @check_jumps(rows_before, before, stroke_before)
  @check_wake()
}

// The time that a step tells the list, if any.
fn told(step: Step, ms: Int) -> Duration? {
  match step {
    :relist(_) | :collect | :flush | :miss_frames(_) => none
    :select(_) | :deselect(_) | :clear_selection => none
    :wait(pause) | :slow_frame(pause) => (ms + pause) * 1ms
    else => ms * 1ms
  }
}

fn Referee.press_if_due(edit self) {
  due = @presses_at else return
  if due > @now or @stroke?.gesture != :undecided { return }
  stroke = @stroke.take() else return
  if not @selected.has(stroke.row.key) { @toggle(stroke.row.key, due) }
  @long_presses += 1
}

fn Referee.land(edit self, key: Str, touch: Touch, views: [View]) {
  @list.touch_down(key, touch)
  if @stroke is some(stroke) and stroke.first.finger != touch.finger { return }
  @stroke = none
  @group = @selected.filter((_, since) => since <= touch.time).keys()
  @is_plain = @open is none
  can_press = @open is none and not @selected.has(key)
  @presses_at = if can_press and @list.settings.long_press is some(wait) {
    @now + wait
  } else {
    none
  }

  if @open?.key != key { @open = none }
  if @row(key) is some(row) and not @is_removed(key) {
    view = views.first_where(other => other.key == key) else panic("a listed row has a view")
    seen = if touch.time < @now { @earlier_view(key, touch.time) } else { some(view) }
    @under_finger = seen?.buttons.first_where(button => covers(button, touch.x))?.action
    index = view.buttons.find_where(button => covers(button, touch.x))
    is_in_time = touch.time == @now or (@still_from is some(still) and still <= touch.time)
    is_live = is_in_time and @open?.side.sign == view.offset.sign()
    pressed: Press? = if is_live and index is some(found) {
      Press { action: uncovered(row, view.offset)[found], sign: view.offset.sign() }
    } else {
      none
    }

    var landed = Stroke.new(row, touch, pressed, @list.settings)
    landed.catch_up(@versions[key])
    @stroke = landed
  }
}

fn covers(button: Button<Verb>, x: Int) -> Bool { button.x <= x < button.x + button.width }

// How a row looked at a time that a slow frame has passed over.
fn Referee.earlier_view(self, key: Str, time: Duration) -> View? {
  var list = copy @overtaken.last_where(was => was.now <= time) else panic("a frame passed it")
  list.advance(time)
  list.view(key)
}

fn Referee.follow(edit self, touch: Touch, views: [View]) {
  open_sign = @open?.side.sign else 0
  if edit @stroke is some(stroke) and stroke.first.finger == touch.finger {
    view =
      views.first_where(other => other.key == stroke.row.key) else panic("a held row is listed")
    stroke.follow(touch, view.offset, open_sign)
    if stroke.gesture == :scrolling { @open = none }
  }
}

// Returns the row that it acted on.
fn Referee.lift(edit self, touch: Touch) -> Text? {
  tapped = @list.touch_up(touch)
  if @stroke?.first.finger != touch.finger {
    expect tapped is none
    return none
  }

  stroke = try @stroke.take()
  key = stroke.row.key
  is_plain_tap = stroke.gesture == :undecided and @is_plain
  expect tapped == if is_plain_tap and @selected.is_empty() { some(key) } else { none }
  if is_plain_tap and not @selected.is_empty() { @toggle(key, touch.time) }

  // Where there's a choice, this takes the one that the list made.
  var flushed = copy @list
  has_run = flushed.flush().size > @ready.size + @owed.sum(owed => owed.keys.size)
  endings = stroke.endings(touch.time)
  chosen = endings.first_where(
    ending => (ending is :run(_)) == has_run and @open_after(ending, key) == @list.open
  )
  expect chosen is not none

  // Whatever the model says, nothing comes of a vertical drag, and a brief swipe destroys nothing.
  is_tap = stroke.gesture == :undecided
  is_sideways = not is_tap and (Int(touch.x) - stroke.first.x).abs() > stroke.height()
  expect is_sideways or @list.open is none or @list.open == @open
  @open = @list.open
  :run(action) = try chosen else return none
  is_brief = touch.time - stroke.first.time < max(@list.settings.hold, @list.settings.flick_time)
  expect is_tap or (is_sideways and (action.effect == :harmless or not is_brief))

  // Nor does a tap run a button that wasn't under it when it landed.
  expect not is_tap or @under_finger == action.id
  if is_tap { @taps_run += 1 } else if action.effect != :harmless { @destructive_swipes += 1 }
  if stroke.row != stroke.landed_on { @changed_runs += 1 }
  if @run(key, action, @group, is_tap) > 1 { @group_touches += 1 }
  key
}

fn Referee.toggle(edit self, key: Str, time: Duration) {
  if @selected.swap_remove(key) is not none {
    @toggles.push(:deselected(key))
  } else {
    @selected[key] = time
    @toggles.push(:selected(key))
  }
}

fn Referee.open_after(self, ending: Ending, key: Str) -> OpenRow<Text>? {
  match ending {
    :stay => @open
    :open(sign) => OpenRow { key, side: if sign > 0 { :left } else { :right } }
    :close | :run(_) => none
  }
}

// Returns the row that it acted on.
fn Referee.perform(edit self, key: Str, verb: Verb) -> Text? {
  actions = if @row(key) is some(row) and not @is_removed(key) { row.left + row.right } else { [] }
  action = actions.first_where(other => other.id == verb)
  expect @list.perform(key, verb, @ms * 1ms) == (action is not none)
  _ = @run(key, try action, @selected.keys(), is_tap: true)
  key
}

// Returns how many rows the action reached.
fn Referee.run(edit self, key: Str, action: Action<Verb>, group: [Text], is_tap: Bool) -> Int {
  keys = @rows
    .filter(row => if group.has(key) { group.has(row.key) } else { row.key == key })
    .filter(
      row => (row.left + row.right).any(
        own => own.id == action.id and (is_tap or not own.needs_tap)
      )
    )
    .map(row => row.key)
  expect keys.has(key) and not keys.any(other => @is_removed(other))
  @stroke = none
  @open = none
  @selected.retain((other, _) => not keys.has(other))
  if action.effect == :removal {
    @owed.push(Owed { key, keys, due: @now + @list.settings.grace })
  } else {
    @ready += keys.map(other => Command { key: other, action: action.id, effect: action.effect })
  }

  keys.size
}

fn Referee.relist(edit self, take rows: List<Row<Text, Verb>>, views: [View]) {
  if Set.of(rows.map(row => row.key)).size < rows.size {
    expect @list.set_rows(rows) fails _
    return
  }

  @list.set_rows(rows)
  kept = rows.filter(row => @keeps(row, views))
  if kept.first_where(row => row.key == @stroke?.row.key) is some(row) {
    if edit @stroke is some(stroke) { stroke.relist(row, @now) }
  } else {
    @stroke = none
  }

  if (copy @open) is some(open) {
    sign = open.side.sign
    if kept.first_where(row => row.key == open.key and open_gap(row, sign) > 0) is some(row) {
      was = @row(open.key) else panic("the open row is listed")
      if @still_from is some(still) and uncovered(row, sign) != uncovered(was, sign) {
        slides = open_gap(row, sign) != open_gap(was, sign)
        @still_from = max(still, if slides { @now + @list.settings.animation } else { @now })
      }
    } else {
      @open = none
    }
  }

  @spent.retain(key => rows.any(row => row.key == key))
  @selected.retain((key, _) => rows.any(row => row.key == key))
  @versions.retain((key, _) => rows.any(row => row.key == key))
  for row in rows {
    if @row(row.key) != row {
      @versions.get_or_insert(row.key, []).push(Version { row, since: @now })
    }
  }

  @rows = rows
}

// Whether a row that's being listed has the width that it had, and actions on the side that it
// shows.
fn Referee.keeps(self, row: Row<Text, Verb>, views: [View]) -> Bool {
  signs = [
    if @stroke?.row.key == row.key { @stroke?.sign() else 0 } else { 0 },
    views.first_where(view => view.key == row.key)?.offset else 0,
    if @open?.key == row.key { @open?.side.sign else 0 } else { 0 },
  ]
  @row(row.key)?.width == row.width
    and not (signs.first_where(sign => sign != 0) is some(shown) and open_gap(row, shown) == 0)
}

// Checks that the commands are exactly those that are ready, and then the removals that are due.
fn Referee.collect(edit self, commands: [Command<Text, Verb>], time: Duration) {
  removed = @owed.filter(owed => owed.due <= time).flat_map(owed => owed.keys)
  removals = removed.map(key => Command<Text, Verb> { key, action: :delete, effect: :removal })
  expect commands == replace(edit @ready, []) + removals
  @owed.retain(owed => owed.due > time)
  @spent += removed.filter(key => @row(key) is not none)
  @delivered += removed.size
}

fn Referee.check_cues(edit self, take acted_on: Text?, take opened: Text?) {
  var toggles = List<Cue<Text>>()
  for cue in @list.take_cues() {
    match cue {
      :armed(key) => expect replace(edit @armed, key) is none
      :disarmed(key) => expect @armed.take() == key
      :opened(key) => expect opened.take() == key
      :committed(key) => expect acted_on.take() == key and (@armed.take() else key) == key
      :selected(_) | :deselected(_) => toggles.push(cue)
    }
  }

  expect acted_on is none and opened is none and toggles == replace(edit @toggles, [])
  is_armed = @stroke?.arms_at() is some(time) and time <= @now
  expect @armed == if is_armed { @stroke?.row.key } else { none }
}

fn Referee.check_views(self) {
  offered = @owed.filter(owed => owed.due > @now)
  expect @list.undo_offers()
      .map(offer => Owed { key: offer.key, keys: offer.keys.value, due: offer.deadline })
    == offered
  expect @list.selection() == @rows.map(row => row.key).filter(key => @selected.has(key))
  for row in @rows {
    view = @list.view(row.key) else panic("a listed row has a view")
    check_buttons(view, row)
    expect view.is_armed == (@armed == row.key) and view.is_selected == @selected.has(row.key)
    expect @list.is_removed(row.key) == @is_removed(row.key)
    if @held_at(row.key) is some(offset) { expect view.offset == offset }
  }

  // If nothing else were to happen, this is how the list would come to rest.
  var later = copy @list
  if @stroke is some(stroke) { later.touch_cancel(stroke.first) }
  later.advance(@now + later.settings.animation)
  expect later.views().map(view => (view.key, (view.offset, Int(view.height))))
    == @rows.map(row => (row.key, @at_rest(row)))
}

fn Referee.held_at(self, key: Str) -> Int? {
  if @stroke?.row.key == key { @stroke?.offset() } else { none }
}

fn check_buttons(view: View, row: Row<Text, Verb>) {
  expect view.buttons.map(button => button.action)
    == uncovered(row, view.offset).map(action => action.id)
  var filled = 0
  for button in view.buttons {
    expect button.x == if view.offset > 0 { filled } else { row.width - filled - button.width }
    filled += button.width
  }

  expect filled == view.offset.abs() <= row.width
}

// As time passes, a row only gets nearer to where it belongs, though a removed one slides out
// first.
fn Referee.check_easing(self, earlier: [View], later: [View]) {
  for index, row in @rows {
    (offset, height) = @at_rest(row)
    from = earlier[index]
    to = later[index]
    expect is_between(to.height, from.height, height)
    if not @is_removed(row.key) {
      expect is_between(to.offset, from.offset, @held_at(row.key) else offset)
    }
  }
}

fn is_between(value: Int, from: Int, to: Int) -> Bool { min(from, to) <= value <= max(from, to) }

// A new row starts at rest. No call makes another jump, unless a finger moves it, its size changes
// or it loses the actions that it's showing. A removed row may jump whenever it changes.
fn Referee.check_jumps(self, rows_before: [Row<Text, Verb>], before: [View], stroke: Stroke?) {
  for index, view in @list.views() {
    row = @rows[index]
    place = rows_before.find_where(other => other.key == row.key) else {
      expect (view.offset, Int(view.height)) == @at_rest(row)
      continue
    }

    was = before[place]
    listed = rows_before[place]
    is_excused = if @is_removed(row.key) { listed != row } else { listed.width != row.width }
    if is_excused or @list.settings.animation == 0s { continue }
    held = if stroke?.row.key == row.key { stroke?.offset() } else { none }
    offset = held else was.offset
    expect view.offset == if open_gap(row, offset) == 0 { 0 } else { offset }
    expect view.height == was.height or listed.height != row.height
    if view.offset == was.offset and uncovered(row, offset) == uncovered(listed, offset) {
      expect view.buttons == was.buttons
    }
  }
}

// A caller that sleeps until `next_wake` misses nothing.
fn Referee.check_wake(self) {
  wake = @list.next_wake() else (@now + 24h)
  if wake == @now { return }

  var later = copy @list
  later.advance(wake - 1us)
  expect wake > @now and later.views() == @list.views()
  expect later.take_cues().is_empty() and later.take_commands().is_empty()
}

// The offset and the height that a row should end up with.
fn Referee.at_rest(self, row: Row<Text, Verb>) -> (Int, Int) {
  sign = if @open is some(open) and open.key == row.key { open.side.sign } else { 0 }
  (open_gap(row, sign) * sign, if @is_removed(row.key) { 0 } else { row.height })
}

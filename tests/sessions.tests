// Plays sessions of jumbled touches, changes and slow frames, and watches them from outside for a
// broken rule. The referee has its own records, and uses none of the package's helpers.
import random
import swipe { Action, Button, Command, Cue, Length, OpenRow, Row, RowView, Settings, Touch, Width }
import ./inbox { Inbox, Verb, at, effect_of, mail }
import ./stroke { Ending, Press, Stroke, Version, open_gap, uncovered }

type View = RowView<Text, Verb>
type Name = a | b | c
type Finger = Int where 0 <= it <= 1
type Across = i32 where -20 <= it <= 380
type Down = i32 where -200 <= it <= 200
type Pause = Int where 0 <= it <= 6000

data Offered { verb: Verb, width: Width, needs_tap: Bool }
data Shape { width: Width, height: Length, left: List<Offered>, right: List<Offered> }

// A chat's right side has a main action that's destructive, but isn't a removal.
type Listed = usual(Name) | chat(Name) | shaped(Name, Shape)

type Step =
  | land(Name, Across, Finger)
  | move(Across, Down, Finger)
  | lift(Across, Down, Finger)
  | cancel(Finger)
  | wait(Pause)
  | miss_frames(Pause)  // Time passes, and the list only learns that from a later call.
  | slow_frame(Pause)   // The list's clock gets ahead of the touches'.
  | relist(List<Listed>)
  | perform(Name, Verb)
  | undo(Name)
  | restore(Name)
  | select(Name)
  | deselect(Name)
  | clear_selection
  | close
  | collect
  | flush

// A removal: the row that was touched, all its rows, and when it's due.
data Owed { key: Text, keys: List<Text>, due: Duration }

data Referee {
  list: Inbox,
  rows: List<Row<Text, Verb>> = [],
  versions: Map<Text, List<Version>> = Map(),  // Those of each row since its key was last left out.
  ms: Int = 0,
  now: Duration = 0s,           // The latest time that the list has been told.
  overtaken: List<Inbox> = [],  // The list before each frame that's ahead of the touches.
  stroke: Stroke? = none,
  under_finger: Verb? = none,    // The button that was where the stroke landed, at that time.
  is_plain: Bool = false,        // Whether the stroke began with no row open.
  presses_at: Duration? = none,  // When the stroke becomes a long press, if it can.
  open: OpenRow<Text>? = none,
  still_from: Duration? = none,  // When the open row comes to rest. It's none while it's held.
  armed: Text? = none,
  ready: List<Command<Text, Verb>> = [],
  owed: List<Owed> = [],
  spent: List<Text> = [],  // The listed rows whose removals were delivered.
  selected: Map<Text, Duration> = Map(),  // When each was selected.
  group: List<Text> = [],  // The rows that have stayed selected since the stroke landed.
  toggles: List<Cue<Text>> = [],  // The cues that are owed for a finger's changes to the selection.
  delivered: Int = 0,
  undone: Int = 0,
  taps_run: Int = 0,
  long_presses: Int = 0,
  group_touches: Int = 0,
  destructive_swipes: Int = 0,
  changed_runs: Int = 0,  // Touches that ran an action, though their row changed under them.
}

fn row_of(listed: Listed) -> Row<Text, Verb> {
  match listed {
    :usual(name) => mail(name.name)
    :chat(name) => Row { ..mail(name.name), right: [Action { id: :clear, effect: :destructive }] }
    :shaped(name, shape) => Row {
      key: name.name,
      width: shape.width,
      height: shape.height,
      left: shape.left.map(action_of),
      right: shape.right.map(action_of),
    }
  }
}

fn action_of(offered: Offered) -> Action<Verb> {
  Action {
    id: offered.verb,
    effect: effect_of(offered.verb),
    width: offered.width,
    needs_tap: offered.needs_tap,
  }
}

fn Referee.row(self, key: Str) -> Row<Text, Verb>? { @rows.first_where(row => row.key == key) }

fn Referee.is_removed(self, key: Str) -> Bool {
  @spent.has(key) or @owed.any(owed => owed.keys.has(key))
}

fn Referee.play(edit self, step: Step) {
  was_open = copy @open
  time = @ms * 1ms
  var acted_on: Text? = none

  // `before` is how the rows look at the time of this step, just before it's taken.
  @now = max(@now, told(step, @ms) else @now)
  var waited = copy @list
  waited.advance(@now)
  before = waited.views()
  @check_easing(@list.views(), before)
  @press_if_due()

  rows_before = copy @rows
  if step is :move(x, y, finger) | :lift(x, y, finger) { @follow(at(x, @ms, y, finger), before) }
  stroke_before = copy @stroke
  match step {
    :land(name, x, finger) => @land(name.name, at(x, @ms, finger: finger), before)
    :move(x, y, finger) => @list.touch_move(at(x, @ms, y, finger))
    :lift(x, y, finger) => acted_on = @lift(at(x, @ms, y, finger))
    :cancel(finger) => {
      @list.touch_cancel(at(0, @ms, finger: finger))
      if @stroke?.first.finger == finger { @stroke = none }
    }
    :wait(ms) => {
      @ms += ms
      @list.advance(@ms * 1ms)
    }
    :miss_frames(ms) => @ms += ms
    :slow_frame(ms) => {
      if @list.now <= time { @overtaken.clear() }
      @overtaken.push(@list)
      @list.advance((@ms + ms) * 1ms)
    }
    :relist(listed) => @relist(listed.map(row_of), before)
    :perform(name, verb) => acted_on = @perform(name.name, verb)
    :undo(name) => {
      is_in_time = @owed.any(owed => owed.keys.has(name.name) and time < owed.due)
      expect @list.undo(name.name, time) == is_in_time
      if is_in_time {
        @owed.retain(owed => not owed.keys.has(name.name))
        @undone += 1
      }
    }
    :restore(name) => {
      expect @list.restore(name.name, time) == @spent.has(name.name)
      @spent.retain(key => key != name.name)
    }
    :select(name) => {
      @list.select(name.name)
      if @row(name.name) is not none and not @is_removed(name.name) {
        _ = @selected.get_or_insert(name.name, @now)
      }
    }
    :deselect(name) => {
      @list.deselect(name.name)
      @selected.swap_remove(name.name)
    }
    :clear_selection => {
      @list.clear_selection()
      @selected.clear()
    }
    :close => {
      @list.close(time)
      @stroke = none
      @open = none
    }
    :collect => @collect(@list.take_commands(), @now)
    :flush => @collect(@list.flush(), Duration.from_seconds(Int.max_value()))
  }

  @group.retain(key => @selected.has(key))
  if @stroke?.gesture == :swiping {
    @still_from = none
  } else if stroke_before?.gesture == :swiping {
    @still_from = @now + @list.settings.animation
  }

  expect @list.open == @open and @list.gesture() == (@stroke?.gesture else :idle)
  @check_cues(acted_on, opened: if @open == was_open { none } else { @open?.key })
  @check_views()
  @check_jumps(rows_before, before, stroke_before)
  @check_wake()
}

// The time that a step tells the list, if any.
fn told(step: Step, ms: Int) -> Duration? {
  match step {
    :relist(_) | :collect | :flush | :miss_frames(_) => none
    :select(_) | :deselect(_) | :clear_selection => none
    :wait(pause) | :slow_frame(pause) => (ms + pause) * 1ms
    else => ms * 1ms
  }
}

fn Referee.press_if_due(edit self) {
  due = @presses_at else return
  if due > @now or @stroke?.gesture != :undecided { return }
  stroke = @stroke.take() else return
  if not @selected.has(stroke.row.key) { @toggle(stroke.row.key, due) }
  @long_presses += 1
}

fn Referee.land(edit self, key: Str, touch: Touch, views: [View]) {
  @list.touch_down(key, touch)
  if @stroke is some(stroke) and stroke.first.finger != touch.finger { return }
  @stroke = none
  @group = @selected.filter((_, since) => since <= touch.time).keys()
  @is_plain = @open is none
  can_press = @open is none and not @selected.has(key)
  @presses_at = if can_press and @list.settings.long_press is some(wait) {
    @now + wait
  } else {
    none
  }

  if @open?.key != key { @open = none }
  if @row(key) is some(row) and not @is_removed(key) {
    view = views.first_where(other => other.key == key) else panic("a listed row has a view")
    seen = if touch.time < @now { @earlier_view(key, touch.time) } else { some(view) }
    @under_finger = seen?.buttons.first_where(button => covers(button, touch.x))?.action
    index = view.buttons.find_where(button => covers(button, touch.x))
    is_in_time = touch.time == @now or (@still_from is some(still) and still <= touch.time)
    is_live = is_in_time and @open?.side.sign == view.offset.sign()
    pressed: Press? = if is_live and index is some(found) {
      Press { action: uncovered(row, view.offset)[found], sign: view.offset.sign() }
    } else {
      none
    }

    var landed = Stroke.new(row, touch, pressed, @list.settings)
    landed.catch_up(@versions[key])
    @stroke = landed
  }
}

fn covers(button: Button<Verb>, x: Int) -> Bool { button.x <= x < button.x + button.width }

// How a row looked at a time that a slow frame has passed over.
fn Referee.earlier_view(self, key: Str, time: Duration) -> View? {
  var list = copy @overtaken.last_where(was => was.now <= time) else panic("a frame passed it")
  list.advance(time)
  list.view(key)
}

fn Referee.follow(edit self, touch: Touch, views: [View]) {
  open_sign = @open?.side.sign else 0
  if edit @stroke is some(stroke) and stroke.first.finger == touch.finger {
    view =
      views.first_where(other => other.key == stroke.row.key) else panic("a held row is listed")
    stroke.follow(touch, view.offset, open_sign)
    if stroke.gesture == :scrolling { @open = none }
  }
}

// Returns the row that it acted on.
fn Referee.lift(edit self, touch: Touch) -> Text? {
  tapped = @list.touch_up(touch)
  if @stroke?.first.finger != touch.finger {
    expect tapped is none
    return none
  }

  stroke = try @stroke.take()
  key = stroke.row.key
  is_plain_tap = stroke.gesture == :undecided and @is_plain
  expect tapped == if is_plain_tap and @selected.is_empty() { some(key) } else { none }
  if is_plain_tap and not @selected.is_empty() { @toggle(key, touch.time) }

  // Where there's a choice, this takes the one that the list made.
  var flushed = copy @list
  has_run = flushed.flush().size > @ready.size + @owed.sum(owed => owed.keys.size)
  endings = stroke.endings(touch.time)
  chosen = endings.first_where(
    ending => (ending is :run(_)) == has_run and @open_after(ending, key) == @list.open
  )
  expect chosen is not none

  // Whatever the model says, nothing comes of a vertical drag, and a brief swipe destroys nothing.
  is_tap = stroke.gesture == :undecided
  is_sideways = not is_tap and (Int(touch.x) - stroke.first.x).abs() > stroke.height()
  expect is_sideways or @list.open is none or @list.open == @open
  @open = @list.open
  :run(action) = try chosen else return none
  is_brief = touch.time - stroke.first.time < max(@list.settings.hold, @list.settings.flick_time)
  expect is_tap or (is_sideways and (action.effect == :harmless or not is_brief))

  // Nor does a tap run a button that wasn't under it when it landed.
  expect not is_tap or @under_finger == action.id
  if is_tap { @taps_run += 1 } else if action.effect != :harmless { @destructive_swipes += 1 }
  if stroke.row != stroke.landed_on { @changed_runs += 1 }
  if @run(key, action, @group, is_tap) > 1 { @group_touches += 1 }
  key
}

fn Referee.toggle(edit self, key: Str, time: Duration) {
  if @selected.swap_remove(key) is not none {
    @toggles.push(:deselected(key))
  } else {
    @selected[key] = time
    @toggles.push(:selected(key))
  }
}

fn Referee.open_after(self, ending: Ending, key: Str) -> OpenRow<Text>? {
  match ending {
    :stay => @open
    :open(sign) => OpenRow { key, side: if sign > 0 { :left } else { :right } }
    :close | :run(_) => none
  }
}

// Returns the row that it acted on.
fn Referee.perform(edit self, key: Str, verb: Verb) -> Text? {
  actions = if @row(key) is some(row) and not @is_removed(key) { row.left + row.right } else { [] }
  action = actions.first_where(other => other.id == verb)
  expect @list.perform(key, verb, @ms * 1ms) == (action is not none)
  _ = @run(key, try action, @selected.keys(), is_tap: true)
  key
}

// Returns how many rows the action reached.
fn Referee.run(edit self, key: Str, action: Action<Verb>, group: [Text], is_tap: Bool) -> Int {
  keys = @rows
    .filter(row => if group.has(key) { group.has(row.key) } else { row.key == key })
    .filter(
      row => (row.left + row.right).any(
        own => own.id == action.id and (is_tap or not own.needs_tap)
      )
    )
    .map(row => row.key)
  expect keys.has(key) and not keys.any(other => @is_removed(other))
  @stroke = none
  @open = none
  @selected.retain((other, _) => not keys.has(other))
  if action.effect == :removal {
    @owed.push(Owed { key, keys, due: @now + @list.settings.grace })
  } else {
    @ready += keys.map(other => Command { key: other, action: action.id, effect: action.effect })
  }

  keys.size
}

fn Referee.relist(edit self, take rows: List<Row<Text, Verb>>, views: [View]) {
  if Set.of(rows.map(row => row.key)).size < rows.size {
    expect @list.set_rows(rows) fails _
    return
  }

  @list.set_rows(rows)
  kept = rows.filter(row => @keeps(row, views))
  if kept.first_where(row => row.key == @stroke?.row.key) is some(row) {
    if edit @stroke is some(stroke) { stroke.relist(row, @now) }
  } else {
    @stroke = none
  }

  if (copy @open) is some(open) {
    sign = open.side.sign
    if kept.first_where(row => row.key == open.key and open_gap(row, sign) > 0) is some(row) {
      was = @row(open.key) else panic("the open row is listed")
      if @still_from is some(still) and uncovered(row, sign) != uncovered(was, sign) {
        slides = open_gap(row, sign) != open_gap(was, sign)
        @still_from = max(still, if slides { @now + @list.settings.animation } else { @now })
      }
    } else {
      @open = none
    }
  }

  @spent.retain(key => rows.any(row => row.key == key))
  @selected.retain((key, _) => rows.any(row => row.key == key))
  @versions.retain((key, _) => rows.any(row => row.key == key))
  for row in rows {
    if @row(row.key) != row {
      @versions.get_or_insert(row.key, []).push(Version { row, since: @now })
    }
  }

  @rows = rows
}

// Whether a row that's being listed has the width that it had, and actions on the side that it
// shows.
fn Referee.keeps(self, row: Row<Text, Verb>, views: [View]) -> Bool {
  signs = [
    if @stroke?.row.key == row.key { @stroke?.sign() else 0 } else { 0 },
    views.first_where(view => view.key == row.key)?.offset else 0,
    if @open?.key == row.key { @open?.side.sign else 0 } else { 0 },
  ]
  @row(row.key)?.width == row.width
    and not (signs.first_where(sign => sign != 0) is some(shown) and open_gap(row, shown) == 0)
}

// Checks that the commands are exactly those that are ready, and then the removals that are due.
fn Referee.collect(edit self, commands: [Command<Text, Verb>], time: Duration) {
  removed = @owed.filter(owed => owed.due <= time).flat_map(owed => owed.keys)
  removals = removed.map(key => Command<Text, Verb> { key, action: :delete, effect: :removal })
  expect commands == replace(edit @ready, []) + removals
  @owed.retain(owed => owed.due > time)
  @spent += removed.filter(key => @row(key) is not none)
  @delivered += removed.size
}

fn Referee.check_cues(edit self, take acted_on: Text?, take opened: Text?) {
  var toggles = List<Cue<Text>>()
  for cue in @list.take_cues() {
    match cue {
      :armed(key) => expect replace(edit @armed, key) is none
      :disarmed(key) => expect @armed.take() == key
      :opened(key) => expect opened.take() == key
      :committed(key) => expect acted_on.take() == key and (@armed.take() else key) == key
      :selected(_) | :deselected(_) => toggles.push(cue)
    }
  }

  expect acted_on is none and opened is none and toggles == replace(edit @toggles, [])
  is_armed = @stroke?.arms_at() is some(time) and time <= @now
  expect @armed == if is_armed { @stroke?.row.key } else { none }
}

fn Referee.check_views(self) {
  offered = @owed.filter(owed => owed.due > @now)
  expect @list.undo_offers()
      .map(offer => Owed { key: offer.key, keys: offer.keys.value, due: offer.deadline })
    == offered
  expect @list.selection() == @rows.map(row => row.key).filter(key => @selected.has(key))
  for row in @rows {
    view = @list.view(row.key) else panic("a listed row has a view")
    check_buttons(view, row)
    expect view.is_armed == (@armed == row.key) and view.is_selected == @selected.has(row.key)
    expect @list.is_removed(row.key) == @is_removed(row.key)
    if @held_at(row.key) is some(offset) { expect view.offset == offset }
  }

  // If nothing else were to happen, this is how the list would come to rest.
  var later = copy @list
  if @stroke is some(stroke) { later.touch_cancel(stroke.first) }
  later.advance(@now + later.settings.animation)
  expect later.views().map(view => (view.key, (view.offset, Int(view.height))))
    == @rows.map(row => (row.key, @at_rest(row)))
}

fn Referee.held_at(self, key: Str) -> Int? {
  if @stroke?.row.key == key { @stroke?.offset() } else { none }
}

fn check_buttons(view: View, row: Row<Text, Verb>) {
  expect view.buttons.map(button => button.action)
    == uncovered(row, view.offset).map(action => action.id)
  var filled = 0
  for button in view.buttons {
    expect button.x == if view.offset > 0 { filled } else { row.width - filled - button.width }
    filled += button.width
  }

  expect filled == view.offset.abs() <= row.width
}

// As time passes, a row only gets nearer to where it belongs, though a removed one slides out
// first.
fn Referee.check_easing(self, earlier: [View], later: [View]) {
  for index, row in @rows {
    (offset, height) = @at_rest(row)
    from = earlier[index]
    to = later[index]
    expect is_between(to.height, from.height, height)
    if not @is_removed(row.key) {
      expect is_between(to.offset, from.offset, @held_at(row.key) else offset)
    }
  }
}

fn is_between(value: Int, from: Int, to: Int) -> Bool { min(from, to) <= value <= max(from, to) }

// A new row starts at rest. No call makes another jump, unless a finger moves it, its size changes
// or it loses the actions that it's showing. A removed row may jump whenever it changes.
fn Referee.check_jumps(self, rows_before: [Row<Text, Verb>], before: [View], stroke: Stroke?) {
  for index, view in @list.views() {
    row = @rows[index]
    place = rows_before.find_where(other => other.key == row.key) else {
      expect (view.offset, Int(view.height)) == @at_rest(row)
      continue
    }

    was = before[place]
    listed = rows_before[place]
    is_excused = if @is_removed(row.key) { listed != row } else { listed.width != row.width }
    if is_excused or @list.settings.animation == 0s { continue }
    held = if stroke?.row.key == row.key { stroke?.offset() } else { none }
    offset = held else was.offset
    expect view.offset == if open_gap(row, offset) == 0 { 0 } else { offset }
    expect view.height == was.height or listed.height != row.height
    if view.offset == was.offset and uncovered(row, offset) == uncovered(listed, offset) {
      expect view.buttons == was.buttons
    }
  }
}

// A caller that sleeps until `next_wake` misses nothing.
fn Referee.check_wake(self) {
  wake = @list.next_wake() else (@now + 24h)
  if wake == @now { return }

  var later = copy @list
  later.advance(wake - 1us)
  expect wake > @now and later.views() == @list.views()
  expect later.take_cues().is_empty() and later.take_commands().is_empty()
}

// The offset and the height that a row should end up with.
fn Referee.at_rest(self, row: Row<Text, Verb>) -> (Int, Int) {
  sign = if @open is some(open) and open.key == row.key { open.side.sign } else { 0 }
  (open_gap(row, sign) * sign, if @is_removed(row.key) { 0 } else { row.height })
}

fn played(steps: [Step], settings: Settings = Settings {}) -> Referee {
  var referee = Referee { list: Inbox.new(settings) }
  opening: List<Step> = [:wait(0), :relist(Name.all.map(name => Listed.usual(name)))]
  for step in opening + steps + [Step.flush] { referee.play(step) }
  referee
}

test "no session breaks a rule" (steps: List<Step>, settings: Settings) {
  expect played(steps).owed.is_empty() and played(steps, settings).owed.is_empty()
}

// Generated steps seldom add up to a whole swipe, so these are weighted to.
fn likely_step(edit rng: random.Rng, edit x: Across) -> Step {
  name = Name.all[rng.below(3)]
  finger = if rng.below(10) == 0 { 1 } else { 0 }
  y = if rng.below(8) == 0 { Down(rng.below(401) - 200) } else { 0 }
  if rng.below(3) == 0 { x = Across(rng.below(401) - 20) }
  match rng.below(60) {
    0..=7 => :land(name, x, finger)
    8..=23 => :move(x, y, finger)
    24..=31 => :lift(x, y, finger)
    32..=43 => :wait(rng.below(150))
    44..=46 => :miss_frames(rng.below(150))
    47 => :wait(rng.below(6000))
    48 => :slow_frame(rng.below(500))
    49 | 50 => {
      var listed = Name.all.map(each_name => if rng.below(6) == 0 {
        Listed.chat(each_name)
      } else {
        :usual(each_name)
      })

      rng.shuffle(edit listed)
      :relist(listed[rng.below(2)..])
    }
    51 => :perform(name, Verb.all[rng.below(4)])
    52 | 53 => :undo(name)
    54 | 55 => :restore(name)
    56 => :cancel(finger)
    57 => :close
    else => :collect
  }
}

// The same steps, with the caller changing the selection now and then.
fn with_selecting(edit rng: random.Rng, steps: [Step]) -> List<Step> {
  var mixed = List<Step>()
  for step in steps {
    name = Name.all[rng.below(3)]
    match rng.below(100) {
      0..=14 => mixed.push(:select(name))
      15..=17 => mixed.push(:deselect(name))
      18 => mixed.push(:clear_selection)
      else => {}
    }

    mixed.push(step)
  }

  mixed
}

test "no long session breaks a rule" {
  var rng = random.new(each(1..=4)), x: Across = 0
  referee = played(List.filled_by(60_000, _ => likely_step(edit rng, edit x)))
  expect referee.delivered >= 20 and referee.undone >= 20
}

fn one_of(edit rng: random.Rng, choices: [Int]) -> Int { choices[rng.below(choices.size)] }

fn odd_settings(edit rng: random.Rng) -> Settings {
  Settings {
    slop: one_of(edit rng, [0, 3, 10, 60]),
    flick_speed: one_of(edit rng, [1, 400, 100_000]),
    threshold_percent: one_of(edit rng, [0, 30, 50, 100]),
    hysteresis: one_of(edit rng, [1, 16, 70]),
    hold: one_of(edit rng, [1, 100, 400]) * 1ms,
    flick_time: one_of(edit rng, [0, 50, 200]) * 1ms,
    grace: one_of(edit rng, [0, 100, 5000]) * 1ms,
    animation: one_of(edit rng, [0, 1, 250, 8000]) * 1ms,
  }
}

fn odd_side(edit rng: random.Rng) -> List<Offered> {
  size = rng.below(4)
  List.filled_by(size, _ => Offered {
    verb: Verb.all[rng.below(4)],
    width: one_of(edit rng, [1, 7, 40, 72, 500]),
    needs_tap: rng.below(4) == 0,
  })
}

fn odd_shape(edit rng: random.Rng) -> Shape {
  Shape {
    width: one_of(edit rng, [1, 50, 201, 360, 1000]),
    height: one_of(edit rng, [0, 1, 60, 500]),
    left: odd_side(edit rng),
    right: odd_side(edit rng),
  }
}

fn reshape(edit rng: random.Rng, edit shape: Shape) {
  other = odd_shape(edit rng)
  match rng.below(5) {
    0 => shape.width = other.width
    1 => shape.height = other.height
    2 => shape.left = other.left
    3 => shape.right = other.right
    else => shape = other
  }
}

// Likely steps, but a row changes whenever they're listed. It takes more to run an action on such
// rows, so a landing is often followed by a held swipe, and a lift by a tap.
fn odd_steps(edit rng: random.Rng, count: Size) -> List<Step> {
  var shapes = Name.all.map(_ => odd_shape(edit rng))
  var steps = List<Step>(), x: Across = 0, touched = Name.a
  for _ in 0..count {
    step = likely_step(edit rng, edit x)
    if step is :relist(listed) {
      changed = rng.below(3)
      reshape(edit rng, edit shapes[changed])
      steps.push(:relist(listed.map(row => match row {
        :usual(name) | :chat(name) | :shaped(name, _) => Listed.shaped(name, shapes[Int(name)])
      })))
    } else {
      steps.push(step)
    }

    if step is :land(name, _, _) {
      touched = name
      if rng.below(2) == 0 {
        x = Across(rng.below(401) - 20)
        steps += [:move(x, 0, 0), :wait(rng.below(500))]
      }
    }

    if step is :lift(_, _, _) and rng.below(2) == 0 {
      spot = Across(one_of(edit rng, [0, 6, 7, 40, 49, 50, 161, 200, 288, 359]))
      steps += [:land(touched, spot, 0), :lift(spot, 0, 0)]
    }
  }

  steps
}

test "no session breaks a rule, with odd settings and rows" {
  var rng = random.new(each(1..=4))
  referees = List.filled_by(100, _ => {
    settings = odd_settings(edit rng)
    played(odd_steps(edit rng, 1000), settings)
  })

  expect referees.sum(referee => referee.undone) >= 20
  expect referees.sum(referee => referee.taps_run) >= 10
  expect referees.sum(referee => referee.destructive_swipes) >= 20
}

test "no session breaks a rule while rows are selected" {
  var rng = random.new(each(1..=4)), x: Across = 0
  steps = List.filled_by(30_000, _ => likely_step(edit rng, edit x))
  referee = played(with_selecting(edit rng, steps), Settings { long_press: 150ms })
  expect referee.delivered >= 20 and referee.long_presses >= 20 and referee.group_touches >= 10
}

test "no session breaks a rule while rows are selected, with odd settings and rows" {
  var rng = random.new(each(1..=4))
  referees = List.filled_by(50, _ => {
    var settings = odd_settings(edit rng)
    if rng.below(4) > 0 { settings.long_press = one_of(edit rng, [1, 100, 500]) * 1ms }
    steps = odd_steps(edit rng, 1000)
    played(with_selecting(edit rng, steps), settings)
  })

  expect referees.sum(referee => referee.delivered) >= 20
}

// One thing about a side changes, as it might in a sync.
fn change_side(edit rng: random.Rng, edit side: List<Offered>) {
  other = Offered { verb: Verb.all[rng.below(4)], width: 72, needs_tap: false }
  if side.is_empty() {
    side.push(other)
    return
  }

  index = rng.below(side.size)
  match rng.below(10) {
    0 | 1 => side.insert(rng.below(side.size + 1), other)
    2..=4 => _ = side.remove(index)
    5 | 6 => side[index] = other
    7 => side[index].width = one_of(edit rng, [20, 72, 150])
    8 => side[index].needs_tap = rng.below(3) == 0
    else => side.reverse()
  }
}

// The same steps, but the row that was last touched keeps having its actions changed.
fn with_changes(edit rng: random.Rng, steps: [Step]) -> List<Step> {
  delete = Offered { verb: :delete, width: 72, needs_tap: false }
  usual = Shape {
    width: 360,
    height: 60,
    left: [Offered { ..delete, verb: :flag }],
    right: [delete],
  }

  var shapes = Name.all.map(_ => usual), mixed = List<Step>(), touched = Name.a
  for step in steps {
    if step is :land(name, _, _) { touched = name }
    if step is not :relist(_) { mixed.push(step) }
    if rng.below(4) > 0 { continue }
    edit shape = shapes[Int(touched)]
    if rng.below(2) == 0 {
      change_side(edit rng, edit shape.left)
    } else {
      change_side(edit rng, edit shape.right)
    }

    mixed.push(:relist(Name.all.map(name => Listed.shaped(name, shapes[Int(name)]))))
  }

  mixed
}

test "no session breaks a rule while actions keep changing" {
  var rng = random.new(each(1..=4))
  referees = List.filled_by(40, round => {
    settings = if round % 4 == 0 { odd_settings(edit rng) } else { Settings { long_press: 400ms } }
    steps = odd_steps(edit rng, 1000)
    selecting = if round % 3 == 0 { with_selecting(edit rng, steps) } else { steps }
    played(with_changes(edit rng, selecting), settings)
  })

  expect referees.sum(referee => referee.changed_runs) >= 50
}

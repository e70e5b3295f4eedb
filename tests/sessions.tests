// Plays sessions of jumbled touches, changes and slow frames, and watches them from outside for a
// broken rule. The referee has its own records, and uses none of the package's helpers.
import random
import swipe { Action, Command, Row, Touch }
import ./inbox { Inbox, Verb, at, mail, mails, new_inbox }

type Name = a | b | c
type Finger = Int where 0 <= it <= 1
type Across = i32 where -20 <= it <= 380
type Down = i32 where -200 <= it <= 200
type Pause = Int where 0 <= it <= 6000

// A row whose right side's main action is destructive, but isn't a removal.
type Listed = usual(Name) | chat(Name)

type Step =
  | land(Name, Across, Finger)
  | move(Across, Down, Finger)
  | lift(Across, Down, Finger)
  | cancel(Finger)
  | wait(Pause)
  | slow_frame(Pause)  // The list's clock gets ahead of the touches'.
  | relist(List<Listed>)
  | perform(Name, Verb)
  | undo(Name)
  | restore(Name)
  | close
  | collect
  | flush

// `reach` and `drift` are the furthest that the finger has been sideways, and up or down.
data Stroke { key: Text, first: Touch, reach: Int = 0, drift: Int = 0 }

data Referee {
  list: Inbox,
  ms: Int = 0,
  latest_ms: Int = 0,
  stroke: Stroke? = none,
  armed: Text? = none,
  owed: List<(Text, Int)> = [],  // Each removal's row, and when it's due.
  delivered: Int = 0,
  undone: Int = 0,
}

fn row_of(listed: Listed) -> Row<Text, Verb> {
  match listed {
    :usual(name) => mail(name.name)
    :chat(name) => Row { ..mail(name.name), right: [Action { id: :clear, effect: :destructive }] }
  }
}

fn Referee.play(edit self, step: Step) {
  was_open = copy @list.open
  time = @ms * 1ms

  // The row that this step may open, and the row that it may act on.
  var may_open: Text? = none, may_act: Text? = none, may_destroy = true
  match step {
    :land(name, x, finger) => {
      @list.touch_down(name.name, at(x, @ms, finger: finger))
      if @stroke is none or @stroke?.first.finger == finger {
        @stroke = Stroke { key: name.name, first: at(x, @ms, finger: finger) }
      }
    }
    :move(x, y, finger) => {
      @list.touch_move(at(x, @ms, y, finger))
      @follow(at(x, @ms, y, finger))
    }
    :lift(x, y, finger) => {
      tapped = @list.touch_up(at(x, @ms, y, finger))
      @follow(at(x, @ms, y, finger))
      if @stroke is some(stroke) and stroke.first.finger == finger {
        distance = (Int(x) - stroke.first.x).abs()
        is_tap = stroke.reach <= 10 and stroke.drift <= 10
        is_sideways = not is_tap and distance > stroke.drift
        is_press = is_tap and was_open?.key == stroke.key
        if is_sideways { may_open = stroke.key }
        if is_sideways or is_press { may_act = stroke.key }
        may_destroy = is_press or (time - stroke.first.time >= 100ms and stroke.reach >= 46)
        expect tapped is none or (is_tap and tapped == stroke.key)
        @stroke = none
      }
    }
    :cancel(finger) => @list.touch_cancel(at(0, @ms, finger: finger))
    :wait(ms) => {
      @ms += ms
      @list.advance(@ms * 1ms)
    }
    :slow_frame(ms) => {
      @list.advance((@ms + ms) * 1ms)
      @latest_ms = max(@latest_ms, @ms + ms)
    }
    :relist(listed) => @list.set_rows(listed.map(row_of)) catch _ {}
    :perform(name, verb) => if @list.perform(name.name, verb, time) { may_act = name.name }
    :undo(name) => {
      is_in_time = @owed.any(((key, due)) => key == name.name and @latest_ms < due)
      expect @list.undo(name.name, time) == is_in_time
      if is_in_time {
        @owed.retain(((key, _)) => key != name.name)
        @undone += 1
      }
    }
    :restore(name) => @list.restore(name.name, time)
    :close => @list.close(time)
    :collect => expect @collect(@list.take_commands(), @latest_ms).is_empty()
    :flush => expect @collect(@list.flush(), Int.max_value()).is_empty()
  }

  @latest_ms = max(@latest_ms, @ms)
  if @list.gesture() == :idle { @stroke = none }
  if @list.open != was_open and @list.open is some(open) { expect open.key == may_open }
  @check_cues(may_act, may_destroy)
  @check_views()
}

fn Referee.follow(edit self, touch: Touch) {
  if edit @stroke is some(stroke) and stroke.first.finger == touch.finger {
    stroke.reach = max(stroke.reach, (Int(touch.x) - stroke.first.x).abs())
    stroke.drift = max(stroke.drift, (Int(touch.y) - stroke.first.y).abs())
  }
}

// Checks that the removals are exactly those that are due, and returns the other commands.
fn Referee.collect(
  edit self,
  commands: [Command<Text, Verb>],
  by_ms: Int,
) -> List<Command<Text, Verb>> {
  removed = commands.filter(command => command.action == :delete).map(command => command.key)
  expect removed == @owed.filter(((_, due)) => due <= by_ms).map(((key, _)) => key)
  @owed.retain(((_, due)) => due > by_ms)
  @delivered += removed.size
  commands.filter(command => command.action != :delete)
}

fn Referee.check_cues(edit self, may_act: Text?, may_destroy: Bool) {
  for cue in @list.take_cues() {
    match cue {
      :armed(key) => expect replace(edit @armed, key) is none
      :disarmed(key) => expect @armed.take() == key
      :opened(key) => expect @list.open?.key == key
      :committed(key) => {
        expect may_act == key and (@armed.take() else key) == key
        if @list.is_removed(key) {
          expect may_destroy and @owed.all(((other, _)) => other != key)
          @owed.push((key, @latest_ms + 5000))
        } else {
          others = @collect(@list.take_commands(), @latest_ms)
          expect others.size == 1 and others[0].key == key
          expect may_destroy or others[0].action != :clear
        }
      }
    }
  }
}

fn Referee.check_views(self) {
  offered = @owed.filter(((_, due)) => due > @latest_ms).map(((key, due)) => (key, due * 1ms))
  expect @list.undo_offers().map(offer => (offer.key, offer.deadline)) == offered
  for row in @list.views() {
    expect row.buttons.sum(button => Int(button.width)) == row.offset.abs() <= 360
    expect row.is_armed == (@armed == row.key)
  }

  // If nothing else were to happen, this is how the list would come to rest.
  var later = copy @list
  if @stroke is some(stroke) { later.touch_cancel(stroke.first) }
  later.advance((@latest_ms + 250) * 1ms)
  aside = later.views().filter(row => row.offset != 0).map(row => row.key)
  expect aside.size <= 1 and aside.first() == later.open?.key
  for row in later.views() {
    expect row.height == if later.is_removed(row.key) { 0 } else { 60 }
    expect later.is_removed(row.key) or @owed.all(((key, _)) => key != row.key)
  }
}

fn played(steps: [Step]) -> Referee {
  var referee = Referee { list: new_inbox(250ms) }
  for step in [Step.wait(0)] + steps + [Step.flush] { referee.play(step) }
  referee
}

test "no session breaks a rule" (steps: List<Step>) { expect played(steps).owed.is_empty() }

// Generated steps seldom add up to a whole swipe, so these are weighted to.
fn likely_step(edit rng: random.Rng, edit x: Across) -> Step {
  name = Name.all[rng.below(3)]
  finger = if rng.below(10) == 0 { 1 } else { 0 }
  y = if rng.below(8) == 0 { Down(rng.below(401) - 200) } else { 0 }
  if rng.below(3) == 0 { x = Across(rng.below(401) - 20) }
  match rng.below(60) {
    0..=7 => :land(name, x, finger)
    8..=23 => :move(x, y, finger)
    24..=31 => :lift(x, y, finger)
    32..=46 => :wait(rng.below(150))
    47 => :wait(rng.below(6000))
    48 => :slow_frame(rng.below(500))
    49 | 50 => {
      var listed = Name.all.map(each_name => if rng.below(6) == 0 {
        Listed.chat(each_name)
      } else {
        :usual(each_name)
      })

      rng.shuffle(edit listed)
      :relist(listed[rng.below(2)..])
    }
    51 => :perform(name, Verb.all[rng.below(4)])
    52 | 53 => :undo(name)
    54 | 55 => :restore(name)
    56 => :cancel(finger)
    57 => :close
    else => :collect
  }
}

test "no long session breaks a rule" {
  var rng = random.new(each(1..=4)), x: Across = 0
  referee = played(List.filled_by(60_000, _ => likely_step(edit rng, edit x)))
  expect referee.delivered >= 20 and referee.undone >= 20
}

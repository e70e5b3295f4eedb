// An inbox and a finger for the other tests to use.
import random
import swipe { Action, Effect, Row, Settings, Span, SwipeList, Touch }

pub type Verb = mark_read | delete | flag | clear | mark_unread | unflag | snooze | move
pub type Inbox = SwipeList<Text, Verb>

// These are for generated tests: an x on the row, the ms between two reports, and the ms of a rest.
pub type Spot = i32 where 0 <= it <= 360
pub type Lapse = Int where 1 <= it <= 400
pub type Rest = Int where 100 <= it <= 2000

pub const delete = Action<Verb> { id: :delete, effect: :removal }

// The left side opens to 72, and the right to 144.
pub fn mail(key: Str) -> Row<Text, Verb> {
  Row {
    key,
    width: 360,
    height: 60,
    left: [Action { id: :mark_read, effect: :harmless }],
    right: [delete, Action { id: :flag, effect: :harmless }],
  }
}

pub table effect_of(verb: Verb) -> Effect {
  :clear  => :destructive
  :delete => :removal
  else    => :harmless
}

pub fn actions(verbs: [Verb]) -> List<Action<Verb>> {
  verbs.map(verb => Action { id: verb, effect: effect_of(verb) })
}

// One to four buttons, whose main one has any effect.
pub fn any_buttons(edit rng: random.Rng) -> List<Verb> {
  verbs = [[Verb.clear, :delete, :snooze][rng.below(3)], :flag, :move, :unflag]
  verbs[..1 + rng.below(4)]
}

pub fn mails(keys: [Str]) -> List<Row<Text, Verb>> { keys.map(key => mail(key)) }

// Unless a test is about motion, rows get to where they belong at once.
pub fn new_inbox(animation: Span = 0s) -> Inbox {
  var list = Inbox.new(Settings { animation })
  list.set_rows(mails(["a", "b", "c"]))
  list
}

// Rows "a" to "e", with these selected.
pub fn five_rows(selected: [Str], settings: Settings = Settings {}) -> Inbox {
  var list = Inbox.new(settings)
  list.set_rows(mails(["a", "b", "c", "d", "e"]))
  for key in selected { list.select(key) }
  list
}

pub fn with_left(verbs: [Verb]) -> Row<Text, Verb> { Row { ..mail("a"), left: actions(verbs) } }

pub fn with_right(verbs: [Verb]) -> Row<Text, Verb> { Row { ..mail("a"), right: actions(verbs) } }

// Lists row "a" like this, at this time.
pub fn change(edit list: Inbox, ms: Int, row: Row<Text, Verb>) {
  list.advance(ms * 1ms)
  list.set_rows([row, mail("b")])
}

// A list with the default settings, whose row "a" has had these on its right from the start.
pub fn inbox_with(right: [Verb]) -> Inbox {
  var list = Inbox.new()
  change(edit list, 0, with_right(right))
  list
}

pub fn at(x: i32, ms: Int, y: i32 = 0, finger: Int = 0) -> Touch {
  Touch { x, y, time: ms * 1ms, finger }
}

// Moves a finger from one x to another in 100 ms, holds it there for 200 ms, and lifts it.
pub fn slow_swipe(edit list: Inbox, key: Str, from: i32, to: i32, start_ms: Int) {
  list.touch_down(key, at(from, start_ms))
  list.touch_move(at(to, start_ms + 100))
  list.touch_up(at(to, start_ms + 300))
}

// The reports of a finger that goes steadily from each of these points to the next, every 10 ms.
pub fn steady(points: [Touch]) -> List<Touch> {
  var reports = List<Touch>()
  for index, to in points[1..] {
    from = points[index]
    steps = (to.time - from.time) / 10ms
    for step in 1..=steps {
      reports.push(Touch {
        x: i32(from.x + (to.x - from.x) * step / steps),
        y: i32(from.y + (to.y - from.y) * step / steps),
        time: from.time + step * 10ms,
      })
    }
  }

  reports
}

// Takes a finger that's at the first point steadily through the others.
pub fn move_through(edit list: Inbox, points: [Touch]) {
  for report in steady(points) { list.touch_move(report) }
}

// Lands at the first point, and goes steadily through the others. The finger stays down.
pub fn land_and_move(edit list: Inbox, key: Str, points: [Touch]) {
  list.touch_down(key, points[0])
  move_through(edit list, points)
}

// Like `land_and_move`, but the finger lifts at the last point.
pub fn drag_through(edit list: Inbox, key: Str, points: [Touch]) -> ignorable Text? {
  land_and_move(edit list, key, points)
  list.touch_up(points[points.size - 1])
}

// Draws a row out to -100, which is enough to open its right side, and lifts 300 ms after landing.
pub fn open_row(edit list: Inbox, key: Str, start_ms: Int = 0) {
  slow_swipe(edit list, key, 300, 190, start_ms)
}

// A new inbox whose row "a" was let go at 300, to rest open with flag from 216 to 288, and delete
// from there to 360.
pub fn opened(animation: Span = 0s) -> Inbox {
  var list = new_inbox(animation)
  open_row(edit list, "a")
  expect list.take_cues() == [:opened("a")]
  list
}

// Opens the right side of row "a", however wide its buttons are, by a short flick that lifts at 40.
pub fn flicked_open(take list: Inbox) -> Inbox {
  drag_through(edit list, "a", [at(340, 0), at(300, 40)])
  expect list.take_cues() == [:opened("a")]
  list
}

// Row "a" has been marked read, and slides shut from 240 at 300 ms to 0 at 550 ms.
pub fn just_read() -> Inbox {
  var list = new_inbox(250ms)
  drag_through(edit list, "a", [at(20, 0), at(270, 300)])
  expect commands_by(edit list, 300) == ["mark_read a"]
  list
}

// The long swipe runs the right side's main action. It lands at x 340, goes steadily to x 40 in
// 500 ms, and lifts there 700 ms after it landed.
pub fn long_swipe(edit list: Inbox, key: Str, start_ms: Int = 0) {
  long_swipe_part(edit list, key, start_ms: start_ms)
  list.touch_up(at(40, start_ms + 700))
}

// The part of the long swipe between two times, which count from its landing. The finger stays
// down, and no other row may slide with it.
pub fn long_swipe_part(
  edit list: Inbox,
  key: Str,
  after: Int = 0,
  until: Int = 500,
  start_ms: Int = 0,
) {
  if after == 0 { list.touch_down(key, at(340, start_ms)) }
  for report in steady([at(340, start_ms), at(40, start_ms + 500)])[after / 10..until / 10] {
    list.touch_move(report)
    expect list.views().all(row => row.key == key or row.offset == 0)
  }
}

// What has come of a drag, such as "runs clear", "opens right" or "closes". It takes the commands.
pub fn outcome(edit list: Inbox) -> Text {
  var parts = list.flush().map(command => "runs {command.action}")
  if list.open is some(open) { parts.push("opens {open.side}") }
  if parts.is_empty() { "closes" } else { parts.join(", ") }
}

// Lands a finger, and lifts it 50 ms later.
pub fn tap_row(edit list: Inbox, key: Str, ms: Int, x: i32 = 100) -> ignorable Text? {
  drag_through(edit list, key, [at(x, ms), at(x, ms + 50)])
}

// Like `tap_row`, but the finger lifts a few pixels from where it landed, with no report between.
pub fn shaky_tap(edit list: Inbox, key: Str, ms: Int, x: i32) -> Text? {
  list.touch_down(key, at(x, ms))
  list.touch_up(at(x + 3, ms + 50, y: 3))
}

pub fn offsets(list: Inbox) -> List<Int> { list.views().map(row => row.offset) }

pub fn heights(list: Inbox) -> List<Int> { list.views().map(row => Int(row.height)) }

// Each offer's touched row, all its rows and its deadline.
pub fn offers(list: Inbox) -> List<Text> {
  list.undo_offers().map(offer => "{offer.key}: {offer.keys.join(" ")} until {offer.deadline.ms()}")
}

// The commands that have come by this time.
pub fn commands_by(edit list: Inbox, ms: Int) -> List<Text> {
  list.advance(ms * 1ms)
  list.take_commands().map(command => "{command.action} {command.key}")
}

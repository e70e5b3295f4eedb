// Flicks that start from a rest.
import random
import ./inbox {
  Inbox, Lapse, Rest, Spot, Verb, at, change, commands_by, inbox_with, just_read, land_and_move,
  long_swipe_part, move_through, new_inbox, open_row, outcome, with_right,
}

test "a flick back after a silent rest calls off an armed action" {
  var list = inbox_with([:clear, :flag])
  long_swipe_part(edit list, "a")
  move_through(edit list, [at(40, 1000), at(100, 1020)])
  list.touch_up(at(100, 1020))
  expect list.open is none and list.flush() == []
  expect list.take_cues() == [:armed("a"), :disarmed("a")]
}

test "a twitch after a silent rest doesn't call it off" {
  var list = inbox_with([:clear, :flag])
  long_swipe_part(edit list, "a")
  list.touch_move(at(48, 1010))
  list.touch_up(at(48, 1010))
  expect list.flush().map(command => command.action) == [:clear]
}

test "a flick outward after a silent rest opens the row" {
  var list = inbox_with([:clear, :flag])
  list.touch_down("a", at(340, 0))
  move_through(edit list, [at(340, 500), at(292, 530)])
  list.touch_up(at(292, 530))
  expect list.open?.side == :right and list.flush() == []
}

// Lengths of time, in the 10 ms that come between a moving finger's reports.
type RestTicks = Int where 9 <= it <= 300
type FlickTicks = Int where 1 <= it <= 10

type ShortWay = i32 where 0 <= it <= 80

test "40 pixels back call a swipe off and fewer don't, however long the finger was still" (
  rest: RestTicks,
  is_silent: Bool,
  way: ShortWay,
  moves: FlickTicks,
  lifts: FlickTicks,
) {
  main = each(Verb.clear, :delete, :snooze)
  var list = inbox_with([main, :flag])
  long_swipe_part(edit list, "a")
  sets_off = 500 + 10 * rest
  if not is_silent { move_through(edit list, [at(40, 500), at(40, sets_off)]) }
  move_through(edit list, [at(40, sets_off), at(40 + way, sets_off + 10 * moves)])
  list.touch_up(at(40 + way, sets_off + 10 * max(moves, lifts)))
  expect list.flush().map(command => command.action) == if way >= 40 { [] } else { [main] }
  expect list.open is none
}

type Stride = i32 where -150 <= it <= 150

// A finger keeps still, if there's a rest, and then moves steadily.
data Leg { rest: RestTicks?, stride: Stride, moves: FlickTicks }

test "it makes no difference to any drag whether a still finger reports" (legs: [Leg; 4]) {
  var silent = inbox_with([:clear, :flag]), x: i32 = 180, ms = 0
  silent.touch_down("a", at(x, ms))
  var reporting = copy silent
  for leg in legs[..each(1..=4)] {
    sets_off = ms + 10 * (leg.rest else 0)
    move_through(edit reporting, [at(x, ms), at(x, sets_off)])
    ms = sets_off + 10 * leg.moves
    path = [at(x, sets_off), at(x + leg.stride, ms)]
    move_through(edit silent, path)
    move_through(edit reporting, path)
    x += leg.stride
  }

  expect silent.touch_up(at(x, ms)) == reporting.touch_up(at(x, ms))
  expect silent.take_cues() == reporting.take_cues() and silent.flush() == reporting.flush()
}

test "a steady flick destroys nothing, even on an open row or after a rest" {
  var list = new_inbox()
  if each(false, true) { open_row(edit list, "a") }
  start = each(1000, 3000)
  length = each(60, 150, 199)
  pixels_per_ms = each(1, 2, 5)
  list.touch_down("a", at(200, 1000))
  for ms in 10..length by 10 {
    list.touch_move(at(i32(200 - ms * pixels_per_ms), start + ms))
  }

  list.touch_up(at(i32(200 - length * pixels_per_ms), start + length))
  expect commands_by(edit list, 9000).is_empty() and list.take_cues() == [:opened("a")]
}

test "a flick destroys nothing after a resting finger has rolled just out of the slop" {
  var list = new_inbox()
  open_row(edit list, "a")
  list.touch_down("a", at(200, 1000))
  list.touch_move(at(189, 1100))
  for ms in 10..150 by 10 { list.touch_move(at(i32(189 - ms), 3000 + ms)) }

  list.touch_up(at(39, 3150))
  expect commands_by(edit list, 9000).is_empty() and list.take_cues() == [:opened("a")]
}

type Tremble = i32 where -5 <= it <= 5

test "a flick from rest destroys nothing, wherever the swipe had stopped short" (
  path: List<(Spot, Lapse)>,
  stop: Spot,
  rest: Rest,
  trembles: List<Tremble>,
) {
  var list = new_inbox(), ms = 1000
  if each(false, true) { open_row(edit list, "a") }
  list.touch_down("a", at(200, ms))
  list.touch_move(at(189, ms))
  for (x, lapse) in path {
    ms += lapse
    list.touch_move(at(x, ms))
  }

  // It stops where the gap is at least 6 short of where an armed row disarms.
  x = stop + if list.open is none { i32(32) } else { 176 }
  list.touch_move(at(x, ms))
  for index, tremble in trembles {
    list.touch_move(at(x + tremble, ms + rest * index / trembles.size))
  }

  // Only a swipe that goes on for the whole of flick_time deletes the row.
  (length, commands) = each((120, 0), (199, 0), (250, 1))
  ms += rest
  for step in 0..length by 10 { list.touch_move(at(x - i32(20 + 8 * step), ms + step)) }

  list.touch_up(at(x - i32(20 + 8 * length), ms + length))
  expect list.flush().size == commands
}

test "a flick from rest through shut destroys nothing, whatever it did on the first side" (
  path: List<(Spot, Lapse)>,
  stop: Spot,
  rest: Rest,
) {
  // The row is picked up at 240, and is shut when the finger is at 0. Read arms from 180.
  var list = just_read(), ms = 300
  list.touch_down("a", at(250, ms))
  list.touch_move(at(239, ms))
  for (x, lapse) in path {
    ms += lapse
    list.touch_move(at(x, ms))
  }

  list.touch_move(at(stop, ms))

  // Only a swipe that goes on for the whole of flick_time deletes the row.
  (length, commands) = each((0, 0), (120, 0), (199, 0), (200, 1))
  ms += rest
  if each(false, true) { list.touch_move(at(stop - 20, ms)) }
  list.touch_move(at(-200, ms))
  list.touch_up(at(-300, ms + length))
  expect list.flush().size == commands
}

test "a rest within the hysteresis isn't short of the threshold, so a flick from there commits" {
  var list = inbox_with([:clear, :flag])
  x: i32 = each(166, 167)
  long_swipe_part(edit list, "a")
  move_through(edit list, [at(40, 500), at(x, 1000)])
  move_through(edit list, [at(x, 2000), at(20, 2080)])
  list.touch_up(at(20, 2080))
  if x == 166 {
    expect outcome(edit list) == "runs clear"
    expect list.take_cues() == [:armed("a"), :committed("a")]
  } else {
    expect outcome(edit list) == "opens right"
    expect list.take_cues() == [:armed("a"), :disarmed("a"), :opened("a")]
  }
}

test "a finger that creeps at 200 pixels a second is resting" {
  var list = inbox_with([:clear, :flag])
  (lift, expected) = each((1149, "opens right"), (1150, "runs clear"))
  land_and_move(edit list, "a", [at(340, 0), at(150, 950)])
  list.touch_up(at(150, lift))
  expect outcome(edit list) == expected
}

test "a quick flick from a trembling rest only opens the row" {
  var list = inbox_with([:clear, :flag])
  (lift, expected) = each((1470, "opens right"), (1700, "runs clear"))
  tremble = List.filled_by(11, turn => at(if turn % 2 == 0 { 232 } else { 248 }, 300 + 100 * turn))
  land_and_move(edit list, "a", [at(340, 0)] + tremble + [at(20, 1380)])
  list.touch_up(at(20, lift))
  expect outcome(edit list) == expected
}

// Flicks from this place to the row's far edge. It's a quick flick if `lasts` is 200 ms or less.
fn flick_out(edit list: Inbox, x: i32, ms: Int, moves: FlickTicks, lasts: Int) {
  move_through(edit list, [at(x, ms), at(0, ms + 10 * moves)])
  list.touch_up(at(0, ms + max(lasts, 10 * moves)))
}

type Quick = Int where 10 <= it <= 200
type Wander = i32 where -10 <= it <= 10

// A finger within the slop of such an x is short of the threshold, which is at x 150.
type Place = i32 where 161 <= it <= 310

test "a quick flick destroys nothing, however the finger wandered within the slop of one place" (
  place: Place,
  wanders: [Wander; 10],
  rest: RestTicks,
  moves: FlickTicks,
  lasts: Quick,
) {
  main = each(Verb.clear, :delete)
  var list = inbox_with([main, :flag]), x: i32 = place
  land_and_move(edit list, "a", [at(340, 0), at(place, 500)])
  for tick in 1..=rest {
    x = place + wanders[tick % wanders.size]
    list.touch_move(at(x, 500 + 10 * tick))
  }

  is_quick = each(true, false)
  flick_out(edit list, x, 500 + 10 * rest, moves, if is_quick { lasts } else { 300 })
  expect outcome(edit list) == if is_quick { "opens right" } else { "runs {main}" }
}

test "a quick flick only opens the row, if a change left the resting finger short" {
  var list = inbox_with([:flag])
  land_and_move(edit list, "a", [at(340, 0), at(140, 500)])
  (lasts, expected) = each((150, "opens right"), (400, "runs clear"))
  change(edit list, 600, with_right([:clear, :flag, :snooze]))
  flick_out(edit list, 140, 2000, moves: each(10, 5), lasts: lasts)
  expect outcome(edit list) == expected
}

// Each is the right side's buttons after its main one, and the gap at which that then arms.
const layouts: List<(List<Verb>, Int)> = [
  ([], 180),
  ([:flag], 180),
  ([:flag, :move], 248),
  ([:flag, :move, :unflag], 320),
]

const main_verbs: List<Verb> = [:clear, :delete, :snooze]

test "a quick flick from a rest short of the threshold destroys nothing, whatever changed" {
  var rng = random.new(each(1..=4)), left_short = 0
  for _ in 0..2000 {
    gap = 20 + rng.below(300)
    x = i32(330 - gap)
    (others, first_threshold) = layouts[rng.below(4)]
    var list = inbox_with([main_verbs[rng.below(3)]] + others)
    var ms = 600
    var threshold = first_threshold
    land_and_move(edit list, "a", [at(340, 0), at(x, 500)])
    for _ in 0..=rng.below(3) {
      if rng.below(3) == 0 { list.touch_move(at(x, ms)) }
      layout = layouts[rng.below(4)]
      threshold = layout.1
      change(edit list, ms, with_right([main_verbs[rng.below(2)]] + layout.0))
      ms += rng.below(300)
    }

    // A swipe that was past the threshold still is, until it's short by more than the hysteresis.
    if gap >= threshold - 16 { continue }
    if gap >= first_threshold { left_short += 1 }
    moves = 1 + rng.below(10)
    var slow = copy list
    flick_out(edit list, x, ms, moves, lasts: 10 + rng.below(191))
    expect outcome(edit list) == "opens right"
    flick_out(edit slow, x, ms, moves, lasts: 400)
    expect outcome(edit slow).starts_with("runs")
  }

  expect left_short >= 100
}

test "nor does it if the change comes just after the finger has set off" {
  var list = inbox_with([main_verbs[each(0..3)]])
  land_and_move(edit list, "a", [at(340, 0), at(140, 500)])
  list.touch_move(at(118, 2010))
  change(edit list, 2010, with_right([:clear, :flag, :snooze]))
  (lasts, expected) = each((140, "opens right"), (200, "runs clear"))
  flick_out(edit list, 118, 2010, moves: 9, lasts: lasts)
  expect outcome(edit list) == expected
}

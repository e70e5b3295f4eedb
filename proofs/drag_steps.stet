// The steps that drags.stet builds a drag from. Each makes the real calls, and claims what the next
// step needs to know.
part of proved

// The list's drag, if it's this finger's.
spec fn followed(list: Inbox, finger: Int) -> Drag<Int, Int>? {
  if list.drag?.first.finger == finger { list.drag } else { none }
}

// The command of the button that the finger landed on.
fn tapped(held: Drag<Int, Int>) -> Command<Int, Int>? {
  :press(_, action) = held.tap else return none
  Command { key: held.key(), action: action.id, effect: action.effect }
}

fn land(edit list: Inbox, key: Int, touch: Touch) {
  claim if followed(list, touch.finger) is some(held) {
    if (old list).has_moved_since(touch.time) {
      tapped(held) is none
    } else {
      advanced(old list, touch.time).view(key) is some(view)
        and presses(view, held.row_at_report, old list.open, touch.x, tapped(held))
    }
  }

  claim if followed(list, touch.finger) is some(held) and held.tap is :press(side, _) {
    (old list).open?.side == side
  }

  claim if (old list).drag is none and list.open is some(open) { open.key == key }
  claim if followed(list, touch.finger) is some(held) {
    held.key() == key
      and has_just_landed(held, touch)
      and (old list).listing.rows.get(key) == held.row_at_report
  }

  claim if (old list).drag is none and (old list).is_shut(key) { list.is_shut(key) }

  list.touch_down(key, touch)
}

// Makes the calls that come while the finger is down.
fn carry_on(edit list: Inbox, first: Touch, between: [Call], moment: Duration) {
  proved require every call in between { not lands_or_lifts(call, first.finger) }
  proved require if followed(list, first.finger) is some(held) { has_just_landed(held, first) }

  spec landed = followed(old list, first.finger)
  spec was_shut = landed is some(start) and starts_shut(old list, start)
  spec is_alone = between.all(call => call is not :touch_up(_))

  claim list.settings == old list.settings
  claim if is_alone { list.open is none or list.open == old list.open }
  claim remembers_path(list, landed, first, between)
  claim remembers_times(list, first, between, moment)
  claim if was_shut { remembers_hold(list, first, between, moment) }

  for done, call in between {
    invariant list.settings == old list.settings
    invariant if is_alone { list.open is none or list.open == old list.open }
    invariant remembers_path(list, landed, first, between[..done])
    invariant remembers_times(list, first, between[..done], moment)
    invariant if was_shut { remembers_hold(list, first, between[..done], moment) }

    if call is :touch_move(touch) and touch.finger == first.finger {
      move(edit list, touch)
    } else {
      interrupt(edit list, call, first.finger)
    }
  }
}

spec fn has_just_landed(held: Drag<Int, Int>, touch: Touch) -> Bool {
  held.first == touch
    and held.last == touch
    and held.top == touch.y
    and held.bottom == touch.y
    and held.phase is :undecided
}

spec fn is_same_drag(held: Drag<Int, Int>, before: Drag<Int, Int>) -> Bool {
  held.key() == before.key()
    and held.row_at_report.width == before.row_at_report.width
    and identical(held.tap, before.tap)
    and held.first == before.first
}

// Whether the finger's drag, if there still is one, is the one that landed, and knows where the
// reports among these calls took it.
spec fn remembers_path(list: Inbox, landed: Drag<Int, Int>?, first: Touch, calls: [Call]) -> Bool {
  held = followed(list, first.finger) else return true
  landed is some(start)
    and is_same_drag(held, start)
    and (held.phase is :undecided)
      == (not calls.any(call => leaves(call, first, list.settings.slop)))
    and held.top <= first.y <= held.bottom
    and (every call in calls { held.top <= y_of(call, first) <= held.bottom })
}

// Whether it knows when those reports came.
spec fn remembers_times(list: Inbox, first: Touch, calls: [Call], moment: Duration) -> Bool {
  held = followed(list, first.finger) else return true
  settings = list.settings
  (held.last.time == first.time
      or held.last.time - moment < settings.hold
      or not ends_within(calls, first, moment, settings.hold))
    and (held.last.time == first.time
      or held.last.time - moment < settings.flick_time
      or not ends_within(calls, first, moment, settings.flick_time))
    and (held.last.time >= moment or not calls.any(call => is_from(call, first, moment)))
    and if held.phase is :swiping(swipe) {
      swipe.timed_from >= moment or not rests_until(calls, first, moment, settings)
    }
}

// Whether it began on a shut row, and counts no hold from before the finger got far enough to stay.
spec fn remembers_hold(list: Inbox, first: Touch, calls: [Call], moment: Duration) -> Bool {
  held = followed(list, first.finger) else return true
  width = held.row_at_report.width
  starts_shut(list, held)
    and if held.past_since is some(since) {
      since >= moment or not falls_short_until(calls, first, moment, width, list.settings)
    }
}

// Whether the drag's row is still shut, or was when the swipe picked it up.
spec fn starts_shut(list: Inbox, held: Drag<Int, Int>) -> Bool {
  match held.phase {
    :undecided => list.is_shut(held.key())
    :scrolling => true
    :swiping(swipe) => not swipe.can_cross
      and swipe.first_gap == 0
      and swipe.origin == held.first.x + list.settings.slop * swipe.side.sign
  }
}

fn move(edit list: Inbox, touch: Touch) {
  spec ends_long_press = (old list).drag?.long_press_due() is some(due)
    and due <= touch.time
    and old list.now < touch.time

  claim if ends_long_press {
    list.drag is none
  } else if followed(old list, touch.finger) is some(before) {
    list.drag is some(held)
      and is_same_drag(held, before)
      and held.last.time == max(touch.time, before.last.time)
      and held.top == min(before.top, touch.y)
      and held.bottom == max(before.bottom, touch.y)
      and (held.phase is :undecided) == stays_a_tap(before, touch, list.settings.slop)
  } else {
    identical(list.drag, old list.drag)
  }

  // A swipe keeps its side, origin and first gap, and only `timed_from` can move, up to the end of
  // the last rest. But it crosses when it passes shut, if it set off the way that its row was
  // sliding shut, and the other side still has actions.
  claim if followed(old list, touch.finger) is some(before) and list.drag is some(held) {
    match before.phase {
      :undecided => if held.phase is :swiping(swipe) { swipe.timed_from == held.last.time }
      :scrolling => held.phase is :scrolling
      :swiping(was) => held.phase is :swiping(swipe)
        and if was.can_cross and (touch.x - shut_at(was)) * was.side.sign < 0 {
          swipe.timed_from >= was.timed_from
            and not swipe.can_cross
            and if held.row_at_report.actions(if was.side == :left { :right } else { :left })
                .is_empty() {
                  swipe == Swipe { ..was, timed_from: swipe.timed_from, can_cross: false }
                } else {
                  swipe.side != was.side and swipe.origin == shut_at(was) and swipe.first_gap == 0
                }
        } else {
          swipe == was
            or swipe == Swipe { ..was, timed_from: max(was.timed_from, held.rest_ended_at) }
        }
    }
  }

  claim if followed(old list, touch.finger)?.phase == :undecided
      and list.drag is some(held)
      and held.phase is :swiping(swipe)
      and swipe.can_cross {
    (old list).open?.side != swipe.side and (Int(touch.x) - held.first.x) * swipe.side.sign < 0
  }

  claim if followed(old list, touch.finger) is some(before)
      and starts_shut(old list, before)
      and list.drag is some(held) {
    far = far_enough(held.row_at_report.width, list.settings)
    starts_shut(list, held)
      and if held.past_since is some(since) {
        (before.past_since == since or since == held.last.time)
          and goes_sideways(
            :touch_move(touch),
            held.first,
            if before.past_since == since { far - list.settings.hysteresis } else { far },
          )
      }
  }

  // Unless the row has changed since the last report, a hold carries on or ends, and can't restart.
  claim if followed(old list, touch.finger) is some(before)
      and starts_shut(old list, before)
      and before.next_row is none
      and list.drag is some(held)
      and held.past_since is some(since) {
    since == (before.past_since else held.last.time)
  }

  list.touch_move(touch)
}

// Where the finger is when it holds the row just shut.
spec fn shut_at(swipe: Swipe) -> Int { swipe.origin - swipe.first_gap * swipe.side.sign }

spec fn stays_a_tap(held: Drag<Int, Int>, touch: Touch, slop: Int) -> Bool {
  held.phase is :undecided and not leaves(:touch_move(touch), held.first, slop)
}

// A call that isn't a report of this finger can end its drag or relist its row, but can't move it
// or start one.
fn interrupt(edit list: Inbox, call: Call, finger: Int) {
  proved require not lands_or_lifts(call, finger)
  require not (call is :touch_move(touch) and touch.finger == finger)

  claim if followed(list, finger) is some(held) {
    old list.drag is some(before) and held.is_as_far_as(before)
  }

  claim call is :touch_up(_) or list.open is none or list.open == old list.open
  claim list.settings == old list.settings
  claim if followed(list, finger) is some(held) and starts_shut(old list, held) {
    starts_shut(list, held)
  }

  _ = make_call(edit list, call)
}

fn lift(edit list: Inbox, touch: Touch) -> Ending {
  // The result is all that happened. So one action runs at most, and if it's a removal, it can be
  // undone for the whole grace period.
  claim if result.ran is some(command) {
    adds(old list.outbox, list.outbox, command, list.now + list.settings.grace)
  } else {
    identical(list.outbox, old list.outbox)
  }

  claim if result.ran is not none or result.opened is not none {
    followed(old list, touch.finger) is some(held)
      and (result.ran?.key else held.key()) == held.key()
      and (result.opened?.key else held.key()) == held.key()
      and (stays_a_tap(held, touch, list.settings.slop)
        or max(held.bottom, touch.y) - min(held.top, touch.y) < (Int(touch.x) - held.first.x).abs())
  }

  claim result.opened == if list.open == old list.open { none } else { list.open }

  claim if followed(old list, touch.finger) is some(held) {
    result.shown is some(view)
      and if stays_a_tap(held, touch, list.settings.slop) {
        result.pressed == tapped(held)
          and result.ran
            == if held.tap is :press(side, _) {
              if_side_has(list, side, result.pressed)
            } else {
              none
            }
      } else {
        if result.ran is some(command) {
          list.listing.rows.get(held.key()) is some(row) and swipe_may_run(view, row, command)
        }
      }
  } else {
    result.shown is none
  }

  claim if followed(old list, touch.finger) is some(held)
      and not stays_a_tap(held, touch, list.settings.slop)
      and result.ran is not none {
    result.shown is some(view)
      and list.listing.rows.get(held.key()) is some(row)
      and is_drawn_out(view, row, list.settings)
  }

  claim if followed(old list, touch.finger) is some(held)
      and not stays_a_tap(held, touch, list.settings.slop)
      and result.ran is some(command)
      and command.effect != :harmless {
    time = max(touch.time, held.last.time)
    held.phase is :swiping(swipe)
      and time - swipe.timed_from >= list.settings.flick_time
      and held.past_since is some(since)
      and time - since >= list.settings.hold
  }

  claim if followed(old list, touch.finger) is some(held)
      and starts_shut(old list, held)
      and held.phase is :swiping(_)
      and result.ran is some(command)
      and command.effect != :harmless {
    far = far_enough(held.row_at_report.width, list.settings)
    goes_sideways(:touch_move(touch), held.first, far - list.settings.hysteresis)
  }

  later = moved(list, touch)
  shown = if list.drag is some(held) and held.first.finger == touch.finger {
    later.view(held.key())
  } else {
    none
  }

  pressed = if list.drag is some(held) { tapped(held) } else { none }
  Lifted { ran, opened } = lift_and_compare(edit list, touch)
  Ending { ran, opened, shown, pressed }
}

// What a lift changed: the command that it added for the touched row, and the row that it opened.
data Lifted { ran: Command<Int, Int>?, opened: OpenRow<Int>? }

// Lifts the finger, and compares the list with how it was. A lift carries out what the drag has
// come to at its last report.
fn lift_and_compare(edit list: Inbox, touch: Touch) -> Lifted {
  spec later = moved(old list, touch)
  spec last = followed(later, touch.finger)

  claim if result.ran is some(command) {
    adds(old list.outbox, list.outbox, command, list.now + list.settings.grace)
  } else {
    identical(list.outbox, old list.outbox)
  }

  claim list.settings == old list.settings and identical(list.listing.rows, old list.listing.rows)
  claim result.opened == if list.open == old list.open { none } else { list.open }
  claim result.ran == if last is some(held) { chosen(held, list.settings) } else { none }
  claim if result.opened is some(open) {
    last is some(held)
      and open.key == held.key()
      and held.phase is :swiping(_)
      and not held.is_mostly_vertical()
  }

  claim if result.ran is some(command) and last is some(held) {
    later.acts_on_group(list, held, command)
  }

  before = copy list
  list.touch_up(touch)
  opened = if list.open == before.open { none } else { list.open }
  if before.drag is some(held) and held.first.finger == touch.finger {
    ran = added_command(before.outbox, list.outbox, held.key())
    prove if ran is some(command) {
      adds(before.outbox, list.outbox, command, list.now + list.settings.grace)
    }

    Lifted { ran, opened }
  } else {
    Lifted { ran: none, opened }
  }
}

// The list as it would be after this report.
fn moved(list: Inbox, touch: Touch) -> Inbox {
  claim if result.drag is some(held) { list.drag is some(before) and is_same_drag(held, before) }
  claim identical(result.outbox, list.outbox)
    and identical(result.listing.rows, list.listing.rows)
    and result.settings == list.settings
  claim if followed(result, touch.finger) is some(held)
      and held.phase is :swiping(_)
      and chosen(held, list.settings) is some(command) {
    result.view(held.key()) is some(view)
      and list.listing.rows.get(held.key()) is some(row)
      and swipe_may_run(view, row, command)
      and is_drawn_out(view, row, list.settings)
  }

  claim if list.drag is some(before) and result.drag is some(held) {
    (before.phase is not :swiping(_) or held.phase is :swiping(_)) and every side: Side {
      if before.unmet_main_since(side) is some(replaced) {
        held.unmet_main_since(side) == replaced or goes_out(list, touch, side, replaced)
      }
    }
  }

  claim if followed(list, touch.finger) is some(before) and result.drag is some(held) {
    held.last.time == max(touch.time, before.last.time)
      and (held.phase is :undecided) == stays_a_tap(before, touch, list.settings.slop)
  }

  // A hold that's older than this report was there before it, and the report kept it going.
  claim if followed(list, touch.finger) is some(before)
      and result.drag is some(held)
      and held.phase is :swiping(swipe)
      and held.past_since is some(since)
      and since < held.last.time {
    far = far_enough(before.row_at_report.width, list.settings)
    before.past_since == since
      and before.phase is :swiping(was)
      and was.timed_from <= swipe.timed_from
      and if starts_shut(list, before) {
        goes_sideways(:touch_move(touch), before.first, far - list.settings.hysteresis)
      }
  }

  var later = list
  later.touch_move(touch)
  later
}

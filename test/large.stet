// Times a selection of 100,000 rows on a real clock, which tests don't have.
import swipe { Action, Row, Settings, SwipeList, Touch }

const size = 100_000

// If each of these looked at every selected or removed row, they'd take many seconds.
const frames = 100_000

type Inbox = SwipeList<Text, Text>
data TooSlow { job: Text, took: Duration }

fn within_a_second(job: Str, work: fn()) {
  start = Clock.monotonic()
  work()
  took = Clock.monotonic() - start
  Console.print("{job}: {took}")
  if took >= 1s { fail TooSlow { job, took } }
}

// Each frame has a tap that selects or deselects the spare row, and all that a caller would read.
fn play_frames(edit list: Inbox, offers: Int) {
  for _ in 0..frames {
    touch = Touch { x: 100, y: 0, time: list.now + 1us }
    list.touch_down("spare", touch)
    list.touch_up(touch)
    list.advance(list.now + 1us)
    _ = list.take_cues()
    is_right = list.take_commands().is_empty()
      and list.undo_offers().size == offers
      and (list.next_wake() else list.now) >= list.now
      and list.view("7") is not none
    if not is_right { panic("a frame went wrong") }
  }
}

fn main() {
  keys = List.filled_by(size, index => "{index}")
  right: List<Action<Text>> = [Action { id: "delete", effect: :removal }]
  var list = Inbox.new(Settings { long_press: 500ms })
  list.set_rows((keys + ["spare"]).map(key => Row { key, width: 360, height: 60, right }))
  list.advance(0s)
  for is_undone in [true, false] {
    within_a_second("select", () => {
      for index in 0..size { list.select(keys[index * 7919 % size]) }
      if list.selection() != keys { panic("the selection is out of order") }
    })

    within_a_second("frames while selected", () => play_frames(edit list, offers: 0))
    within_a_second("remove", () => { _ = list.perform("7", "delete", list.now) })
    within_a_second("frames while collapsing", () => play_frames(edit list, offers: 1))
    list.advance(list.now + 1s)
    within_a_second("frames while offered", () => play_frames(edit list, offers: 1))
    if is_undone {
      within_a_second("undo", () => { _ = list.undo("8", list.now) })
    } else {
      within_a_second("deliver", () => {
        if list.flush().map(command => command.key) != keys { panic("the commands are wrong") }
      })
    }

    within_a_second("frames afterward", () => play_frames(edit list, offers: 0))
  }
}

// How rows ease into place, and when the list needs a frame.
import swipe { Row }
import ./inbox {
  Inbox, at, commands_by, heights, long_swipe, mail, mails, new_inbox, offsets, opened, slow_swipe,
}

// Row "a" at each of these times, as its offset, its height and its buttons' widths.
fn film(edit list: Inbox, times: [Int]) -> List<Text> {
  times.map(ms => {
    list.advance(ms * 1ms)
    row = list.views()[0]
    "{row.offset} {row.height} {row.buttons.map(button => button.width)}"
  })
}

test "a released row eases to its buttons" {
  var list = new_inbox(200ms)
  slow_swipe(edit list, "a", 300, 210, 0)
  expect film(edit list, [300, 400, 500])
    == ["-80 60 [40, 40]", "-136 60 [68, 68]", "-144 60 [72, 72]"]
}

test "the main button spreads when it arms, and the row slides out and collapses" {
  var list = new_inbox(200ms)
  list.touch_down("a", at(340, 0))
  list.touch_move(at(320, 0))
  list.touch_move(at(240, 50))
  list.touch_move(at(130, 100))
  expect film(edit list, [200, 300, 400])
    == ["-200 60 [100, 100]", "-200 60 [187, 13]", "-200 60 [200, 0]"]
  list.touch_up(at(130, 500))
  expect film(edit list, [500, 600, 700]) == ["-200 60 [200, 0]", "-340 7 [340, 0]", "0 0 []"]
}

test "a removal that isn't the main action slides out over all the buttons" {
  var list = new_inbox(2s)
  list.set_rows([Row { ..mail("a"), right: mail("a").right.reversed() }])
  expect list.perform("a", :delete, 0s)
  expect film(edit list, [1000, 2000]) == ["-315 7 [157, 158]", "0 0 []"]
}

test "an undone or restored row grows back" {
  var list = new_inbox(200ms)
  long_swipe(edit list, "a")
  if each(false, true) {
    _ = list.flush()
    expect list.restore("a", 1s)
  } else {
    expect list.undo("a", 1s)
  }

  expect film(edit list, [1000, 1100, 1200]) == ["0 0 []", "0 53 []", "0 60 []"]
}

test "an undo during the collapse turns it around without a jump" {
  var list = new_inbox(200ms)
  long_swipe(edit list, "a")
  before = film(edit list, [750])
  expect list.undo("a", 750ms)
  expect film(edit list, [750, 950]) == before + ["0 60 []"]
}

test "a finger can catch a row as it slides" {
  var list = new_inbox(200ms)
  slow_swipe(edit list, "a", 300, 210, 0)
  list.touch_down("a", at(100, 350))
  list.touch_move(at(111, 400))
  expect film(edit list, [400, 900]) == ["-135 60 [67, 68]", "-135 60 [67, 68]"]
}

test "the buttons of a row that's closing can't be pressed" {
  var list = new_inbox(200ms)
  slow_swipe(edit list, "a", 300, 210, 0)
  list.close(1s)
  list.touch_down("a", at(355, 1010))
  list.touch_up(at(355, 1020))
  expect commands_by(edit list, 9000).is_empty()
}

test "a row that narrows as it slides stays inside its width" {
  var list = new_inbox(200ms)
  long_swipe(edit list, "a")
  list.set_rows([Row { ..mail("a"), width: 100 }])
  expect offsets(list) == [-100]
}

test "a row that loses the actions that it's showing shuts at once" {
  var list = new_inbox(200ms)
  (to, bare) =
    each((i32(90), Row { ..mail("a"), right: [] }), (i32(270), Row { ..mail("a"), left: [] }))
  slow_swipe(edit list, "a", 200, to, 0)
  list.advance(1s)
  list.set_rows([bare])
  expect film(edit list, [1000, 1100]) == ["0 60 []", "0 60 []"]
}

test "an open row whose actions change eases to its new buttons" {
  var list = opened(200ms)
  list.advance(1s)
  list.set_rows([Row { ..mail("a"), left: [], right: mail("a").left }])
  expect film(edit list, [1000, 1100, 1200]) == ["-144 60 [144]", "-81 60 [81]", "-72 60 [72]"]
}

test "a new row doesn't inherit the collapse of one that had its key" {
  var list = new_inbox(200ms)
  long_swipe(edit list, "a")
  if each(false, true) { list.set_rows([]) }
  expect list.flush().size == 1
  list.set_rows([])
  list.set_rows(mails(["a"]))
  expect film(edit list, [700, 800]) == ["0 60 []", "0 60 []"]
}

test "a row that's undone while it's filtered out doesn't go on collapsing" {
  var list = new_inbox(200ms)
  long_swipe(edit list, "a")
  list.set_rows([])
  expect list.undo("a", 750ms) and list.next_wake() is none
  list.set_rows(mails(["a"]))
  expect film(edit list, [750, 890]) == ["0 60 []", "0 60 []"]
}

test "the list says when it next needs the time" {
  var list = new_inbox(200ms)
  expect list.next_wake() is none
  list.touch_down("a", at(340, 0))
  list.touch_move(at(320, 0))
  list.touch_move(at(240, 50))
  list.touch_move(at(40, 100))
  expect list.next_wake() == 200ms
  list.touch_up(at(40, 300))
  expect list.next_wake() == 300ms
  list.advance(500ms)
  expect list.next_wake() == 5300ms and heights(list) == [0, 60, 60]
  list.advance(6s)
  expect list.next_wake() == 6s
  expect commands_by(edit list, 6000) == ["delete a"] and list.next_wake() is none
}

test "a finger that holds an armed row still needs no frames" {
  var list = new_inbox()
  list.touch_down("a", at(0, 0))
  list.touch_move(at(300, 100))
  expect list.view("a")?.is_armed == true and list.next_wake() is none
}

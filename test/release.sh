#!/bin/sh
# Releases a new program that imports the package, and runs it. A release proves the package's
# claims again for the program's own key type, which `stet prove` here doesn't do.
set -eu

package=$PWD
folder=$(mktemp -d)
trap 'rm -rf "$folder"' EXIT
stet new "$folder/inbox" tool empty >/dev/null
cd "$folder/inbox"
stet add "$package" ui/swipe >/dev/null

cat >src/main.stet <<END
import ui/swipe { Action, Row, SwipeList, Touch }

type Verb = mark_read | delete
data MailId { id: Int }

fn main() {
  key = MailId { id: 1 }
  var list = SwipeList<MailId, Verb>.new()
  list.set_rows([Row {
    key,
    width: 360,
    height: 60,
    left: [Action { id: :mark_read, effect: :harmless }],
    right: [Action { id: :delete, effect: :removal }],
  }])

  list.touch_down(key, Touch { x: 340, y: 30, time: 0ms })
  list.touch_move(Touch { x: 90, y: 34, time: 200ms })
  Console.print("offset {list.views()[0].offset}")
  list.touch_up(Touch { x: 90, y: 34, time: 400ms })
  Console.print("undone {list.undo(key, 1s)}")
  list.advance(6s)
  Console.print("cues {list.take_cues().size}")
  Console.print("commands {list.take_commands().size + list.flush().size}")
}
END

stet release
out/inbox >printed
diff - printed <<END
offset -240
undone true
cues 2
commands 0
END

#!/bin/sh
# Releases a new program that imports the package, and runs it. A release proves the package's
# claims again for the program's own key type, which `stet prove` here doesn't do.
#
# Usage: test/release.sh [KIND [example]]
# KIND is one of the kinds of key below. The program is README.md's example with an undo, and then
# all the other calls, unless you say `example`. slow/releases.sh tries each of these.
set -eu

declaration=
case ${1:-record} in
  int) type=Int key=1 ;;
  text) type=Text key='"mail 1"' ;;
  pair) type='(Int, Int)' key='(1, 2)' ;;
  text-pair) type='(Text, Int)' key='("work", 1)' ;;
  record) type=MailId key='MailId { id: 1 }' declaration='data MailId { id: Int }' ;;
  text-record)
    type=MailId key='MailId { account: "work", id: 1 }'
    declaration='data MailId { account: Text, id: Int }'
    ;;
  variant) type=ItemId key=':mail(1)' declaration='type ItemId = mail(Int) | thread(Int)' ;;
  *) echo "$1 isn't a kind of key" >&2; exit 2 ;;
esac

other_calls='
  list.select(key)
  list.deselect(key)
  list.clear_selection()
  list.touch_cancel(Touch { x: 0, y: 0, time: 7s })
  list.close(7s)
  list.perform(key, :delete, 7s)
  list.restore(key, 7s)
  _ = (list.selection(), list.gesture(), list.next_wake(), list.view(key), list.undo_offers())'
if [ "${2:-}" = example ]; then other_calls=; fi

package=$PWD
folder=$(mktemp -d)
trap 'rm -rf "$folder"' EXIT
stet new "$folder/inbox" tool empty >/dev/null
cd "$folder/inbox"
stet add "$package" ui/swipe >/dev/null

cat >src/main.stet <<END
import ui/swipe { Action, Row, SwipeList, Touch }

type Verb = mark_read | delete
$declaration

fn main() {
  key: $type = $key
  var list = SwipeList<$type, Verb>.new()
  list.set_rows([Row {
    key,
    width: 360,
    height: 60,
    left: [Action { id: :mark_read, effect: :harmless }],
    right: [Action { id: :delete, effect: :removal }],
  }])

  list.touch_down(key, Touch { x: 340, y: 30, time: 0ms })
  list.touch_move(Touch { x: 90, y: 34, time: 200ms })
  Console.print("offset {list.views()[0].offset}")
  list.touch_up(Touch { x: 90, y: 34, time: 400ms })
  Console.print("undone {list.undo(key, 1s)}")
  list.advance(6s)
  Console.print("cues {list.take_cues().size}")
  Console.print("commands {list.take_commands().size + list.flush().size}")$other_calls
}
END

stet release
out/main >printed
diff - printed <<END
offset -240
undone true
cues 2
commands 0
END

// An inbox that's drawn as text, with a scripted finger. To make it your own, replace `Inbox.drag`
// with your toolkit's touch events, and `Inbox.draw` with real drawing.
import swipe { Action, Row, RowView, Settings, SwipeList, Touch }

const row_width = 360
const row_height = 60
const pixels_per_letter = 6
const frame_time = 16ms

table Verb    | label: Str {
  toggle_read | "Read"
  flag        | "Flag"
  delete      | "Delete"
}

data Mail { id: Int, subject: Text, is_read: Bool = false, is_flagged: Bool = false }

type Inbox { mails: List<Mail>, list: SwipeList<Int, Verb>, time: Duration = 0s }

fn row_for(mail: Mail) -> Row<Int, Verb> {
  Row {
    key: mail.id,
    width: row_width,
    height: row_height,
    left: [Action { id: :toggle_read, effect: :harmless }],
    right: [Action { id: :delete, effect: :removal }, Action { id: :flag, effect: :harmless }],
  }
}

// Call this whenever the mails change.
fn Inbox.relist(edit self) { @list.set_rows(@mails.map(row_for)) }

// Call this after each touch, and at `next_wake`.
fn Inbox.frame(edit self) {
  @list.advance(@time)
  for cue in @list.take_cues() { Console.print("  cue: {cue}") }
  @carry_out(@list.take_commands())
}

fn Inbox.carry_out(edit self, commands: [swipe.Command<Int, Verb>]) {
  for command in commands {
    Console.print("  run: {command.action} on mail {command.key}")

    // The mail may have gone some other way while its undo was offered.
    index = @mails.find_where(mail => mail.id == command.key) else continue
    match command.action {
      :toggle_read => @mails[index].is_read = not @mails[index].is_read
      :flag => @mails[index].is_flagged = not @mails[index].is_flagged
      :delete => _ = @mails.remove(index)
    }
  }

  if not commands.is_empty() { @relist() }
}

fn Inbox.draw(self) {
  for mail in @mails {
    view = @list.view(mail.id) else panic("every mail is listed")
    if view.height > 0 { Console.print("  |{line_for(mail, view)}|") }
  }

  for offer in @list.undo_offers() {
    ids = offer.keys.map(id => "{id}").join(", ")
    Console.print("  Mail {ids} deleted. Undo? ({(offer.deadline - @time).seconds()} s left)")
  }
}

fn line_for(mail: Mail, view: RowView<Int, Verb>) -> Text {
  mark = if mail.is_flagged { "!" } else if mail.is_read { " " } else { "*" }
  tick = if view.is_selected { ">" } else { " " }
  content = "{tick}{mark} {mail.id}. {mail.subject}"
  var cells = List.filled(row_width / pixels_per_letter, u8(' '))
  paint(edit cells, view.offset / pixels_per_letter, content)
  for button in view.buttons {
    start = button.x / pixels_per_letter
    size = (button.x + button.width) / pixels_per_letter - start
    if size >= 2 {
      label = button.action.label.first_bytes(size - 2).pad_end(size - 2, '.')
      paint(edit cells, start, "[{label}]")
    }
  }

  cells.utf8_lossy()
}

fn paint(edit cells: List<u8>, start: Int, text: Str) {
  for index, letter in text.bytes {
    if edit cells.get(start + index) is some(cell) { cell = letter }
  }
}

fn Inbox.wait(edit self, length: Duration) {
  for _ in 0..length / frame_time {
    @time += frame_time
    @frame()
  }
}

// Lands a finger on a mail, and moves it steadily. It's still down afterward, at the result.
fn Inbox.drag(edit self, id: Int, x: Int, right: Int, down: Int, frames: Int) -> Touch {
  var touch = Touch { x: i32(x), y: 0, time: @time }
  @list.touch_down(id, touch)
  for frame in 1..=frames {
    @wait(frame_time)
    touch = Touch { x: i32(x + right * frame / frames), y: i32(down * frame / frames), time: @time }
    @list.touch_move(touch)
  }

  touch
}

fn Inbox.lift(edit self, touch: Touch) {
  if @list.touch_up(Touch { ..touch, time: @time }) is some(id) {
    Console.print("  show mail {id}")
  }

  @wait(400ms)
  @draw()
}

fn main() {
  subjects = [
    "Lunch on Friday?",
    "Your parcel is on its way, and arrives on Monday",
    "Minutes of the allotment society's spring meeting",
  ]
  mails = List.filled_by(subjects.size, index => Mail { id: index + 1, subject: subjects[index] })
  var inbox = Inbox { mails, list: SwipeList.new(Settings { long_press: 500ms }) }
  inbox.relist()

  Console.print("A mostly vertical drag opens nothing.")
  inbox.lift(inbox.drag(1, x: 200, right: -90, down: 200, frames: 20))

  Console.print("\nA quick flick, however long, only reveals Delete.")
  inbox.lift(inbox.drag(2, x: 340, right: -300, down: 0, frames: 5))

  Console.print("\nA tap on Flag runs it.")
  inbox.lift(inbox.drag(2, x: 250, right: 0, down: 0, frames: 3))

  Console.print("\nA flick is enough for a harmless action.")
  inbox.lift(inbox.drag(1, x: 20, right: 150, down: 0, frames: 5))

  Console.print("\nA long swipe arms Delete, and new mail arrives under the finger.")
  finger = inbox.drag(3, x: 340, right: -220, down: 10, frames: 25)
  inbox.mails.insert(0, Mail { id: 4, subject: "Tickets for tonight" })
  inbox.relist()
  inbox.wait(400ms)
  inbox.draw()

  Console.print("\nThe finger lifts.")
  inbox.lift(finger)

  Console.print("\nUndo brings the mail back.")
  inbox.list.undo(3, inbox.time)
  inbox.wait(400ms)
  inbox.draw()

  Console.print("\nWithout an undo, a removal is delivered when its time is up.")
  inbox.lift(inbox.drag(1, x: 340, right: -320, down: 0, frames: 25))
  inbox.wait(5s)
  inbox.draw()

  Console.print("\nA long press selects a mail.")
  inbox.lift(inbox.drag(3, x: 100, right: 0, down: 0, frames: 35))

  Console.print("\nA tap now selects another.")
  inbox.lift(inbox.drag(4, x: 100, right: 0, down: 0, frames: 3))

  Console.print("\nOne swipe removes them both.")
  inbox.lift(inbox.drag(3, x: 340, right: -320, down: 0, frames: 25))

  Console.print("\nOne undo brings them both back.")
  inbox.list.undo(3, inbox.time)
  inbox.wait(400ms)
  inbox.draw()

  Console.print("\nA toolbar selects them again, and flags them.")
  for id in [3, 4] { inbox.list.select(id) }
  inbox.list.perform(3, :flag, inbox.time)
  inbox.frame()
  inbox.draw()

  // Removals that are still waiting would be lost with the list.
  inbox.carry_out(inbox.list.flush())
}

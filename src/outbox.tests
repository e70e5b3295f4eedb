fn delete(key: Int) -> Command<Int, Text> { Command { key, action: "delete", effect: :removal } }

// Row n's removal is due at n seconds.
fn with_removals() -> Outbox<Int, Text> {
  var outbox = Outbox<Int, Text>.new()
  for key in 1..=4 { outbox.add(delete(key), [key], key * 1s) }
  outbox
}

test "an action that isn't a removal is delivered at once, and only once" {
  var outbox = with_removals()
  command = Command<Int, Text> { key: 9, action: "x", effect: each(Effect.harmless, :destructive) }
  outbox.add(command, [9], 5s)
  expect not outbox.undo(9, 0s)
  expect outbox.deliver(0s) == [command]
  expect outbox.deliver(0s).is_empty()
}

test "each removal waits for its own deadline" {
  var outbox = with_removals()
  expect outbox.deliver(1s - 1us).is_empty()
  expect outbox.deliver(1s) == [delete(1)]
  expect outbox.deliver(9s) == [delete(2), delete(3), delete(4)]
  expect outbox.deliver(9s).is_empty()
}

test "an undone removal is never delivered, and the others keep their order" {
  var outbox = with_removals()
  expect outbox.undo(1, 1s - 1us)
  expect not outbox.undo(1, 1s - 1us)
  expect outbox.deliver(9s) == [delete(2), delete(3), delete(4)]
}

test "at its deadline, a removal can no longer be undone" {
  var outbox = with_removals()
  expect not outbox.undo(1, 1s)
  expect outbox.deliver(1s) == [delete(1)]
}

test "an action on several rows gives a command for each, in the order given" {
  var outbox = Outbox<Int, Text>.new()
  command = Command<Int, Text> { key: 8, action: "x", effect: each(Effect.all) }
  outbox.add(command, [9, 8, 7], 5s)
  expect outbox.deliver(5s) == [9, 8, 7].map(key => Command { ..command, key })
  expect outbox.deliver(9s).is_empty() and not outbox.undo(each(7..=9), 0s)
}

test "any row of a removal undoes all of it, and no other" {
  var outbox = with_removals()
  outbox.add(delete(8), [9, 8, 7], 5s)
  expect outbox.undo(each(7..=9), 0s) and not outbox.undo(each(7..=9), 0s)
  expect outbox.deliver(9s) == [delete(1), delete(2), delete(3), delete(4)]
}

// Hands commands to the caller, and brings removed rows back.
part of swipe

// Returns the actions to carry out now, each of which is only ever returned once. A removal comes
// when its grace period is over, even if its row is no longer listed.
pub fn SwipeList.take_commands(edit self) -> List<Command<K, Id>> { @deliver(@now) }

// Like `take_commands`, but it ends every grace period at once. Call it before you drop the list.
pub fn SwipeList.flush(edit self) -> List<Command<K, Id>> { @deliver(forever) }

// The removals that can be undone now, oldest first.
pub fn SwipeList.undo_offers(self) -> List<Removal<K, Id>> {
  @outbox.removals.values().filter(removal => removal.deadline > @now)
}

// Calls off a row's removal, and brings back all the rows that were removed with it. It works if
// `time` is before the deadline, whatever the list's own time is, unless the removal has been
// handed over. Returns whether it did.
pub fn SwipeList.undo(edit self, key: K, time: Duration) -> ignorable Bool {
  @advance(time)
  if not @outbox.can_undo(key, time) { return false }
  if (copy @outbox.removal_of(key)) is some(removal) { @animate_all(removal.keys.value) }
  @outbox.undo(key, time)
}

// Brings back a row whose removal was delivered, for when you couldn't carry it out. Returns false
// if there's no such row.
pub fn SwipeList.restore(edit self, key: K, time: Duration) -> ignorable Bool {
  @advance(time)
  if not @gone.has(key) { return false }
  @animate(key)
  _ = @gone.swap_remove(key)
  true
}

// Whether a row is collapsed because it was removed. Such a row can't be touched.
pub fn SwipeList.is_removed(self, key: K) -> Bool { @outbox.pending.has(key) or @gone.has(key) }

fn SwipeList.deliver(edit self, time: Duration) -> List<Command<K, Id>> {
  claim every key: K {
    @gone.has(key) == ((old @gone).has(key) or (@listing.rows.has(key) and removes(result, key)))
  }

  commands = @outbox.deliver(time)
  for done, command in commands {
    invariant every key: K {
      @gone.has(key)
        == ((old @gone).has(key) or (@listing.rows.has(key) and removes(commands[..done], key)))
    }

    if command.effect is :removal and @listing.rows.has(command.key) { @gone.add(command.key) }
  }

  commands
}

spec fn removes<K: Key, Id>(commands: [Command<K, Id>], key: K) -> Bool {
  commands.count(command => command.effect == :removal and command.key == key) > 0
}

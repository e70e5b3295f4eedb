// Keeps the actions that the user has chosen until the caller takes them, and holds removals back
// while they can still be undone.
import ./rows { Effect }

// An action for the caller to carry out on the row with this key.
pub data Command<K, Id> { key: K, action: Id, effect: Effect }

// A removal that hasn't been delivered. It can be undone at any time before `deadline`.
pub data Removal<K, Id> { key: K, action: Id, deadline: Duration }

pub type Outbox<K: Key + Copy + Owned, Id: Equal + Copy + Owned> {
  // The actions that aren't removals, in the order that they were chosen.
  pub readonly ready: List<Command<K, Id>> = [],

  // Each row's removal. They're oldest first, which is why `swap_remove` isn't used on them.
  pub readonly pending: Map<K, Removal<K, Id>> = Map(),
}
  claim every command in @ready { command.effect != :removal }
  claim every key, removal in @pending { removal.key == key }

pub fn Outbox.new() -> Outbox<K, Id> { Outbox {} }

// The deadline only matters for a removal.
pub fn Outbox.add(edit self, take command: Command<K, Id>, deadline: Duration) {
  require not @pending.has(command.key)

  claim if (old command).effect is :removal {
    @ready == old @ready
      and @pending.get((old command).key)
        == Removal { key: (old command).key, action: (old command).action, deadline }
  } else {
    @ready == old @ready + [old command] and identical(@pending, old @pending)
  }

  claim every other: K {
    other == (old command).key or @pending.get(other) == (old @pending).get(other)
  }

  if command.effect is :removal {
    @pending[command.key] = Removal { key: command.key, action: command.action, deadline }
  } else {
    @ready.push(command)
  }
}

pub fn Outbox.can_undo(self, key: K, time: Duration) -> Bool {
  @pending.get(key) is some(removal) and time < removal.deadline
}

// Returns whether there was a removal that could still be undone.
pub fn Outbox.undo(edit self, key: K, time: Duration) -> Bool {
  claim result == ((old @pending).get(key) is some(removal) and time < removal.deadline)
  claim @ready == old @ready
  claim every other: K {
    @pending.get(other) == if result and other == key { none } else { (old @pending).get(other) }
  }

  if not @can_undo(key, time) { return false }
  @pending.retain((other, _) => other != key)
  true
}

// Hands over the actions that are ready, and then the removals whose deadlines have come.
pub fn Outbox.deliver(edit self, now: Duration) -> List<Command<K, Id>> {
  claim @ready.is_empty() and result.filter(command => command.effect != :removal) == old @ready

  // Each removal that's due comes once, and is no longer pending. The others are left as they were.
  claim every key: K {
    times = result.count(command => command.effect == :removal and command.key == key)
    if (old @pending).get(key) is some(removal) and removal.deadline <= now {
      times == 1 and not @pending.has(key)
    } else {
      times == 0 and @pending.get(key) == (old @pending).get(key)
    }
  }

  claim every command in result {
    if command.effect == :removal { (old @pending).get(command.key)?.action == command.action }
  }

  var commands = replace(edit @ready, [])
  for key, removal in @pending {
    invariant every other: K {
      is_done = not _rest.has(other) and @pending.get(other) is some(due) and due.deadline <= now
      times = commands.count(command => command.effect == :removal and command.key == other)
      times == if is_done { 1 } else { 0 }
    }

    if removal.deadline <= now {
      commands.push(Command { key, action: removal.action, effect: :removal })
    }
  }

  @pending.retain((_, removal) => removal.deadline > now)
  commands
}

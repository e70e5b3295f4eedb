// Keeps the actions that the user has chosen until the caller takes them, and holds removals back
// while they can still be undone.
import ./rows { Effect }

// An action for the caller to carry out on the row with this key.
pub data Command<K, Id> { key: K, action: Id, effect: Effect }

// A removal that hasn't been delivered. It can be undone at any time before `deadline`.
pub data Removal<K: Owned, Id> {
  key: K,  // The row that was touched.
  action: Id,
  deadline: Duration,

  // All its rows, in the order of their commands. They're shared, so that an offer of many rows can
  // be read on each frame.
  keys: Frozen<List<K>>,
}

pub type Outbox<K: Key + Copy + Owned, Id: Equal + Copy + Owned> {
  // The actions that aren't removals, in the order that they were chosen.
  pub readonly ready: List<Command<K, Id>> = [],

  // The removals, by their own keys. They're oldest first, so `swap_remove` isn't used on them.
  pub readonly removals: Map<K, Removal<K, Id>> = Map(),

  // Each row that's in a removal, and that removal's key.
  pub readonly pending: Map<K, K> = Map(),
}
  claim every command in @ready { command.effect != :removal }
  claim every key, removal in @removals { removal.key == key }

pub fn Outbox.new() -> Outbox<K, Id> { Outbox {} }

// The removal that this row is waiting in.
pub fn Outbox.removal_of(self, key: K) -> read Removal<K, Id>? {
  @removals.get(try @pending.get(key))
}

// Adds the touched row's command for each of these rows, which include that one. The deadline only
// matters for a removal.
pub fn Outbox.add(edit self, command: Command<K, Id>, take keys: List<K>, deadline: Duration) {
  require not @pending.has(command.key)

  claim if command.effect is :removal {
    @ready == old @ready and every key: K {
      if (old keys).has(key) {
        @removal_of(key) is some(removal)
          and removal.key == command.key
          and removal.action == command.action
          and removal.deadline == deadline
          and removal.keys.value == old keys
      } else {
        @removal_of(key) == (old self).removal_of(key)
      }
    }
  } else {
    @ready == old @ready + (old keys).map(key => Command { ..command, key })
      and identical(@removals, old @removals)
      and identical(@pending, old @pending)
  }

  if command.effect is :removal {
    for key in keys { @pending[key] = command.key }
    @removals[command.key] = Removal {
      key: command.key,
      action: command.action,
      deadline,
      keys: Frozen.of(keys),
    }
  } else {
    @ready += keys.map(key => Command { ..command, key })
  }
}

pub fn Outbox.can_undo(self, key: K, time: Duration) -> Bool {
  @removal_of(key) is some(removal) and time < removal.deadline
}

// Drops the whole removal that this row is in. Returns whether there was one that could still be
// undone.
pub fn Outbox.undo(edit self, key: K, time: Duration) -> Bool {
  spec undone = (old self).removal_of(key)

  claim result == (undone is some(removal) and time < removal.deadline)
  claim @ready == old @ready
  claim every other: K {
    before = (old self).removal_of(other)
    @removal_of(other) == if result and before?.key == undone?.key { none } else { before }
  }

  if not @can_undo(key, time) { return false }
  removal = copy @removals[@pending[key]]
  for row in removal.keys.value { @pending.swap_remove(row) }
  @removals.retain((other, _) => other != removal.key)
  true
}

// Hands over the actions that are ready, and then the removals whose deadlines have come.
pub fn Outbox.deliver(edit self, now: Duration) -> List<Command<K, Id>> {
  claim @ready.is_empty() and result.filter(command => command.effect != :removal) == old @ready

  // Each row that's due comes once, and is no longer pending. The others are left as they were.
  claim every key: K {
    times = result.count(command => command.effect == :removal and command.key == key)
    if (old self).removal_of(key) is some(removal) and removal.deadline <= now {
      times == 1 and not @pending.has(key)
    } else {
      times == 0 and @removal_of(key) == (old self).removal_of(key)
    }
  }

  claim every command in result {
    if command.effect == :removal { (old self).removal_of(command.key)?.action == command.action }
  }

  var commands = replace(edit @ready, [])
  for _, removal in @removals {
    if removal.deadline > now { continue }
    for key in removal.keys.value {
      commands.push(Command { key, action: removal.action, effect: :removal })
      @pending.swap_remove(key)
    }
  }

  @removals.retain((_, removal) => removal.deadline > now)
  commands
}

// Keeps the actions that the user has chosen until the caller takes them, and holds removals back
// while they can still be undone.
import ./keys { remove_all }
import ./rows { Effect }

// An action for the caller to carry out on the row with this key.
pub data Command<K, Id> { key: K, action: Id, effect: Effect }

// A removal that hasn't been delivered. It can be undone at any time before `deadline`.
pub data Removal<K: Owned, Id> {
  key: K,  // The row that was touched.
  action: Id,
  deadline: Duration,

  // All its rows, in the order of their commands. They're shared, so that an offer of many rows can
  // be read on each frame.
  keys: Frozen<List<K>>,
}

pub type Outbox<K: Key + Copy + Owned, Id: Equal + Copy + Owned> {
  // The actions that aren't removals, in the order that they were chosen.
  pub readonly ready: List<Command<K, Id>> = [],

  // The removals, by their own keys. They're oldest first, so `swap_remove` isn't used on them.
  pub readonly removals: Map<K, Removal<K, Id>> = Map(),

  // Each row that's in a removal, and that removal's key.
  pub readonly pending: Map<K, K> = Map(),
}
  claim every command in @ready { command.effect != :removal }
  claim every key, removal in @removals { removal.key == key and @pending.get(key) == key }
  claim every _, key in @pending { @removals.has(key) }

  // A removal lists just its own rows, once each.
  claim every key, removal in @removals {
    every row: K {
      removal.keys.count_of(row) == if @pending.get(row) == key { 1 } else { 0 }
    }
  }

pub fn Outbox.new() -> Outbox<K, Id> { Outbox {} }

// The removal that this row is waiting in.
pub fn Outbox.removal_of(self, key: K) -> read Removal<K, Id>? {
  claim if result is some(removal) {
    every other: K {
      removal.keys.has(other) == (@pending.get(other) == removal.key)
    }
  }

  @removals.get(try @pending.get(key))
}

// Adds the touched row's command for each of these rows, which include that one. The deadline only
// matters for a removal.
pub fn Outbox.add(edit self, command: Command<K, Id>, take keys: List<K>, deadline: Duration) {
  proved require keys.has(command.key)
  proved require every key: K {
    keys.count_of(key) <= if @pending.has(key) { 0 } else { 1 }
  }

  claim adds(old self, self, command, deadline) and added_keys(old self, self, command) == old keys

  if command.effect is :removal {
    for done, key in keys {
      invariant every row: K {
        @pending.get(row)
          == if keys[..done].has(row) { some(command.key) } else { (old @pending).get(row) }
      }

      @pending[key] = command.key
    }

    @removals[command.key] = Removal {
      key: command.key,
      action: command.action,
      deadline,
      keys: Frozen.of(keys),
    }
  } else {
    @ready += keys.map(key => Command { ..command, key })
  }
}

// The rows that this command's action has been added for.
pub spec fn added_keys<K: Key + Copy + Owned, Id: Equal + Copy + Owned>(
  before: Outbox<K, Id>,
  after: Outbox<K, Id>,
  command: Command<K, Id>,
) -> [K] {
  opaque

  if after.removal_of(command.key) is some(removal) { return removal.keys.value }
  after.ready[min(before.ready.size, after.ready.size)..].map(added => added.key)
}

// Whether this command has been added, for its own row and maybe others, and nothing else has
// changed.
pub spec fn adds<K: Key + Copy + Owned, Id: Equal + Copy + Owned>(
  before: Outbox<K, Id>,
  after: Outbox<K, Id>,
  command: Command<K, Id>,
  deadline: Duration,
) -> Bool {
  opaque

  claim if result {
    if command.effect is :removal {
      after.removal_of(command.key)?.action == command.action
    } else {
      not after.pending.has(command.key)
        and after.ready.get(before.ready.size) is some(first)
        and first.action == command.action
        and first.effect == command.effect
    }
  }

  claim if result {
    every key, _ in before.pending { after.removal_of(key) == before.removal_of(key) }
  }

  keys = added_keys(before, after, command)
  keys.has(command.key)
    and not before.pending.has(command.key)
    and if command.effect is :removal {
      after.ready == before.ready and every key: K {
        if keys.has(key) {
          not before.pending.has(key)
            and after.removal_of(key) is some(removal)
            and removal.key == command.key
            and removal.action == command.action
            and removal.deadline == deadline
        } else {
          after.removal_of(key) == before.removal_of(key)
        }
      }
    } else {
      after.ready == before.ready + keys.map(key => Command { ..command, key })
        and identical(after.pending, before.pending)
        and identical(after.removals, before.removals)
    }
}

pub fn Outbox.can_undo(self, key: K, time: Duration) -> Bool {
  @removal_of(key) is some(removal) and time < removal.deadline
}

// Drops the whole removal that this row is in. Returns whether there was one that could still be
// undone.
pub fn Outbox.undo(edit self, key: K, time: Duration) -> Bool {
  spec undone = (old self).removal_of(key)

  claim result == (undone is some(removal) and time < removal.deadline)
  claim @ready == old @ready
  claim every other: K {
    before = (old self).removal_of(other)
    @removal_of(other) == if result and before?.key == undone?.key { none } else { before }
  }

  if not @can_undo(key, time) { return false }
  removal = copy @removals[@pending[key]]
  remove_all(edit @pending, removal.keys.value)

  // Without this step, a user's release can't prove the type's claims for a record, a tuple or a
  // variant as the key, though Int and Text don't need it.
  prove every _, owner in @pending { owner != removal.key and @removals.has(owner) }
  @removals.retain((other, _) => other != removal.key)
  true
}

// Hands over the actions that are ready, and then the removals whose deadlines have come.
pub fn Outbox.deliver(edit self, now: Duration) -> List<Command<K, Id>> {
  claim @ready.is_empty() and result.filter(command => command.effect != :removal) == old @ready

  // Each row that's due comes once, and is no longer pending. The others are left as they were.
  claim every key: K {
    times = times_removed(result, key)
    if (old self).removal_of(key) is some(removal) and removal.deadline <= now {
      times == 1 and not @pending.has(key)
    } else {
      times == 0 and @removal_of(key) == (old self).removal_of(key)
    }
  }

  claim every command in result {
    if command.effect == :removal { (old self).removal_of(command.key)?.action == command.action }
  }

  var commands = replace(edit @ready, [])
  for _, removal in @removals {
    invariant every row: K {
      is_done =
        (old self).removal_of(row) is some(due) and due.deadline <= now and not _rest.has(due.key)
      times = times_removed(commands, row)
      times == (if is_done { 1 } else { 0 })
        and @pending.get(row) == if is_done { none } else { (old @pending).get(row) }
    }

    if removal.deadline <= now {
      push_commands(edit commands, removal)
      remove_all(edit @pending, removal.keys.value)
    }
  }

  @removals.retain((_, removal) => removal.deadline > now)
  commands
}

spec fn times_removed<K: Key, Id>(commands: [Command<K, Id>], key: K) -> Int {
  commands.count(command => command.effect == :removal and command.key == key)
}

fn push_commands<K: Key + Copy + Owned, Id: Equal + Copy + Owned>(
  edit commands: List<Command<K, Id>>,
  removal: Removal<K, Id>,
) {
  claim every row: K {
    times_removed(commands, row) == times_removed(old commands, row) + removal.keys.count_of(row)
  }

  claim commands.filter(command => command.effect != :removal)
    == (old commands).filter(command => command.effect != :removal)
  claim every command in commands {
    (old commands).has(command)
      or (removal.keys.has(command.key) and command.action == removal.action)
  }

  for key in removal.keys.value {
    commands.push(Command { key, action: removal.action, effect: :removal })
  }
}

// Runs an action on a row, and on the selected rows that go with it.
part of swipe

// Runs one of a row's actions without a touch, as for a keyboard or a screen reader. Returns false
// if the row isn't listed, has been removed or has no such action. If the row is selected, the
// action also goes to the other selected rows that have it.
pub fn SwipeList.perform(edit self, key: K, id: Id, time: Duration) -> ignorable Bool {
  claim @now == max(old @now, time)

  @advance(time)
  if @is_removed(key) { return false }
  (side, action) = @listing.rows.get(key)?.find_action(id) else return false
  @close(time)
  @commit(Choice { key, action, landing: @stamp(@now), is_swipe: false }, side)
  true
}

// An action that the user chose on one row, with all that decides which other rows it reaches.
data Choice<K, Id> {
  key: K,
  action: Action<Id>,
  landing: Stamp,  // Its group is the rows that have been selected since before this.
  is_swipe: Bool,  // A swipe skips the rows where the action needs a tap.
}

// `side` is the one that the action was chosen on, which a removed row slides out over.
fn SwipeList.commit(edit self, choice: Choice<K, Id>, side: Side) {
  proved require @drag is none and @listing.rows.has(choice.key) and not @is_removed(choice.key)

  spec command = Command { key: choice.key, action: choice.action.id, effect: choice.action.effect }

  claim @open is none and @drag is none and @selected.size <= (old @selected).size
  claim adds(old @outbox, @outbox, command, @now + @settings.grace)
  claim every key: K {
    is_reached = (old self).reaches(choice, key)
    added_keys(old @outbox, @outbox, command).count_of(key) == (if is_reached { 1 } else { 0 })
      and @selected.get(key) == if is_reached { none } else { (old @selected).get(key) }
  }

  action = choice.action
  keys = @reached(choice)
  @set_open(none)
  if action.effect is :removal {
    exit = exit_pose(@listing.rows[choice.key], side, action)
    @animate_all(keys)
    @animate(choice.key, exit)
  }

  remove_all(edit @selected, keys)
  @cues.push(:committed(choice.key))
  @outbox.add(
    Command { key: choice.key, action: action.id, effect: action.effect },
    keys,
    @now + @settings.grace,
  )
}

// The rows that the action goes to, in the list's order.
fn SwipeList.reached(self, choice: Choice<K, Id>) -> List<K> {
  claim every key: K {
    result.count_of(key) == if @reaches(choice, key) { 1 } else { 0 }
  }

  has_group = @selected.get(choice.key) is some(stamp) and stamp.is_before(choice.landing)
  if not has_group { return [choice.key] }

  var keys = List<K>()
  for key, since in @selected {
    invariant every other: K {
      is_with = @was_selected(other, choice.landing)
        and (other == choice.key or choice.can_run_on(@listing.rows[other]))
      keys.count_of(other) == if is_with and not _rest.has(other) { 1 } else { 0 }
    }

    if since.is_before(choice.landing)
        and (key == choice.key or choice.can_run_on(@listing.rows[key])) {
      keys.push(key)
    }
  }

  @in_order(keys)
}

// Whether the action can run on this other row of its group too.
fn Choice.can_run_on<K, Id: Equal>(self, row: Row<K, Id>) -> Bool {
  Side.all.any(
    side => row.actions(side).any(
      own => own.id == @action.id
        and own.effect == @action.effect
        and not (@is_swipe and own.needs_tap)
    )
  )
}

spec fn SwipeList.reaches(self, choice: Choice<K, Id>, key: K) -> Bool {
  key == choice.key
    or (@was_selected(choice.key, choice.landing)
      and @was_selected(key, choice.landing)
      and choice.can_run_on(@listing.rows[key]))
}

spec fn SwipeList.was_selected(self, key: K, landing: Stamp) -> Bool {
  @selected.get(key) is some(since) and since.is_before(landing)
}

// Whether a row is in the latest touch's group.
internal spec fn SwipeList.is_grouped(self, key: K) -> Bool { @was_selected(key, @landing) }

// Whether, by `after`, just the rows that this drag reaches have its command and are deselected.
internal spec fn SwipeList.acts_on_group(
  self,
  after: SwipeList<K, Id>,
  held: Drag<K, Id>,
  command: Command<K, Id>,
) -> Bool {
  choice = Choice<K, Id> {
    key: held.key(),
    action: Action { id: command.action, effect: command.effect },
    landing: @landing,
    is_swipe: held.phase is :swiping(_),
  }

  every key: K {
    is_reached = @reaches(choice, key)
    added_keys(@outbox, after.outbox, command).count_of(key) == (if is_reached { 1 } else { 0 })
      and after.selected.has(key) == (@selected.has(key) and not is_reached)
  }
}

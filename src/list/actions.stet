// Runs an action on a row, and on the selected rows that go with it.
part of swipe

// Runs one of a row's actions without a touch, as for a keyboard or a screen reader. Returns false
// if the row isn't listed, has been removed or has no such action. If the row is selected, the
// action also goes to the other selected rows that have it.
pub fn SwipeList.perform(edit self, key: K, id: Id, time: Duration) -> ignorable Bool {
  claim @now == max(old @now, time)

  @advance(time)
  if @is_removed(key) { return false }
  row = @rows.get(key) else return false
  (side, action) = row.find_action(id) else return false
  @close(time)
  @commit(row, side, action, @stamp(@now))
  true
}

fn SwipeList.commit(
  edit self,
  row: Row<K, Id>,
  side: Side,
  action: Action<Id>,
  landing: Stamp,
  is_swipe: Bool = false,
) {
  proved require @drag is none and not @is_removed(row.key)

  spec command = Command { key: row.key, action: action.id, effect: action.effect }

  claim @open is none and @drag is none and @selected.size <= (old @selected).size
  claim adds(old @outbox, @outbox, command, @now + @settings.grace)
  claim every key: K {
    is_reached = (old self).reaches(row.key, key, action, landing, is_swipe)
    added_keys(old @outbox, @outbox, command).count_of(key) == (if is_reached { 1 } else { 0 })
      and @selected.get(key) == if is_reached { none } else { (old @selected).get(key) }
  }

  keys = @reached(row.key, action, landing, is_swipe)
  @set_open(none)
  if action.effect is :removal {
    takeover = if row.actions(side).first() == action { buttons.whole } else { 0 }
    @animate_all(keys)
    @animate(row.key, Pose { offset: row.width * side.sign, height: 0, takeover })
  }

  remove_all(edit @selected, keys)
  @cues.push(:committed(row.key))
  @outbox.add(
    Command { key: row.key, action: action.id, effect: action.effect },
    keys,
    @now + @settings.grace,
  )
}

// The rows that an action on the touched row goes to, in the list's order.
fn SwipeList.reached(
  self,
  touched: K,
  action: Action<Id>,
  landing: Stamp,
  is_swipe: Bool,
) -> List<K> {
  claim every key: K {
    result.count_of(key) == if @reaches(touched, key, action, landing, is_swipe) { 1 } else { 0 }
  }

  if not (@selected.get(touched) is some(stamp) and stamp.is_before(landing)) { return [touched] }

  var keys = List<K>()
  for key, since in @selected {
    invariant every other: K {
      is_with = @was_selected(other, landing)
        and (other == touched or accepts(@rows[other], action, is_swipe))
      keys.count_of(other) == if is_with and not _rest.has(other) { 1 } else { 0 }
    }

    if since.is_before(landing) and (key == touched or accepts(@rows[key], action, is_swipe)) {
      keys.push(key)
    }
  }

  @in_order(keys)
}

// Whether an action that's run on another row of its group can run on this one too.
fn accepts<K, Id: Equal>(row: Row<K, Id>, action: Action<Id>, is_swipe: Bool) -> Bool {
  Side.all.any(
    side => row.actions(side).any(
      own => own.id == action.id
        and own.effect == action.effect
        and not (is_swipe and own.needs_tap)
    )
  )
}

spec fn SwipeList.reaches(
  self,
  touched: K,
  key: K,
  action: Action<Id>,
  landing: Stamp,
  is_swipe: Bool,
) -> Bool {
  key == touched
    or (@was_selected(touched, landing)
      and @was_selected(key, landing)
      and accepts(@rows[key], action, is_swipe))
}

spec fn SwipeList.was_selected(self, key: K, landing: Stamp) -> Bool {
  @selected.get(key) is some(since) and since.is_before(landing)
}

// Whether a row is in the latest touch's group.
internal spec fn SwipeList.is_grouped(self, key: K) -> Bool { @was_selected(key, @landing) }

// Whether, by `after`, just the rows that this drag reaches have its command and are deselected.
internal spec fn SwipeList.acts_on_group(
  self,
  after: SwipeList<K, Id>,
  held: Drag<K, Id>,
  command: Command<K, Id>,
) -> Bool {
  action = Action { id: command.action, effect: command.effect }
  every key: K {
    is_reached = @reaches(held.row.key, key, action, @landing, held.phase is :swiping(_))
    added_keys(@outbox, after.outbox, command).count_of(key) == (if is_reached { 1 } else { 0 })
      and after.selected.has(key) == (@selected.has(key) and not is_reached)
  }
}

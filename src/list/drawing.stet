// Works out how each row looks, and eases it to where it belongs.
part of swipe

// How to draw one row, or none if it isn't listed. A long list only has to ask for those on screen.
pub fn SwipeList.view(self, key: K) -> RowView<K, Id>? { @view_of(try @listing.rows.get(key)) }

// How to draw all the rows, in order.
pub fn SwipeList.views(self) -> List<RowView<K, Id>> {
  @listing.rows.map((_, row) => @view_of(row))
}

fn SwipeList.view_of(self, row: Row<K, Id>) -> RowView<K, Id> {
  pose = @pose(row)
  RowView {
    key: row.key,
    offset: pose.offset,
    height: pose.height,
    buttons: buttons.layout(row, pose.offset, pose.takeover),
    is_armed: @armed == row.key,
    is_selected: @selected.has(row.key),
  }
}

fn SwipeList.pose(self, row: Row<K, Id>) -> Pose {
  var pose = @resting_pose(row)
  if @motions.get(row.key) is some(motion) { pose = motion.pose(pose, @now) }
  if @drag is some(held) and held.key() == row.key and held.offset(@settings) is some(offset) {
    pose.offset = offset
  }

  // Since its motion began, the row may have become narrower, or lost the actions on that side.
  Pose { ..pose, offset: pose.offset.clamp(-row.widest_gap(:right), row.widest_gap(:left)) }
}

fn SwipeList.resting_pose(self, row: Row<K, Id>) -> Pose {
  Pose {
    offset: if @open is some(open) and open.key == row.key {
      row.open_width(open.side) * open.side.sign
    } else {
      0
    },
    height: if @is_removed(row.key) { 0 } else { row.height },
    takeover: if @armed == row.key { buttons.whole } else { 0 },
  }
}

// Where a row slides out to when this action removes it.
fn exit_pose<K, Id: Equal>(row: Row<K, Id>, side: Side, action: Action<Id>) -> Pose {
  takeover = if row.actions(side).first() == action { buttons.whole } else { 0 }
  Pose { offset: row.width * side.sign, height: 0, takeover }
}

// Call this just before a change to where a row belongs, and it eases there from where it is.
fn SwipeList.animate(edit self, key: K, exit: Pose? = none) {
  row = @listing.rows.get(key) else return
  motion = Motion { from: @pose(row), start: @now, end: @now + @settings.animation, exit }
  @motions[key] = motion
  @moves_until = motion.end
  if @open?.key == key { @rests_from = motion.end }
}

fn SwipeList.animate_all(edit self, keys: [K]) {
  claim @rests_from >= old @rests_from
  claim every key: K {
    keys.has(key) or @motions.get(key) == (old @motions).get(key)
  }

  for key in keys { @animate(key) }
}

// Whether a row is closed, and isn't moving.
internal spec fn SwipeList.is_shut(self, key: K) -> Bool {
  @open?.key != key and (@motions.get(key)?.end else @now) <= @now
}

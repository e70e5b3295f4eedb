// What the README says one finger does, for referee.tests. It uses none of the package's helpers,
// and it only knows a finger's speed when that has stopped.
import swipe { Action, Gesture, Row, Settings, Touch }
import ./inbox { Verb }

// `open` holds the sign of the row's offset.
pub type Ending = stay | close | open(Int) | run(Action<Verb>)

// The button that a finger landed on, and the sign of the row's offset then.
pub data Press { action: Action<Verb>, sign: Int }

// A row as it was listed from some time on.
pub data Version { row: Row<Text, Verb>, since: Duration }

// Where a swipe picked its row up, and when the finger last set off.
data Grip { sign: Int, x: Int, gap: Int, time: Duration }

pub type Stroke {
  pub readonly row: Row<Text, Verb>,  // As it was at the last report.
  pub readonly landed_on: Row<Text, Verb>,
  listed: Row<Text, Verb>,
  rooms: List<Int>,  // Each offset at which the row could have rested open since the landing.
  pub readonly first: Touch,
  pub readonly gesture: Gesture = :undecided,
  ys: List<Int>,
  settings: Settings,
  pressed: Press?,
  stopped: Touch,  // The first report from where the finger now is.
  reports: List<Touch>,
  grip: Grip? = none,
  goes_through: Bool = false,        // Whether the row will go on through shut.
  after_rests: List<Duration> = [],  // The time of each report that followed a rest.
  past_since: Duration? = none,

  // The signs of the sides with a new main action that the finger hasn't swiped to, and since when.
  unmet: Map<Int, Duration> = Map(),
}

pub fn Stroke.new(
  take row: Row<Text, Verb>,
  first: Touch,
  pressed: Press?,
  settings: Settings,
) -> Stroke {
  Stroke {
    row,
    landed_on: row,
    listed: row,
    rooms: [open_gap(row, 1), -open_gap(row, -1)],
    first,
    ys: [first.y],
    settings,
    pressed,
    stopped: first,
    reports: [first],
  }
}

pub fn uncovered(row: Row<Text, Verb>, offset: Int) -> List<Action<Verb>> {
  if offset == 0 { [] } else if offset > 0 { row.left } else { row.right }
}

pub fn open_gap(row: Row<Text, Verb>, sign: Int) -> Int {
  min(uncovered(row, sign).sum(action => Int(action.width)), row.width)
}

pub fn Stroke.relist(edit self, take row: Row<Text, Verb>, now: Duration) {
  for sign in [1, -1] {
    if main_of(row, sign) != main_of(@listed, sign) { @unmet[sign] = now }
    @rooms.push_unique(open_gap(row, sign) * sign)
  }

  @listed = row
}

// Learns of the changes that came after the landing, but were handled ahead of it.
pub fn Stroke.catch_up(edit self, versions: [Version]) {
  for index, version in versions {
    if version.since <= @first.time { continue }
    was = versions.get(index - 1)?.row
    for sign in [1, -1] {
      if not (was is some(row) and main_of(row, sign) == main_of(version.row, sign)) {
        @unmet[sign] = version.since
      }

      if was is some(row) and open_gap(row, sign) > open_gap(version.row, sign) {
        @rooms += versions[..index].map(earlier => open_gap(earlier.row, sign) * sign)
      }
    }
  }
}

// The main action on a side, apart from its width.
fn main_of(row: Row<Text, Verb>, sign: Int) -> Action<Verb>? {
  uncovered(row, sign).first().map(main => Action { ..main, width: 1 })
}

// `offset` is where the row was drawn just before this report, and `open_sign` is 0 if it's closed.
pub fn Stroke.follow(edit self, touch: Touch, offset: Int, open_sign: Int) {
  @row = @listed
  from = @stopped.x
  is_overtaken = @past_since is not none and @grip is some(before) and @falls_back(before)
  if @has_rested(touch.time) {
    @after_rests.push(touch.time)
    if is_overtaken { @past_since = none }
    if @past_since is none and edit @grip is some(held) { held.time = touch.time }
  }

  @reports.retain(report => report.time < touch.time)
  @reports.push(touch)
  if touch.x != @stopped.x { @stopped = touch }
  @ys.push(touch.y)
  sideways = Int(touch.x) - @first.x
  if @gesture == :undecided
      and max(sideways.abs(), (Int(touch.y) - @first.y).abs()) > @settings.slop {
    sign = if offset != 0 { offset.sign() } else { sideways.sign() }
    if @is_vertical() or uncovered(@row, sign).is_empty() {
      @gesture = :scrolling
    } else {
      @gesture = :swiping
      x = Int(@first.x) + sideways.sign() * @settings.slop
      @grip = Grip { sign, x, gap: offset.abs(), time: touch.time }
      @goes_through =
        open_sign != sign and sideways.sign() != sign and not uncovered(@row, -sign).is_empty()
    }
  }

  // Past the x at which the row is shut, it's as if the swipe had been on the other side all along.
  if @goes_through and @grip is some(was) {
    shut_at = was.x - was.gap * was.sign
    @goes_through = (touch.x - shut_at).sign() != -was.sign
    if not @goes_through and not uncovered(@row, -was.sign).is_empty() {
      time = max(was.time, @after_rests.last() else was.time)
      @grip = Grip { sign: -was.sign, x: shut_at, gap: 0, time }
      @past_since = none
    }
  }

  grip = @grip else return
  if @unmet.get(grip.sign) is some(since) and since <= touch.time and @past_since is none {
    was = @pull(grip) + (Int(from) - touch.x) * grip.sign
    doubled_lines = [open_gap(@row, grip.sign) + @threshold(grip), 2 * @threshold(grip)]
    if doubled_lines.any(line => 2 * was < line <= 2 * @pull(grip)) {
      @unmet.swap_remove(grip.sign)
    }
  }

  if @falls_back(grip) {
    @past_since = none
    if is_overtaken and @after_rests.last() is some(rested) {
      @grip = Grip { ..grip, time: max(grip.time, rested) }
    }
  } else if @pull(grip) >= @threshold(grip) and @past_since is none {
    @past_since = touch.time
  }
}

// Whether a swipe that had passed the threshold would no longer count as past it.
fn Stroke.falls_back(self, grip: Grip) -> Bool {
  short_by = @threshold(grip) - @pull(grip)
  @is_vertical() or @takes_only_taps(grip) or short_by > @settings.hysteresis
}

// Whether the finger has been within the slop of one place for the 100 ms before this time.
fn Stroke.has_rested(self, time: Duration) -> Bool {
  from = @reports.find_last_where(report => report.time <= time - 100ms) else return false
  xs = @reports[from..].map(report => Int(report.x))
  place = (xs.min() else 0) + @settings.slop
  xs.all(x => (x - place).abs() <= @settings.slop)
}

// The sign of the offsets on the side that's being swiped.
pub fn Stroke.sign(self) -> Int? { @grip?.sign }

// From the highest point to the lowest.
pub fn Stroke.height(self) -> Int { (@ys.max() else 0) - (@ys.min() else 0) }

fn Stroke.is_vertical(self) -> Bool { @height() >= (Int(@stopped.x) - @first.x).abs() }

fn Stroke.threshold(self, grip: Grip) -> Int {
  max(
    @row.width * @settings.threshold_percent / 100,
    open_gap(@row, grip.sign) + 2 * @settings.hysteresis,
  )
}

fn Stroke.pull(self, grip: Grip) -> Int {
  room = @rooms.map(offset => offset * grip.sign).max() else 0
  min(grip.gap, room) + (Int(@stopped.x) - grip.x) * grip.sign
}

fn Stroke.main(self, grip: Grip) -> Action<Verb> { uncovered(@row, grip.sign)[0] }

fn Stroke.takes_only_taps(self, grip: Grip) -> Bool {
  @main(grip).needs_tap or @threshold(grip) > @row.width
}

// Where the finger holds the row, if it's swiping.
pub fn Stroke.offset(self) -> Int? {
  grip = try @grip
  gap = grip.gap + (Int(@stopped.x) - grip.x) * grip.sign
  excess = if @takes_only_taps(grip) {
    max(gap - max(grip.gap, open_gap(@row, grip.sign)), 0)
  } else {
    0
  }

  (gap - excess + excess / 3).clamp(0, @row.width) * grip.sign
}

// When the main action arms, if the finger stays where it is.
pub fn Stroke.arms_at(self) -> Duration? {
  grip = try @grip
  since = try @past_since
  if @unmet.has(grip.sign) { return none }
  if @main(grip).effect == :harmless { return since }
  max(since + @settings.hold, grip.time + @settings.flick_time)
}

// What may come of lifting at this time. There's only a choice if the finger could be flicking.
pub fn Stroke.endings(self, time: Duration) -> List<Ending> {
  if @gesture == :undecided and @pressed is some(press) {
    is_still_there = uncovered(@row, press.sign).any(action => action.id == press.action.id)
    return if is_still_there { [:run(press.action)] } else { [:close] }
  }

  grip = @grip else return [:close]
  gap = (@offset() else 0).abs()
  has_stopped = time - @stopped.time >= 100ms
  if @is_vertical() {
    return if has_stopped { [:stay] } else { [:stay, :close] }
  }

  if gap == 0 { return [:close] }

  main = @main(grip)
  if @arms_at() is some(armed) and armed <= time {
    return if has_stopped { [:run(main)] } else { [:run(main), :close] }
  }

  buttons = open_gap(@row, grip.sign)
  if has_stopped {
    return if 2 * gap >= buttons { [:open(grip.sign)] } else { [:close] }
  }

  var endings: List<Ending> = [:open(grip.sign), :close]
  is_halfway = 2 * @pull(grip) >= buttons + @threshold(grip)
  can_run = not @takes_only_taps(grip) and not @unmet.has(grip.sign)
  if is_halfway and main.effect == :harmless and can_run { endings.push(:run(main)) }

  endings
}

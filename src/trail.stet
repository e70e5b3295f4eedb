// Measures how fast a finger is moving sideways.
import ./rows { Length }

// The speed is an average over this long, so that a twitch as the finger lifts isn't a flick. A
// finger that stays put for this long is at rest.
const window = 100ms

data Sample { x: i32, time: Duration }

// Each sample is later than the one before it, and only the first may be older than the window.
pub type Trail { samples: Deque<Sample> = Deque() }

pub fn Trail.new() -> Trail { Trail {} }

// The time mustn't be before the last one that was added.
pub fn Trail.add(edit self, x: i32, time: Duration) {
  if @samples.last() is some(last) and last.time == time { _ = @samples.pop_back() }
  @samples.push_back(Sample { x, time })
  while @samples.get(1) is some(second) and time - second.time >= window {
    decreases @samples.size

    _ = @samples.pop_front()
  }
}

// Whether the finger has stayed within the slop of one place, for the whole window before `now`.
pub fn Trail.has_rested(self, now: Duration, slop: Length) -> Bool {
  last = @samples.last() else return false
  var least = last.x, most = last.x
  for index in reverse 0..@samples.size {
    sample = @samples[index]
    least = min(least, sample.x)
    most = max(most, sample.x)
    if Int(most) - least > 2 * slop { return false }
    if now - sample.time >= window { return true }
  }

  false
}

// In pixels a second, and positive to the right. It's 0 until there are samples from two times.
// If the finger has just turned back by more than the slop, only the way back counts.
pub fn Trail.speed(self, slop: Length) -> Int {
  start = @last_turn(slop)
  if start + 1 >= @samples.size { return 0 }
  first = @samples[start]
  second = @samples[start + 1]
  last = @samples[@samples.size - 1]
  span = min(last.time - first.time, window)
  step = second.time - first.time

  // Only the part of the first step that's inside the window counts. But a finger that was silent
  // for a whole window stayed where it was until the step's end, so then that's all of it.
  inside = span - (last.time - second.time)
  if span <= 0s or not (0s < inside <= step) { panic("a trail's samples are in order") }
  stride = i128(second.x) - first.x
  first_part = if step >= window { stride } else { stride * inside.micros() / step.micros() }
  distance = first_part + last.x - second.x
  Int(distance * 1s.micros() / span.micros())
}

// The position of the sample from which the finger set off in its latest direction.
fn Trail.last_turn(self, slop: Length) -> Size {
  last = @samples.last() else return 0
  var turn: Size = 0, direction = 0, furthest = 0
  for index in reverse 0..@samples.size {
    distance = Int(last.x) - @samples[index].x
    if direction == 0 and distance.abs() > slop { direction = distance.sign() }
    if direction == 0 { continue }
    along = if direction < 0 { -distance } else { distance }
    if along < furthest - slop { break }
    if along >= furthest {
      turn = index
      furthest = along
    }
  }

  turn
}

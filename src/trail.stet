// Measures how fast a finger is moving sideways.

// The speed is an average over this long, so that a twitch as the finger lifts isn't a flick.
const window = 100ms

data Sample { x: i32, time: Duration }

// Each sample is later than the one before it, and only the first may be older than the window.
pub type Trail { samples: Deque<Sample> = Deque() }

pub fn Trail.new() -> Trail { Trail {} }

// The time mustn't be before the last one that was added.
pub fn Trail.add(edit self, x: i32, time: Duration) {
  if @samples.last() is some(last) and last.time == time { _ = @samples.pop_back() }
  @samples.push_back(Sample { x, time })
  while @samples.get(1) is some(second) and time - second.time >= window {
    decreases @samples.size

    _ = @samples.pop_front()
  }
}

// In pixels a second, and positive to the right. It's 0 until there are samples from two times.
pub fn Trail.speed(self) -> Int {
  if @samples.size < 2 { return 0 }
  first = @samples[0]
  second = @samples[1]
  last = @samples[@samples.size - 1]
  span = min(last.time - first.time, window)
  step = second.time - first.time
  if span <= 0s or step <= 0s { panic("a trail's samples are in order") }

  // A finger that's held still sends no reports, so the first sample can be very old. Only the part
  // of its step that's inside the window counts.
  inside = span - (last.time - second.time)
  first_part = (i128(second.x) - first.x) * inside.micros() / step.micros()
  distance = first_part + last.x - second.x
  Int(distance * 1s.micros() / span.micros())
}

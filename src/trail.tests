// Each point is (x, milliseconds).
fn speed_of(points: [(i32, Int)]) -> Int {
  var trail = Trail {}
  for (x, ms) in points { trail.add(x, ms * 1ms) }
  trail.speed(10)
}

test "a steady finger has its speed, unless it's silent for 100 ms between reports" {
  (step, speed) =
    each((1, -2000), (8, -2000), (30, -2000), (99, -2000), (100, -2000), (120, -2400), (240, -4800))
  expect speed_of(List.filled_by(240 / step + 1, i => (i32(-2 * i * step), i * step))) == speed
}

test "a finger that stopped before it lifted has no speed" {
  expect speed_of([(0, 0), (200, 50), (200, 150)]) == 0
}

test "a twitch after a pause is slow, and a flick after one is fast" {
  expect speed_of([(0, 0), (1, 1000), (4, 1008)]) == 40
  expect speed_of([(0, 0), (1, 1000), (61, 1040)]) == 610
}

test "a step counts whole after 100 ms of silence, and is spread over a shorter one" {
  expect speed_of([(0, 0), (99, 100), (99, 150)]) == 990
  expect speed_of([(0, 0), (99, 99), (99, 149)]) == 500
}

test "a finger that turns back has the speed of the way back, unless it only twitched" {
  expect speed_of([(0, 0), (300, 100), (220, 150)]) == -1600
  expect speed_of([(0, 0), (-50, 40), (-45, 50), (-30, 60)]) == 1000
  expect speed_of([(0, 0), (100, 40), (95, 50)]) == 1900
}

test "a finger has rested just if some place is within the slop of all its reports" {
  (far, has_rested) = each((i32(20), true), (i32(21), false))
  var trail = Trail {}
  trail.add(far, 0ms)
  trail.add(0, 40ms)
  trail.add(each(i32(0), 10, 20), 80ms)
  expect trail.has_rested(100ms, 10) == has_rested and not trail.has_rested(99ms, 10)
}

test "reports that share a time count as the last of them" {
  expect speed_of([(0, 0), (50, 0)]) == 0
  expect speed_of([(0, 0), (90, 10), (20, 10)]) == 2000
}

test "the largest jump in the shortest time doesn't overflow" {
  var trail = Trail {}
  trail.add(i32.min_value(), 0us)
  trail.add(i32.max_value(), 1us)
  expect trail.speed(10) == 0xffff_ffff * 1_000_000
}

test "a long drag keeps only its latest samples" {
  var trail = Trail {}
  for ms in 0..10_000 { trail.add(0, ms * 1ms) }
  expect trail.samples.size == 101
}

type NearSpot = i32 where -40 <= it <= 40
type Leg = Int where 11 <= it <= 60
type ShortLapse = Int where 1 <= it <= 40

test "nothing before the last turn changes the speed" (
  earlier: List<(NearSpot, ShortLapse)>,
  out: (Leg, ShortLapse),
  back: (Leg, ShortLapse),
) {
  sign = each(1, -1)
  var points = List<(i32, Int)>(), ms = 0
  for (x, lapse) in earlier {
    points.push((x, ms))
    ms += lapse
  }

  points.push((i32(sign * out.0), ms))
  points.push((0, ms + out.1))
  points.push((i32(sign * back.0), ms + out.1 + back.1))
  expect speed_of(points) == sign * back.0 * 1000 / back.1
}

// Eases a row from how it looked when something changed to how it should look now.
import ./buttons { Share, whole }
import ./rows { Length }

pub type Offset = Int where -0x7fff_ffff <= it <= 0x7fff_ffff

// How a row looks. `takeover` is how much of the gap its main button has taken from the others.
pub data Pose { offset: Offset, height: Length, takeover: Share }

// A row heads for wherever the list's state says that it belongs, so a motion can't leave it
// anywhere else. But a removed row leaves by way of `exit`, where it already has no height.
pub data Motion { from: Pose, start: Duration, end: Duration, exit: Pose? = none }

pub fn Motion.pose(self, rest: Pose, now: Duration) -> Pose {
  if now >= @end { return rest }
  if now <= @start { return @from }

  to = @exit else rest
  left = Int(i128((@end - now).micros()) * whole / (@end - @start).micros())

  // It starts fast, like the finger that let it go, and slows to a stop.
  eased: Share = left * left * left / (whole * whole)
  Pose {
    offset: blend(@from.offset, to.offset, eased),
    height: blend(@from.height, to.height, eased),
    takeover: blend(@from.takeover, to.takeover, eased),
  }
}

// `left` is how much of the way there is still to go.
fn blend(from: Offset, to: Offset, left: Share) -> Offset {
  claim min(from, to) <= result <= max(from, to)

  to + (from - to) * left / whole
}

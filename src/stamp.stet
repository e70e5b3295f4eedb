// Tells whether a row was selected before a finger landed.

// `selects` is how many times a row had been selected by then. That orders the calls, and `time`
// catches a landing that's handled after a selection, but happened before it.
pub data Stamp { selects: Int, time: Duration }

pub fn Stamp.is_before(self, landing: Stamp) -> Bool {
  @selects < landing.selects and @time <= landing.time
}

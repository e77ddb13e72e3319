// Thinning and DISCARD work in rounds. Each is a change of its own, so other clients are served in
// between.
part of state

// A sensor is thinned this many readings at a time. Joining takes time in the square of it.
const window_size = 256

// A round looks at about this many readings at most, since other changes wait for it.
const readings_per_round = 4_000

// Tests pass less, to get many windows and rounds from a small backlog.
pub data Effort { window: WindowSize = window_size, round: RoundSize = readings_per_round }
pub type WindowSize = Size where 2 <= it <= window_size
pub type RoundSize = Size where 1 <= it <= readings_per_round

// While memory is short, only a small round of thinning or discarding is sure to fit.
pub fn round_size(memory: Memory) -> RoundSize {
  if memory is :short { window_size } else { readings_per_round }
}

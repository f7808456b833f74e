// Settings for the tests that make calls at random.

import ratematch { Settings }

// The ratio swings widely and fast, so that a short run has many slips, underruns and overflows.
pub const twitchy = Settings {
  rate: 1000.0,
  target: 12,
  capacity: 24,
  max_trim: 500_000,
  max_slew: 100_000_000,
  response_time: 10ms,
}

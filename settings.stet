// What a user says about the streams and the buffer.

import ./exact { Ppm }

// Items per second. The range keeps every time that's worked out from it finite.
pub type Rate = F64 where 1e-9 <= it <= 1e15

// The upper limit is the range of a Ratio.
pub type Trim = Ppm where 0 <= it <= 500_000

// Parts per million in each second.
pub type Slew = Ppm where it > 0

pub type Jitter = Duration where it > 0s
pub type ResponseTime = Duration where it > 0s

pub data Settings {
  // The rate that both streams claim.
  rate: Rate,
  // The average fill to aim for. Allow for a block of each stream, and for late reports.
  target: Size,
  // The most items that the buffer holds. Twice the target is usual. Leave room above the target
  // for a block of each stream, or steering toward it will keep the buffer overflowing.
  capacity: Size,
  // How far the ratio may be from 1. It has to be more than the drift, and a stream whose rate is
  // much further than this from the claimed one isn't measured.
  max_trim: Trim = 1000,
  // How fast the ratio may change.
  max_slew: Slew = 100,
  // How late even the most punctual reports can be, including the clock's resolution. A delay
  // that's longer than this, and is never made up, is a pause. The drift may stay none if those
  // reports are often late by more than a third of this.
  jitter: Jitter = 2ms,
  // About how long it takes to correct most of an error in the fill. Shorter is less smooth. The
  // default is 10 seconds, or 100 times as long as the target lasts if that's more.
  response_time: ResponseTime? = none,
  // The most items in a row that may be missing from numbered writes, and get stand-ins. A block
  // that's further ahead is a jump. The default is the capacity.
  longest_gap: Size? = none,
} where 0 < target <= capacity

// How many seconds the target lasts. No block should be longer.
internal fn Settings.target_seconds(self) -> F64 { F64(@target) / @rate }

// Spans between punctual reports keep this close to their slope. One that strays further may have a
// late report at one end, or be part of a pause or a stall, even if it's within the jitter.
internal fn Settings.close_seconds(self) -> F64 { @jitter.float_seconds() / 4.0 }

// Less than this is only rounding, or a clock that wanders.
internal fn Settings.slack_seconds(self) -> F64 { @jitter.float_seconds() / 64.0 }

internal fn Settings.gap_limit(self) -> Size { @longest_gap else @capacity }

internal fn Settings.response_seconds(self) -> F64 {
  if @response_time is some(time) { return time.float_seconds() }
  max(10.0, 100.0 * @target_seconds())
}

// The fill's filter is fast enough beside the response time that its lag can't cause an overshoot.
internal fn Settings.smoothing_seconds(self) -> F64 { @response_seconds() / 16.0 }

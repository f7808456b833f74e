// Judges the step between two checkpoints, which may be steady running, a pause or a recovery.

import ./settings { Settings }

// From one checkpoint to the next: the seconds that its items last at the claimed rate, and how
// many more they took.
pub data Span { nominal: F64, lag: F64 }

// It has less lag per second, even if each lag is off by `slack` seconds.
pub fn Span.is_quicker(self, other: Span, slack: F64) -> Bool {
  (@lag + slack) / @nominal < (other.lag - slack) / other.nominal
}

// Returns the lag per second, or none if that's too much to be drift.
pub fn Span.slope(self, settings: Settings) -> F64? {
  if @could_be_drift(settings) { @lag / @nominal } else { none }
}

pub fn Span.excess(self, usual_slope: F64) -> F64 { @lag - usual_slope * @nominal }

pub fn Span.is_steady(self, usual_slope: F64, settings: Settings) -> Bool {
  @excess(usual_slope).abs() <= settings.jitter.float_seconds() and @could_be_drift(settings)
}

// This shows that the checkpoint before it was late.
pub fn Span.is_early(self, usual_slope: F64, settings: Settings) -> Bool {
  @excess(usual_slope) < -settings.jitter.float_seconds()
}

// A late checkpoint can be part of the way up a pause, and split it between two spans. So a span
// has to keep much closer to the usual slope if it follows a jump, or makes one with the last span.
pub fn Span.is_rest_of_jump(self, last: Span, usual_slope: F64, settings: Settings) -> Bool {
  jitter = settings.jitter.float_seconds()
  (before, excess) = (last.excess(usual_slope), @excess(usual_slope))
  excess.abs() > settings.close_seconds()
    and (before.abs() > jitter or (before + excess).abs() > jitter)
}

// This holds off pauses even when they're in most spans, where a median would side with them.
fn Span.could_be_drift(self, settings: Settings) -> Bool {
  elapsed = @nominal + @lag
  most_drift = F64(settings.max_trim) / 1e6 * elapsed
  elapsed > 0.0 and @lag.abs() <= most_drift + settings.jitter.float_seconds()
}

// Fits a slope to runs of checkpoints by least squares. Each run has its own intercept.

import ./settings { Settings }
import ./span { Span }

// Welford's running sums, of nominal time against itself (spread) and against lag (covariance).
pub data Fit {
  spread: F64 = 0.0,
  covariance: F64 = 0.0,
  spans: F64 = 0.0,
  points_in_run: F64 = 1.0,
  // How far the run's last checkpoint is from the mean of its checkpoints.
  past_mean: Span = Span { nominal: 0.0, lag: 0.0 },
}

// Returns whether there's as much support for the slope as five checkpoints in a row give it, when
// they're `period` seconds apart. One long span can cover that time, but nothing would check it.
pub fn Fit.is_supported(self, period: F64) -> Bool {
  @spans >= 4.0 and @spread >= 10.0 * period * period
}

// Returns the lag per second, or none if that's too much to be drift. Each span was allowed the
// jitter, which adds up to too much if there are several in a second.
pub fn Fit.slope(self, settings: Settings) -> F64? {
  if @spread == 0.0 { return none }
  Span { nominal: 1.0, lag: @covariance / @spread }.slope(settings)
}

pub fn Fit.extend(edit self, span: Span) {
  nominal = @past_mean.nominal + span.nominal
  lag = @past_mean.lag + span.lag
  weight = @points_in_run / (@points_in_run + 1.0)
  @spread += weight * nominal * nominal
  @covariance += weight * nominal * lag
  @past_mean = Span { nominal: weight * nominal, lag: weight * lag }
  @spans += 1.0
  @points_in_run += 1.0
}

pub fn Fit.break_run(edit self) {
  self = Fit { spread: @spread, covariance: @covariance, spans: @spans }
}

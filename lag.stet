// Follows how far a consumer falls behind the claimed rate, leaving out its pauses.
//
// A silent producer with no drift keeps in step with the consumer, whatever the timestamps' own
// clock does. This says how, for as long as the consumer hasn't been measured. It's no estimate of
// a rate, so late reads put it off by a little, but don't add up.

import ./settings { Settings }

// Lateness is averaged over about this many targets of the items that were asked for.
const targets_remembered = 4.0

// A stretch with a pause in it is left out whole. Each is long enough for lateness to look small.
const least_stretch_seconds = 10.0
const least_stretch_targets = 100.0

// All of these are in seconds.
pub type Lag {
  // How much later the last read was than they are on average.
  lateness: F64 = 0.0,
  // How long this stretch has lasted, and how far that average has fallen behind during it.
  stretch: F64 = 0.0,
  recent: F64 = 0.0,
  // The lag of the stretches before it.
  earlier: F64 = 0.0,
}

pub fn Lag.new() -> Lag { Lag {} }

// The same consumer, with its lag counted from now on.
pub fn Lag.restarted(self) -> Lag { Lag { lateness: @lateness } }

pub fn Lag.seconds(self, settings: Settings) -> F64 {
  most = F64(settings.max_trim) / 1e6 * @stretch + settings.jitter.float_seconds()
  @earlier + if @recent.abs() <= most { @recent } else { 0.0 }
}

// Records a read that came `elapsed` after the one before.
pub fn Lag.record(edit self, settings: Settings, elapsed: Duration, count: Size) {
  @lateness += elapsed.float_seconds() - F64(count) / settings.rate
  behind = @lateness * F64(count) / (F64(count) + targets_remembered * F64(settings.target))
  @lateness -= behind
  @recent += behind
  @stretch += elapsed.float_seconds()
  if @stretch >= max(least_stretch_seconds, least_stretch_targets * settings.target_seconds()) {
    self = Lag { lateness: @lateness, earlier: @seconds(settings) }
  }
}

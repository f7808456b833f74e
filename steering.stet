// Decides where the ratio should go, and how soon.

import ./exact { Exact, Ratio, units_per_item }
import ./settings { Settings }

// One part per billion, which is a Ppm's unit, in an Exact's units.
const units_per_ppb = 1_000_000

// Returns the ratio that cancels the drift and removes a surplus of items, which may be negative.
// There's no integral term, so nothing can wind up while a stream is paused.
pub fn goal(settings: Settings, drift: F64, surplus: F64) -> Ratio {
  claim is_in_range(result, settings)

  trimmed(settings, drift + correction(settings, surplus / settings.rate))
}

// Returns the ratio that's `trim` above 1, or the nearest that's in its range.
pub fn trimmed(settings: Settings, trim: F64) -> Ratio {
  claim is_in_range(result, settings)
  claim if trim.abs() <= F64(settings.max_trim) / 1e6 {
    (F64(result.units - units_per_item) - trim * 1e15).abs() <= 10.0
  }

  limit = settings.max_trim.units * units_per_ppb
  Exact.units(units_per_item + (trim * F64(units_per_item)).round().to_int_clamped(-limit, limit))
}

// A small surplus is spread over the response time. A large one gets its square root, as a braking
// distance does, so that the slew limit can always undo the correction before the fill overshoots.
fn correction(settings: Settings, surplus_seconds: F64) -> F64 {
  slew = F64(settings.max_slew) / 1e6
  knee = slew * settings.response_seconds()
  2.0 * slew * surplus_seconds / ((2.0 * slew * surplus_seconds.abs() + knee * knee).sqrt() + knee)
}

// Returns how much of the time since the last read the ratio may use for moving. A gap that
// outlasts the target is a pause, and to use all of it would sound like a jump.
pub fn slewing_time(settings: Settings, elapsed: Duration) -> Duration {
  require elapsed >= 0s

  claim 0s <= result <= elapsed

  // It's all of that time, or as long as the target lasts, rounded up to a microsecond.
  spec target_micros = (F64(settings.target) / settings.rate * 1e6).ceil()
  claim F64(result.micros()) <= target_micros
  claim result == elapsed or F64(result.micros()) == target_micros

  (settings.target_seconds() * 1e6).ceil().to_int_clamped(0, elapsed.micros()) * 1us
}

pub spec fn is_in_range(ratio: Ratio, settings: Settings) -> Bool {
  (ratio.units - 1_000_000_000_000_000).abs() <= settings.max_trim.units * 1_000_000
}

// Measures one stream's rate against the clock that timestamps it.

import sorted
import ./settings { Settings }
import ./track { Track, spans_kept }

const periods_per_response = 10.0

pub type Pace {
  // The seconds that it takes to transfer a second's worth of items. It's none until it's known.
  pub readonly slowness: F64? = none,
  main: Track = Track(),
}

pub fn Pace.new() -> Pace { Pace {} }

pub fn Pace.record(edit self, settings: Settings, at: Duration, count: Size) {
  if count == 0 { return }
  if @main.record(settings, main_period(settings), at, F64(count)) is none { return }

  // If pauses have left too little to go on, the last estimate stands.
  if @lag_per_second(settings) is some(slope) { @slowness = 1.0 + slope }
}

fn main_period(settings: Settings) -> F64 { settings.response_seconds() / periods_per_response }

fn Pace.lag_per_second(self, settings: Settings) -> F64? {
  usual = try median(@main.spans(), (_, span) => span.slope(settings))
  fit = @main.fit(settings, usual)
  if fit.is_supported(main_period(settings)) { fit.slope() } else { none }
}

// The median of the slopes that aren't none.
fn median<T: Copy>(items: [T], slope_of: fn(Int, T) -> F64?) -> F64? {
  require items.size <= spans_kept

  var slopes = [0.0; spans_kept], count = 0
  for i, item in items {
    slopes[count] = slope_of(i, item) else continue
    count += 1
  }

  if count == 0 { return none }

  // Pauses only add lag, so the lower of two middle values is the safer one.
  middle = (count - 1) / 2
  sorted.select_nth(edit slopes[..count], middle, (a, b) => a < b)
  slopes[middle]
}

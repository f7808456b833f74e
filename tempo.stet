// Follows how fast a consumer has gone through one silence, leaving out its pauses.
//
// A silent producer keeps in step with the consumer, apart from the drift, whatever the timestamps'
// own clock does. The consumer's Pace won't do for that. It's a rate, which a coarse clock or late
// reads can put off, and that error would add up for as long as the silence lasts. These are totals
// from one checkpoint to the next, so they're only off by how late the first and the last were.

import ./median { median }
import ./settings { Settings }
import ./span { Span }
import ./track { Track }

// In seconds. Reads that are very late need the longer period to have a punctual one in it.
const short_period = 0.5
const long_period = 2.0
const spans_to_judge_period = 4

// About this much of a silence is before its first span, or after the last that has counted.
const seconds_unseen = 3.0 * short_period

// Late reads hardly ever make a span stray this many times as far as most do.
const most_noise = 8.0

// A slowness is the seconds that a second's worth of items take. Wherever one is called `measured`,
// it's from the consumer's Pace.
pub type Tempo {
  track: Track = Track(),
  period: F64 = short_period,
  // The median lag per second.
  usual_slope: F64 = 0.0,
  // The latest span, if it may count. It waits for the next, since a late checkpoint can split a
  // pause between two. So neither neighbor of a jump counts. The very first can only be judged
  // then.
  pending: Span? = none,
  was_jump: Bool = false,
  // The seconds that the spans that count should have taken at the claimed rate, and that they did.
  nominal: F64 = 0.0,
  elapsed: F64 = 0.0,
  // How much of that the consumer's Pace has missed, while reads were punctual.
  missed: F64 = 0.0,
}

// It goes by `slowness` until the consumer is measured, or the silence has a span.
pub fn Tempo.new(slowness: F64) -> Tempo { Tempo { usual_slope: slowness - 1.0 } }

pub fn Tempo.slowness(self, measured: F64?) -> F64 {
  (@elapsed + seconds_unseen * (measured else (1.0 + @usual_slope))) / (@nominal + seconds_unseen)
}

// Puts either stream's measured slowness right. What a Pace misses of punctual reads is the steps
// of a coarse clock, which both streams share. Late reads say nothing about the producer's.
pub fn Tempo.corrected(self, slowness: F64) -> F64 {
  slowness * (@elapsed + seconds_unseen) / (@elapsed - @missed + seconds_unseen)
}

pub fn Tempo.record(edit self, settings: Settings, measured: F64?, at: Duration, count: Size) {
  if @track.record(settings, @period, at, F64(count)) is none { return }
  latest = @track.spans().last() else return
  @usual_slope = @track.rough_slope(settings, short_period, at)
  slope = measured.map(slowness => slowness - 1.0) else @usual_slope
  (noise, slack) = (@noise(settings), settings.slack_seconds())

  // The jitter draws the line for a pause, unless reads are too late to be measured by it.
  is_trusted = measured is not none and not @track.doubts(settings, slope)
  most = settings.jitter.float_seconds() + slack + if is_trusted { 0.0 } else { most_noise * noise }
  is_jump = latest.excess(slope).abs() > most
  if not is_jump and @pending is some(span) and span.excess(slope) <= most {
    @nominal += span.nominal
    @elapsed += span.nominal + span.lag
    if measured is not none and noise <= slack { @missed += span.excess(slope) }
  }

  @pending = if is_jump or @was_jump { none } else { latest }
  @was_jump = is_jump
  if noise > settings.close_seconds() and @track.spans().size >= spans_to_judge_period {
    @period = long_period
  }
}

// How many seconds a span typically strays by, among those that can't be pauses.
fn Tempo.noise(self, settings: Settings) -> F64 {
  median(@track.spans(), (_, span) => {
    excess = span.excess(@usual_slope)
    if excess <= settings.jitter.float_seconds() { excess.abs() } else { none }
  }) else 0.0
}

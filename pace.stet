// Measures one stream's rate against the clock that timestamps it.
//
// The stream is cut into periods that have about the same number of items. A report can be late but
// not early, so each period's most punctual report is kept as a checkpoint. That ignores block
// sizes, bursts and stalls. A line is then fitted through the recent checkpoints.
//
// A pause makes all later checkpoints late by the same amount, so it spoils just the span between
// two of them. The line is broken there, and the pieces share only their slope.

import sorted
import ./settings { Settings }

const periods_per_response = 10.0
const spans_kept = 64

// A slope isn't believed until it has as much support as five checkpoints in a row give it.
const least_spread = 10.0

// From one checkpoint to the next: the seconds that its items last at the claimed rate, and how
// many more they took.
data Span { nominal: F64, lag: F64 }

data Checkpoint { at: Duration, items: F64, span: Span }

pub type Pace {
  // The seconds that it takes to transfer a second's worth of items. It's none until it's known.
  pub readonly slowness: F64? = none,
  // The last checkpoint. Before there is one, it's the first report, which may have been late.
  anchor: Duration? = none,
  is_anchor_punctual: Bool = false,
  items_since_anchor: F64 = 0.0,
  items_in_period: F64 = 0.0,
  most_punctual: Checkpoint? = none,
  // The oldest is first.
  spans: [Span; spans_kept] = [Span { nominal: 0.0, lag: 0.0 }; spans_kept],
  span_count: Size = 0,
} where span_count <= spans_kept

pub fn Pace.new() -> Pace { Pace {} }

pub fn Pace.record(edit self, settings: Settings, at: Duration, count: Size) {
  if count == 0 { return }
  anchor = @anchor else {
    @anchor = at
    return
  }

  @items_since_anchor += F64(count)
  @items_in_period += F64(count)
  nominal = @items_since_anchor / settings.rate
  span = Span { nominal, lag: (at - anchor).float_seconds() - nominal }
  var best = Checkpoint { at, items: @items_since_anchor, span }
  if @most_punctual is some(earlier) and earlier.span.lag < span.lag { best = earlier }
  @most_punctual = best
  if @items_in_period >= period(settings) * settings.rate { @end_period(settings, best) }
}

fn Pace.end_period(edit self, settings: Settings, checkpoint: Checkpoint) {
  if @is_anchor_punctual { @remember(checkpoint.span) }
  @anchor = checkpoint.at
  @is_anchor_punctual = true
  @items_since_anchor -= checkpoint.items
  @items_in_period = 0.0
  @most_punctual = none

  // If pauses have left too little to go on, the last estimate stands.
  if lag_per_second(@spans[..@span_count], settings) is some(slope) { @slowness = 1.0 + slope }
}

fn Pace.remember(edit self, span: Span) {
  if @span_count < spans_kept {
    @spans[@span_count] = span
    @span_count += 1
  } else {
    for i in 1..spans_kept { @spans[i - 1] = @spans[i] }
    @spans[spans_kept - 1] = span
  }
}

fn period(settings: Settings) -> F64 { settings.response_seconds() / periods_per_response }

// The least-squares slope of the checkpoints, with a separate intercept for each unbroken run.
fn lag_per_second(spans: [Span], settings: Settings) -> F64? {
  require spans.size <= spans_kept

  usual = try median_slope(spans, settings)

  // A pause early in a period leaves few reports to choose its checkpoint from, and they may all be
  // late. So a span only counts once the next one has shown that no pause followed it.
  var fit = Fit {}
  for i in 1..spans.size {
    if is_steady(spans[i - 1], usual, settings) and is_steady(spans[i], usual, settings) {
      fit.extend(spans[i - 1])
    } else {
      fit.break_run()
    }
  }

  if fit.spread < least_spread * period(settings) * period(settings) { return none }
  fit.covariance / fit.spread
}

fn is_steady(span: Span, usual_slope: F64, settings: Settings) -> Bool {
  is_usual = (span.lag - usual_slope * span.nominal).abs() <= settings.jitter.float_seconds()
  is_usual and could_be_drift(span, settings)
}

fn median_slope(spans: [Span], settings: Settings) -> F64? {
  require spans.size <= spans_kept

  var slopes = [0.0; spans_kept], count = 0
  for span in spans {
    if not could_be_drift(span, settings) { continue }
    slopes[count] = span.lag / span.nominal
    count += 1
  }

  if count == 0 { return none }

  // Pauses only add lag, so the lower of two middle values is the safer one.
  middle = (count - 1) / 2
  sorted.select_nth(edit slopes[..count], middle, (a, b) => a < b)
  slopes[middle]
}

// This holds off pauses even when they're in most spans, where a median would side with them.
fn could_be_drift(span: Span, settings: Settings) -> Bool {
  elapsed = span.nominal + span.lag
  most_drift = F64(settings.max_trim) / 1e6 * elapsed
  elapsed > 0.0 and span.lag.abs() <= most_drift + settings.jitter.float_seconds()
}

// Welford's running sums, of nominal time against itself (spread) and against lag (covariance).
data Fit {
  spread: F64 = 0.0,
  covariance: F64 = 0.0,
  points_in_run: F64 = 1.0,
  // How far the run's last checkpoint is from the mean of its checkpoints.
  past_mean: Span = Span { nominal: 0.0, lag: 0.0 },
}

fn Fit.extend(edit self, span: Span) {
  nominal = @past_mean.nominal + span.nominal
  lag = @past_mean.lag + span.lag
  weight = @points_in_run / (@points_in_run + 1.0)
  @spread += weight * nominal * nominal
  @covariance += weight * nominal * lag
  @past_mean = Span { nominal: weight * nominal, lag: weight * lag }
  @points_in_run += 1.0
}

fn Fit.break_run(edit self) { self = Fit { spread: @spread, covariance: @covariance } }

// Keeps a stream's recent checkpoints, and fits a line through them.
//
// The stream is cut into periods that have about the same number of items. A report can be late but
// not early, so each period's most punctual report is kept as a checkpoint. That ignores block
// sizes, bursts and stalls.
//
// A pause makes all later checkpoints late by the same amount, so it spoils just the span between
// two of them. The line is broken there, and the pieces share only their slope.

import ./fit { Fit }
import ./median { median }
import ./settings { Settings }
import ./span { Span }

pub const spans_kept = 64

// A track's checkpoints are punctual if it has this many steady spans for each stall.
const steady_spans_per_recovery = 8.0

// Late checkpoints would hardly go this many spans without a recovery.
const spans_to_show_lateness = 12

// A span agrees with a slope if it's within this share of the jitter. Few late ones do by chance.
const share_to_agree = 1.0 / 6.0

// As many spans as it takes to support a fit.
const least_lead = 4

// `items` counts from the checkpoint before it.
pub data Checkpoint { at: Duration, items: F64, span: Span }

pub data Noise {
  // How far a steady span typically strays from the usual slope.
  seconds: F64,
  // Stalls leave only scraps of steady running.
  is_often_late: Bool,
  // The steady spans can't be chance: they agree closely, or no checkpoint of many was late.
  is_clear: Bool,
}

pub type Track {
  first_report: Duration? = none,
  items_since_first: F64 = 0.0,
  // The last checkpoint. Before there is one, it's the first report, which may have been late.
  anchor: Duration? = none,
  is_anchor_punctual: Bool = false,
  items_since_anchor: F64 = 0.0,
  items_in_period: F64 = 0.0,
  most_punctual: Checkpoint? = none,
  // The oldest is first.
  kept: [Span; spans_kept] = [Span { nominal: 0.0, lag: 0.0 }; spans_kept],
  span_count: Size = 0,
} where span_count <= spans_kept

pub fn Track.new() -> Track { Track {} }

pub fn Track.spans(self) -> [Span] {
  claim result.size <= spans_kept

  @kept[..@span_count]
}

// If the report ends a period, which is in seconds, this returns the period's checkpoint.
pub fn Track.record(
  edit self,
  settings: Settings,
  period: F64,
  at: Duration,
  items: F64,
) -> Checkpoint? {
  anchor = @anchor else {
    @first_report = at
    @anchor = at
    return none
  }

  @items_since_first += items
  @items_since_anchor += items
  @items_in_period += items
  nominal = @items_since_anchor / settings.rate
  span = Span { nominal, lag: (at - anchor).float_seconds() - nominal }
  var best = Checkpoint { at, items: @items_since_anchor, span }
  if @most_punctual is some(earlier) and earlier.span.lag < span.lag { best = earlier }
  @most_punctual = best
  if @items_in_period < period * settings.rate { return none }
  @end_period(best)
  best
}

fn Track.end_period(edit self, checkpoint: Checkpoint) {
  if @is_anchor_punctual { @remember(checkpoint.span) }
  @anchor = checkpoint.at
  @is_anchor_punctual = true
  @items_since_anchor -= checkpoint.items
  @items_in_period = 0.0
  @most_punctual = none
}

fn Track.remember(edit self, span: Span) {
  if @span_count < spans_kept {
    @kept[@span_count] = span
    @span_count += 1
  } else {
    for i in 1..spans_kept { @kept[i - 1] = @kept[i] }
    @kept[spans_kept - 1] = span
  }
}

// The lag per second, for when there's no estimate yet. `now` is the time of the latest report.
pub fn Track.rough_slope(self, settings: Settings, period: F64, now: Duration) -> F64 {
  if @span_count == 0 and @first_report is some(first) and @items_since_first > 0.0 {
    most = F64(settings.max_trim) / 1e6
    slope = (now - first).float_seconds() * settings.rate / @items_since_first - 1.0
    return if slope.abs() <= most { slope } else { 0.0 }
  }

  // Two checkpoints can be next to each other, and then their slope is only noise.
  median(@spans(), (_, span) => {
    if span.nominal >= period / 2.0 { span.slope(settings) } else { none }
  }) else 0.0
}

// Fits the checkpoints by least squares, with a separate intercept for each unbroken run.
// A wary fit also leaves out what may be the rest of a pause, and so needs more checkpoints.
pub inline fn Track.fit(
  self,
  settings: Settings,
  period: F64,
  usual_slope: F64,
  is_wary: Bool,
) -> Fit {
  spans = @spans()
  var fit = Fit {}, was_steady = false
  for i, span in spans {
    is_steady = span.is_steady(usual_slope, settings)
      and not (is_wary and i > 0 and span.is_rest_of_jump(spans[i - 1], usual_slope, settings))

    // A pause early in a period leaves few reports to choose its checkpoint from, and they may all
    // be late. So a span only counts once the next one has shown that no pause followed it, unless
    // it's too long to have ended early in a period.
    if i > 0 and was_steady and (is_steady or spans[i - 1].nominal >= 2.0 * period) {
      fit.extend(spans[i - 1])
    } else {
      fit.break_run()
    }

    was_steady = is_steady
  }

  fit
}

// Fits every calm span, even one that ends on a late checkpoint. That errs toward more lag.
pub fn Track.rough_fit(self, settings: Settings, usual_slope: F64) -> Fit {
  var fit = Fit {}
  for i, span in @spans() {
    if @is_calm(i, usual_slope, settings) { fit.extend(span) } else { fit.break_run() }
  }

  fit
}

// This is none if the period is too short to have a punctual report. That shows as lag that's often
// made up again, which a pause never is. Frequent stalls do too, but the spans between them agree.
pub fn Track.noise(self, settings: Settings, usual_slope: F64) -> Noise? {
  // A few spans can agree by chance, so this starts with one that strays by half of the jitter.
  var squares = (settings.jitter.float_seconds() / 2.0).powi(2), steady = 0.0
  var recoveries = 0.0, was_early = false
  for i, span in @spans() {
    if @is_calm(i, usual_slope, settings) {
      squares += span.excess(usual_slope).powi(2)
      steady += 1.0
    }

    // A stall counts once, however many spans it takes to make up.
    is_early = span.is_early(usual_slope, settings)
    if is_early and not was_early { recoveries += 1.0 }
    was_early = is_early
  }

  seconds = (squares / (steady + 1.0)).sqrt()
  is_often_late = steady < steady_spans_per_recovery * recoveries
  is_clear = seconds <= settings.close_seconds()
    or (recoveries == 0.0 and @span_count >= spans_to_show_lateness)
  if is_often_late and not is_clear { return none }
  Noise { seconds, is_often_late, is_clear }
}

// A steady span, unless it makes up the last of a stall. That may be less than the jitter.
fn Track.is_calm(self, i: Size, usual_slope: F64, settings: Settings) -> Bool {
  proved require i < @span_count

  ends_stall = i > 0
    and @kept[i - 1].is_early(usual_slope, settings)
    and @kept[i].excess(usual_slope) < -settings.close_seconds()
  @kept[i].is_steady(usual_slope, settings) and not ends_stall
}

// Once reports are late, pauses can hide among them. Then a slope is in doubt unless the spans that
// agree with it clearly outnumber those that miss it. A jump doesn't count, since it may be a
// pause, and a stall is one miss, however many spans it takes to make up.
pub fn Track.doubts(self, settings: Settings, slope: F64) -> Bool {
  if not @has_late_checkpoint(settings) { return false }
  jitter = settings.jitter.float_seconds()
  var lead = 0, was_early = false
  for span in @spans() {
    (off, is_early) = (span.excess(slope).abs(), span.is_early(slope, settings))
    if off <= share_to_agree * jitter {
      lead += 1
    } else if off <= jitter or (is_early and not was_early) {
      lead -= 1
    }

    was_early = is_early
  }

  lead < least_lead
}

// The span that makes up for a late checkpoint is quicker than those on both sides of it. Neither a
// pause nor a change of rate does that.
fn Track.has_late_checkpoint(self, settings: Settings) -> Bool {
  // However small the jitter, timestamps are rounded to microseconds.
  slack = max(settings.slack_seconds(), 1e-6)
  spans = @spans()
  for i in 2..spans.size {
    middle = spans[i - 1]
    if middle.is_quicker(spans[i - 2], slack) and middle.is_quicker(spans[i], slack) { return true }
  }

  false
}

// Measures one stream's rate against the clock that timestamps it.
//
// The main track has a long period, which gives it the most punctual checkpoints. But a pause in
// most of its periods looks just like a slow clock. So there are finer tracks too, whose periods
// double from half a second up to the main one. They measure the runs between pauses, and overrule
// the main track when it finds more lag than they do.
//
// Late reports can hide the pauses from all of them, so the finest track has the last word. If it
// doubts an estimate, the last one stands.

import ./median { median }
import ./settings { Settings }
import ./span { Span }
import ./track { Track, spans_kept }

const periods_per_response = 10.0

// Blocks can nearly double a period. With this one, a pause that's in most spans is still in most
// seconds, or between most reports.
const finest_period = 0.5

// The finest track needs as much support as one with this period. It gets that when pauses are two
// or three seconds apart, whatever the blocks, but not from the scraps in a constant stutter.
const least_support = 0.7

// The last of these covers an hour, which is enough to judge any longer period by.
const finer_tracks = 8

// A gap of more seconds than this is a silence. Shorter ones stretch a period as a block does.
const longest_loss = finest_period

// What the finer tracks make of the lag per second.
data Estimate {
  slope: F64,
  // How far off noise could have put it.
  margin: F64,
  // Without support, it can overrule a coarser track, but isn't good enough to report.
  is_supported: Bool,
}

pub type Pace {
  // The seconds that it takes to transfer a second's worth of items. It's none until it's known.
  pub readonly slowness: F64? = none,
  main: Track = Track(),
  finer: [Track; finer_tracks] = [Track(); finer_tracks],
  // One from the end of each main period, since the finest tracks soon forget. The newest is last.
  estimates: [Estimate?; spans_kept] = [none; spans_kept],
  // The items that have come since the block that ended the last silence.
  talk: F64 = 0.0,
}

pub fn Pace.new() -> Pace { Pace {} }

// Records a report of `count` items, which follow `missing` ones that never came.
pub fn Pace.record(edit self, settings: Settings, at: Duration, count: Int, missing: Int = 0) {
  claim never panics
  claim terminates
  claim if count == 0 { identical(self, old self) }

  // An estimate is only ever replaced by another.
  claim if old @slowness is not none { @slowness is not none }

  if count == 0 { return }
  items = @count_block(settings, F64(count), F64(missing))
  period = settings.response_seconds() / periods_per_response
  @record_finer(settings, period, at, items)
  if @main.record(settings, period, at, items) is none { return }

  for i in 1..spans_kept { @estimates[i - 1] = @estimates[i] }
  newest = @finer_estimate(settings)
  @estimates[spans_kept - 1] = newest

  // If pauses have left too little to go on, the last estimate stands.
  slope = (@main_slope(settings, period) else @slope_between_pauses()) else return

  // The first one may stand for good, and most of its spans were judged by tracks that knew little.
  if @slowness is none and newest is some(finer) and finer.rules_out(slope) { return }
  finest = if period > finest_period { @finer[0] } else { @main }
  if finest.doubts(settings, slope) { return }
  @slowness = 1.0 + slope
}

// Its slowness, or a rough one until that's known. `now` is the time of its latest report.
pub fn Pace.rough_slowness(self, settings: Settings, now: Duration) -> F64 {
  if @slowness is some(measured) { return measured }
  period = settings.response_seconds() / periods_per_response
  finest = if period > finest_period { @finer[0] } else { @main }
  1.0 + finest.rough_slope(settings, min(period, finest_period), now)
}

// `record` on a copy, since a claim can't make a call that edits.
pub fn Pace.after(self, settings: Settings, at: Duration, count: Int, missing: Int = 0) -> Pace {
  var pace = self
  pace.record(settings, at, count, missing)
  pace
}

// How many items a block counts for. Over a long silence, a pause is no more lag than drift would
// be, and only the talk beside it can say which it was. If there's too little of that, the
// silence's items are left out, so that all of it passes for a pause.
fn Pace.count_block(edit self, settings: Settings, items: F64, missing: F64) -> F64 {
  // A gap that's under twice the jitter wouldn't stand out as a pause.
  if missing <= max(longest_loss, 2.0 * settings.jitter.float_seconds()) * settings.rate {
    @talk += items
    return missing + items
  }

  talk = replace(edit @talk, 0.0)
  if missing <= talk { missing + items } else { items }
}

// Each track's checkpoints are the next one's reports, so most calls only touch the first.
fn Pace.record_finer(edit self, settings: Settings, main_period: F64, at: Duration, items: F64) {
  var period = finest_period, report = (at, items)
  for edit track in @finer {
    if period >= main_period { return }
    checkpoint = track.record(settings, period, report.0, report.1) else return
    report = (checkpoint.at, checkpoint.items)
    period *= 2.0
  }
}

// Works up from the finest track, and returns the best estimate that any of them has.
fn Pace.finer_estimate(self, settings: Settings) -> Estimate? {
  var best: Estimate? = none, best_weight = 0.0, period = finest_period / 2.0
  for track in @finer {
    period *= 2.0
    spans = track.spans()
    if spans.is_empty() { break }
    median_slope = median(in_pairs(spans), (_, span) => span.slope(settings))
    usual = without_pauses(median_slope, best) else continue
    noise = track.noise(settings, usual) else continue
    var fit = track.fit(settings, period, usual, is_wary: true)
    is_supported = fit.is_supported(max(period, least_support))

    // Runs that are too short to measure can still show that there are pauses between them.
    if best is none and not is_supported and noise.is_clear {
      fit = track.rough_fit(settings, usual)
    }

    slope = fit.slope(settings) else continue
    margin = 3.0 * noise.seconds / fit.spread.sqrt()

    // The scraps between stalls can show that there are pauses, but they carry no weight.
    if noise.is_often_late {
      if best is none { best = Estimate { slope, margin, is_supported: false } }
      continue
    }

    // They only give way to an estimate that agrees with them, and can be reported or is as sure.
    if best is some(scraps) and best_weight == 0.0 {
      if scraps.rules_out(slope) or (not is_supported and margin > scraps.margin) { continue }
    }

    // A longer period has more punctual checkpoints, but keeps fewer of them between two pauses.
    weight = fit.spread * period
    if weight <= best_weight { continue }
    best_weight = weight
    best = Estimate { slope, margin, is_supported: is_supported or (best?.is_supported else false) }
  }

  best
}

fn Pace.main_slope(self, settings: Settings, period: F64) -> F64? {
  // Until its period is twice the finest, no track is much finer, so it has to be as careful.
  spans = if period < 2.0 * finest_period { in_pairs(@main.spans()) } else { @main.spans() }
  estimates = @estimates[spans_kept - spans.size..]
  usual = try median(spans, (i, span) => without_pauses(span.slope(settings), estimates[i]))

  // If even these checkpoints are late at times, there are none to spare, and a jump means little.
  is_wary = not @main.spans().any(span => span.is_early(usual, settings))
  fit = @main.fit(settings, period, usual, is_wary)
  if fit.is_supported(period) { fit.slope(settings) } else { none }
}

// The finer tracks' answer, for when pauses have spoiled the main track. If it has only lacked time
// or punctual reports, they would do worse than it, so this is none.
fn Pace.slope_between_pauses(self) -> F64? {
  spans = @main.spans()

  // By now, a stream with no pauses would have been measured.
  if spans.size < 6 { return none }
  estimates = @estimates[spans_kept - spans.size..]

  // The very first checkpoint may be late by more than all of the pauses since.
  recent = spans[spans.size / 2..]
  overall = recent.sum(span => span.lag) / recent.sum(span => span.nominal)
  showing_pauses = estimates.count(estimate => {
    estimate is some(finer) and finer.is_supported and finer.rules_out(overall)
  })

  if showing_pauses <= spans.size / 2 { return none }
  median(estimates, (_, estimate) => {
    if estimate is some(finer) and finer.is_supported { finer.slope } else { none }
  })
}

// Returns a slope, or a finer track's in its place if that shows that it includes pauses.
fn without_pauses(slope: F64?, estimate: Estimate?) -> F64? {
  finer = estimate else return slope
  if slope is some(coarser) and not finer.rules_out(coarser) { coarser } else { finer.slope }
}

// Pauses only add lag, so a lower slope is never ruled out.
fn Estimate.rules_out(self, slope: F64) -> Bool { slope > @slope + @margin }

// Leaves out the oldest span if it's the odd one, so a pause in every other span can't win by one.
fn in_pairs(spans: [Span]) -> [Span] { spans[spans.size % 2..] }

// Measures one stream's rate against the clock that timestamps it.
//
// The main track has a long period, which gives it the most punctual checkpoints. But a pause in
// most of its periods looks just like a slow clock. So there are finer tracks too, whose periods
// double from half a second up to the main one. They measure the runs between pauses, and overrule
// the main track when it finds more lag than they do.
//
// Late reports can hide the pauses from all of them, so the finest track has the last word. If it
// doubts an estimate, the last one stands.

import ./median { median }
import ./settings { Settings }
import ./span { Span }
import ./track { Track, spans_kept }

const periods_per_response = 10.0

// Blocks can nearly double a period. With this one, a pause that's in most spans is still in most
// seconds, or between most reports.
const finest_period = 0.5

// The finest track needs as much support as one with this period. It gets that when pauses are two
// or three seconds apart, whatever the blocks, but not from the scraps in a constant stutter.
const least_support = 0.7

// An estimate's margin is this many standard errors.
const errors_in_margin = 3.0

// The last of these covers an hour, which is enough to judge any longer period by.
const finer_tracks = 8

// A gap of more seconds than this is a silence. Shorter ones stretch a period as a block does.
const longest_loss = finest_period

// What the finer tracks make of the lag per second.
data Estimate {
  slope: F64,
  // How far off noise could have put it.
  margin: F64,
  // Without support, it can overrule a coarser track, but isn't good enough to report.
  is_supported: Bool,
}

// What one of them makes of it.
data Finding {
  estimate: Estimate,
  // It's none for the scraps between stalls. They can show that there are pauses, but that's all.
  weight: F64?,
}

pub type Pace {
  // The seconds that it takes to transfer a second's worth of items. It's none until it's known.
  pub readonly slowness: F64? = none,
  main: Track = Track(),
  finer: [Track; finer_tracks] = [Track(); finer_tracks],
  // One from the end of each main period, since the finest tracks soon forget. The newest is last.
  estimates: [Estimate?; spans_kept] = [none; spans_kept],
  // The items that have come since the block that ended the last silence.
  talk: F64 = 0.0,
}

pub fn Pace.new() -> Pace { Pace {} }

// Records a report of `count` items, which follow `missing` ones that never came.
pub fn Pace.record(edit self, settings: Settings, at: Duration, count: Int, missing: Int = 0) {
  claim never panics
  claim terminates
  claim if count == 0 { identical(self, old self) }

  // An estimate is only ever replaced by another.
  claim if old @slowness is not none { @slowness is not none }

  if count == 0 { return }
  items = @count_block(settings, F64(count), F64(missing))
  period = main_period(settings)
  @record_finer(settings, period, at, items)
  if @main.record(settings, period, at, items) is none { return }

  for i in 1..spans_kept { @estimates[i - 1] = @estimates[i] }
  newest = @finer_estimate(settings)
  @estimates[spans_kept - 1] = newest

  // If pauses have left too little to go on, the last estimate stands.
  slope = (@main_slope(settings, period) else @slope_between_pauses()) else return

  // The first one may stand for good, and most of its spans were judged by tracks that knew little.
  if @slowness is none and newest is some(finer) and finer.rules_out(slope) { return }
  if @finest(period).doubts(settings, slope) { return }
  @slowness = 1.0 + slope
}

// Its slowness, or a rough one until that's known. `now` is the time of its latest report.
pub fn Pace.rough_slowness(self, settings: Settings, now: Duration) -> F64 {
  if @slowness is some(measured) { return measured }
  period = main_period(settings)
  1.0 + @finest(period).rough_slope(settings, min(period, finest_period), now)
}

// `record` on a copy, since a claim can't make a call that edits.
pub fn Pace.after(self, settings: Settings, at: Duration, count: Int, missing: Int = 0) -> Pace {
  var pace = self
  pace.record(settings, at, count, missing)
  pace
}

fn main_period(settings: Settings) -> F64 { settings.response_seconds() / periods_per_response }

// With a short enough main `period`, the finer tracks aren't used.
fn Pace.finest(self, period: F64) -> read Track {
  if period > finest_period { @finer[0] } else { @main }
}

// How many items a block counts for. Over a long silence, a pause is no more lag than drift would
// be, and only the talk beside it can say which it was. If there's too little of that, the
// silence's items are left out, so that all of it passes for a pause.
fn Pace.count_block(edit self, settings: Settings, items: F64, missing: F64) -> F64 {
  // A gap that's under twice the jitter wouldn't stand out as a pause.
  if missing <= max(longest_loss, 2.0 * settings.jitter.float_seconds()) * settings.rate {
    @talk += items
    return missing + items
  }

  talk = replace(edit @talk, 0.0)
  if missing <= talk { missing + items } else { items }
}

// Each track's checkpoints are the next one's reports, so most calls only touch the first.
fn Pace.record_finer(edit self, settings: Settings, longest_period: F64, at: Duration, items: F64) {
  var period = finest_period, report = (at, items)
  for edit track in @finer {
    if period >= longest_period { return }
    checkpoint = track.record(settings, period, report.0, report.1) else return
    report = (checkpoint.at, checkpoint.items)
    period *= 2.0
  }
}

// Works up from the finest track, and returns the best estimate that any of them has.
fn Pace.finer_estimate(self, settings: Settings) -> Estimate? {
  var best: Finding? = none, period = finest_period
  for track in @finer {
    if track.spans().is_empty() { break }
    if examine(track, settings, period, best?.estimate) is some(found) {
      best = found.or_finer(best)
    }

    period *= 2.0
  }

  best?.estimate
}

// `finer` is the best estimate of the tracks before this one. It returns none if the track has no
// spans that could be drift, or its checkpoints are too often late, or it has no run to fit.
fn examine(track: Track, settings: Settings, period: F64, finer: Estimate?) -> Finding? {
  median_slope = median(in_pairs(track.spans()), (_, span) => span.slope(settings))
  usual = try without_pauses(median_slope, finer)
  noise = try track.noise(settings, usual)
  var fit = track.fit(settings, period, usual, is_wary: true)
  is_supported = fit.is_supported(max(period, least_support))

  // Runs that are too short to measure can still show that there are pauses between them.
  if finer is none and not is_supported and noise.is_clear {
    fit = track.rough_fit(settings, usual)
  }

  slope = try fit.slope(settings)
  margin = errors_in_margin * noise.seconds / fit.spread.sqrt()
  if noise.is_often_late {
    return Finding { estimate: Estimate { slope, margin, is_supported: false }, weight: none }
  }

  // A longer period has more punctual checkpoints, but keeps fewer of them between two pauses.
  Finding { estimate: Estimate { slope, margin, is_supported }, weight: fit.spread * period }
}

// The better of this and a finer track's finding. Either one's support will do.
fn Finding.or_finer(self, best: Finding?) -> Finding {
  finer = best else return self
  if not @beats(finer) { return finer }
  is_supported = @estimate.is_supported or finer.estimate.is_supported
  Finding { ..self, estimate: Estimate { ..@estimate, is_supported } }
}

fn Finding.beats(self, finer: Finding) -> Bool {
  weight = @weight else return false
  if finer.weight is some(finer_weight) { return weight > finer_weight }

  // Scraps only give way to an estimate that agrees with them, and can be reported or is as sure.
  not finer.estimate.rules_out(@estimate.slope)
    and (@estimate.is_supported or @estimate.margin <= finer.estimate.margin)
}

fn Pace.main_slope(self, settings: Settings, period: F64) -> F64? {
  // Until its period is twice the finest, no track is much finer, so it has to be as careful.
  spans = if period < 2.0 * finest_period { in_pairs(@main.spans()) } else { @main.spans() }
  estimates = @estimates[spans_kept - spans.size..]
  usual = try median(spans, (i, span) => without_pauses(span.slope(settings), estimates[i]))

  // If even these checkpoints are late at times, there are none to spare, and a jump means little.
  is_wary = not @main.spans().any(span => span.is_early(usual, settings))
  fit = @main.fit(settings, period, usual, is_wary)
  if fit.is_supported(period) { fit.slope(settings) } else { none }
}

// The finer tracks' answer, for when pauses have spoiled the main track. If it has only lacked time
// or punctual reports, they would do worse than it, so this is none.
fn Pace.slope_between_pauses(self) -> F64? {
  spans = @main.spans()

  // By now, a stream with no pauses would have been measured.
  if spans.size < 6 { return none }
  estimates = @estimates[spans_kept - spans.size..]

  // The very first checkpoint may be late by more than all of the pauses since.
  recent = spans[spans.size / 2..]
  overall = recent.sum(span => span.lag) / recent.sum(span => span.nominal)
  showing_pauses = estimates.count(estimate => {
    estimate is some(finer) and finer.is_supported and finer.rules_out(overall)
  })

  if showing_pauses <= spans.size / 2 { return none }
  median(estimates, (_, estimate) => {
    if estimate is some(finer) and finer.is_supported { finer.slope } else { none }
  })
}

// Returns a slope, or a finer track's in its place if that shows that it includes pauses.
fn without_pauses(slope: F64?, estimate: Estimate?) -> F64? {
  finer = estimate else return slope
  if slope is some(coarser) and not finer.rules_out(coarser) { coarser } else { finer.slope }
}

// Pauses only add lag, so a lower slope is never ruled out.
fn Estimate.rules_out(self, slope: F64) -> Bool { slope > @slope + @margin }

// Leaves out the oldest span if it's the odd one, so a pause in every other span can't win by one.
fn in_pairs(spans: [Span]) -> [Span] { spans[spans.size % 2..] }

// Keeps a buffer between two independently clocked streams near its target fill.
//
// The buffer and its items stay with the caller, who reports each transfer and is told what to do.
// A timestamp is the time since any origin, as long as both streams use the same clock and origin.
// A report of 0 items has to be in order like any other, but it changes nothing.
//
// This file has the Matcher and its readings. Its writes and reads are in the parts.

pub module

part writing, reading, definitions

must only panic explicitly

import ./average { Average, Fill, Sawteeth }
import ./clocks { Clocks, Occasion }
import ./conversion
import ./debt { Debt }
import ./exact { units_per_item }
import ./ledger
import ./level { Level }
import ./numbering { Numbering }
import ./pace { Pace }
import ./settings
import ./silence { Silence }
import ./slips
import ./steering
import ./timetable { Due, Guess, Timetable }

pub type Settings = settings.Settings
pub type Conversion = conversion.Conversion
pub type Schedule = slips.Schedule
pub type Slip = slips.Slip
pub type Placement = numbering.Placement
pub type Ledger = ledger.Ledger

// The numbers in those types.
pub type Exact = exact.Exact
pub type Phase = exact.Phase
pub type Ppm = exact.Ppm
pub type Ratio = exact.Ratio
pub type Jitter = settings.Jitter
pub type Rate = settings.Rate
pub type ResponseTime = settings.ResponseTime
pub type Slew = settings.Slew
pub type Trim = settings.Trim

// A report was dated before the same stream's previous one. It changed nothing.
pub data OutOfOrder { at: Duration, previous: Duration }

OutOfOrder is Shown {
  fn text(self) -> Text { "a report at {@at} came after one at {@previous}" }
}

// An expected drift was infinite, or wasn't a number. It changed nothing.
pub data NotFinite { ppm: F64 }

NotFinite is Shown {
  fn text(self) -> Text { "a drift of {@ppm} ppm isn't a finite number" }
}

pub type Matcher {
  pub readonly settings: Settings,
  pub readonly ledger: Ledger,
  // Items taken from the buffer for each one that's delivered. Above 1, it drains the buffer.
  pub readonly ratio: Ratio = 1,
  // Where the ratio is heading.
  pub readonly goal: Ratio = 1,
  // The fraction of an item that conversions have passed, and not yet taken.
  pub readonly phase: Phase = 0,
  // Reads are waiting for the buffer to reach its target, as they do at first and after an
  // underrun.
  pub readonly is_filling: Bool = true,
  pub readonly underruns: Int = 0,
  pub readonly last_write: Duration? = none,
  pub readonly last_read: Duration? = none,
  debt: Debt = Debt(),
  level: Level,
  sawteeth: Sawteeth = Sawteeth {},
  numbering: Numbering? = none,
  timetable: Timetable = Timetable(),
  silence: Silence? = none,
  clocks: Clocks = Clocks {},
}
  claim @ledger.capacity == @settings.capacity
  claim steering.is_in_range(@ratio, @settings) and steering.is_in_range(@goal, @settings)
  claim every pub method { identical(@settings, old @settings) }
  claim every pub method except [write, write_numbered] { @ledger.refused == old @ledger.refused }
  claim every pub method except [write, write_numbered, cover_to] {
    @ledger.written == old @ledger.written
  }

  claim @covered() <= (@settings.longest_gap else @settings.capacity)

  // There's only a guess at a silent producer once reads have reached the stand-ins for it.
  claim @silence is none or @is_in_silence()

  claim every pub method except [write_numbered, cover_to] {
    @ledger.stand_ins == old @ledger.stand_ins
  }

  claim every pub method except [write_numbered] {
    @ledger.skipped == old @ledger.skipped and @ledger.overwriting == old @ledger.overwriting
  }

  // Reads and discards leave the numbering alone, and covering only moves the buffer's end.
  claim every pub method except [write, write_numbered, cover_to, forget_numbering] {
    @numbering == old @numbering
  }

  claim every pub method except [write, write_numbered, forget_numbering] {
    @numbering?.start == old @numbering?.start
      and @numbering?.next == old @numbering?.next
      and @numbering?.far_behind == old @numbering?.far_behind
  }

  // So the ratio holds while the consumer is paused, and covering doesn't change its goal.
  claim every pub method except [convert, schedule, expect_drift] { @ratio == old @ratio }
  claim every pub method except [convert, schedule] { @last_read == old @last_read }
  claim every pub method except [write, write_numbered, convert, schedule, expect_drift] {
    @goal == old @goal
  }

  // The expected drift lasts until another is given.
  claim every pub method except [expect_drift] {
    identical(@clocks.expected_drift, old @clocks.expected_drift)
  }

  // There's no estimate before the first read.
  claim @last_read is not none or @clocks.consumer.slowness is none

  // A stream's measurement changes only when that stream reports.
  claim every pub method except [write, write_numbered] {
    identical(@clocks.producer, old @clocks.producer) and @last_write == old @last_write
  }

  claim every pub method except [convert, schedule] {
    identical(@clocks.consumer, old @clocks.consumer)
  }

  // Only the two kinds of read use up fractions, and only `schedule` repeats anything.
  claim every pub method except [convert] { @phase == old @phase }
  claim every pub method except [schedule] {
    (@debt.units - old @debt.units) % units_per_item == 0
      and @ledger.repeated == old @ledger.repeated
  }

  claim every pub method except [convert, schedule] { @debt.converted == old @debt.converted }

  // An item that's in the middle of a repeat is remembered for just as long as it's at the front.
  claim every pub method except [schedule] {
    @debt.is_front_repeated
      == (old @debt.is_front_repeated and @ledger.buffered >= old @ledger.buffered)
  }

pub fn Matcher.new(settings: Settings) -> Matcher {
  claim identical(result.settings, settings) and result.is_filling and result.underruns == 0
  claim result.ratio == 1 and result.goal == 1 and result.phase == 0 and result.debt.units == 0
  claim result.ledger.written == 0 and result.ledger.refused == 0 and result.ledger.buffered == 0
  claim result.ledger.read == 0 and result.ledger.dropped == 0 and result.ledger.repeated == 0
  claim result.ledger.stand_ins == 0 and result.ledger.skipped == 0
  claim result.ledger.overwriting == 0 and result.numbering is none
  claim result.clocks.expected_drift == 0.0

  level = Level(time_constant: settings.smoothing_seconds())
  Matcher { settings, ledger: Ledger(settings.capacity), level }
}

// How much faster the producer's clock is than the consumer's. It's none until both streams have
// run for about 0.7 of the response time, and made at least seven reports. An estimate that late
// reports leave in doubt is refused, so it may stay none, or stay as it was.
pub fn Matcher.drift_ppm(self) -> F64? { (try @clocks.drift()) * 1e6 }

// Gives the drift to steer by until there's an estimate, such as `drift_ppm` from an earlier call
// between the same devices. It replaces any earlier value, and counts for no more than `max_trim`.
// If no read has asked for items yet, the ratio starts there.
pub fn Matcher.expect_drift(edit self, ppm: F64) fails NotFinite {
  claim fails == not ppm.is_finite()
  claim if fails or (old self).drift_ppm() is not none { identical(self, old self) }
  claim @ledger == old @ledger and @numbering == old @numbering
  claim @debt == old @debt and @is_filling == old @is_filling and @underruns == old @underruns
  claim never allocates

  // Before any read, the ratio starts at the drift, to a millionth of a ppm.
  spec is_in_range = ppm.abs() <= F64(old @settings.max_trim)
  claim if is_in_range and old @last_read is none {
    (F64(@ratio.units - units_per_item) - ppm * 1e9).abs() <= 1000.0 and @goal == @ratio
  }

  // The ratio's limit holds from the first read on, and the next block or stand-in sets its goal.
  claim if old @last_read is not none { @ratio == old @ratio and @goal == old @goal }

  if not ppm.is_finite() { fail NotFinite { ppm } }
  if @clocks.drift() is not none { return }

  // The ratio couldn't follow any more, and the fill could never be steered back against it.
  most = F64(@settings.max_trim)
  drift = ppm.clamp(-most, most) / 1e6
  @clocks.expected_drift = drift
  if @last_read is none {
    @goal = steering.trimmed(@settings, drift)
    @ratio = @goal
  }
}

// The recent average fill, without the sawtooth, and as if the slips that are owed had been made
// and missing items had come on time. It holds while stand-ins cover past the newest item.
pub fn Matcher.smoothed_fill(self) -> F64 { @level.mean() }

// The drops that are owed and not yet made, or the repeats if it's negative. If this grows toward
// the target, too few items are being marked as harmless.
pub fn Matcher.slips_owed(self) -> F64 { @debt.items() }

// Drops the oldest items until at most `keep` are left, and returns how many to throw away. Keep
// the target to catch up at once after the consumer has paused, or keep 0 to start afresh.
pub fn Matcher.discard_to(edit self, keep: Size) -> Size {
  claim @ledger.buffered == min(keep, old @ledger.buffered)
  claim result == old @ledger.buffered - @ledger.buffered
  claim @ledger.dropped == old @ledger.dropped + result and @underruns == old @underruns
  claim if result > 0 or keep < @settings.target {
    is_written_off(old @debt, @debt) and @is_filling == (old @is_filling or keep < @settings.target)
  } else {
    identical(self, old self)
  }

  surplus = max(@ledger.buffered - keep, 0)
  if surplus == 0 and keep >= @settings.target { return 0 }
  @ledger.remove(surplus, dropped: surplus)
  @debt.write_off()
  if surplus > 0 { @debt.forget_front() }
  @level.restart(@fill(), mean: @fill())
  if keep < @settings.target { @is_filling = true }
  surplus
}

// Slips that are owed count as made, so a long wait for a harmless place doesn't ask for more.
fn Matcher.fill(self) -> F64 { F64(@ledger.buffered) - F64(@phase) - @debt.items() }

// The stand-ins that have been appended past the newest item.
fn Matcher.covered(self) -> Size { @numbering?.covered else 0 }

// Only stand-ins for what comes after the newest item are left to read.
fn Matcher.is_in_silence(self) -> Bool { @covered() >= max(@ledger.buffered, 1) }

// One gap while the buffer refills is better than a stutter in every block.
fn Matcher.underrun(edit self) {
  @is_filling = true
  @underruns += 1
  @level.stop_covering()
  @debt.write_off()
}

fn time_since(last_report: Duration?, at: Duration) -> Duration {
  previous = last_report else return 0s
  if at < previous { fail OutOfOrder { at, previous } }
  at - previous
}

// For the laws in proved.stet.
internal fn Matcher.current_numbering(self) -> Numbering? { @numbering }

// Keeps a buffer between two independently clocked streams near its target fill.
//
// The buffer and its items stay with the caller, who reports each transfer and is told what to do.
// A timestamp is the time since any origin, as long as both streams use the same clock and origin.
// A report of 0 items has to be in order like any other, but it changes nothing.

pub module

must only panic explicitly

import ./average { Average, Fill, Sawteeth }
import ./clocks { Clocks, Occasion }
import ./conversion
import ./debt { Debt }
import ./exact { units_per_item }
import ./ledger
import ./level { Level }
import ./numbering { Numbering }
import ./pace { Pace }
import ./settings
import ./silence { Silence }
import ./slips
import ./steering
import ./timetable { Due, Guess, Timetable }

pub type Settings = settings.Settings
pub type Conversion = conversion.Conversion
pub type Schedule = slips.Schedule
pub type Slip = slips.Slip
pub type Placement = numbering.Placement
pub type Ledger = ledger.Ledger

// The numbers in those types.
pub type Exact = exact.Exact
pub type Phase = exact.Phase
pub type Ppm = exact.Ppm
pub type Ratio = exact.Ratio
pub type Jitter = settings.Jitter
pub type Rate = settings.Rate
pub type ResponseTime = settings.ResponseTime
pub type Slew = settings.Slew
pub type Trim = settings.Trim

// A report was dated before the same stream's previous one. It changed nothing.
pub data OutOfOrder { at: Duration, previous: Duration }

OutOfOrder is Shown {
  fn text(self) -> Text { "a report at {@at} came after one at {@previous}" }
}

// An expected drift was infinite, or wasn't a number. It changed nothing.
pub data NotFinite { ppm: F64 }

NotFinite is Shown {
  fn text(self) -> Text { "a drift of {@ppm} ppm isn't a finite number" }
}

pub type Matcher {
  pub readonly settings: Settings,
  pub readonly ledger: Ledger,
  // Items taken from the buffer for each one that's delivered. Above 1, it drains the buffer.
  pub readonly ratio: Ratio = 1,
  // Where the ratio is heading.
  pub readonly goal: Ratio = 1,
  // The fraction of an item that conversions have passed, and not yet taken.
  pub readonly phase: Phase = 0,
  // Reads are waiting for the buffer to reach its target, as they do at first and after an
  // underrun.
  pub readonly is_filling: Bool = true,
  pub readonly underruns: Int = 0,
  pub readonly last_write: Duration? = none,
  pub readonly last_read: Duration? = none,
  debt: Debt = Debt(),
  level: Level,
  sawteeth: Sawteeth = Sawteeth {},
  numbering: Numbering? = none,
  timetable: Timetable = Timetable(),
  silence: Silence? = none,
  clocks: Clocks = Clocks {},
}
  claim @ledger.capacity == @settings.capacity
  claim steering.is_in_range(@ratio, @settings) and steering.is_in_range(@goal, @settings)
  claim every pub method { identical(@settings, old @settings) }
  claim every pub method except [write, write_numbered] { @ledger.refused == old @ledger.refused }
  claim every pub method except [write, write_numbered, cover_to] {
    @ledger.written == old @ledger.written
  }

  claim @covered() <= (@settings.longest_gap else @settings.capacity)

  // There's only a guess at a silent producer once reads have reached the stand-ins for it.
  claim @silence is none or @is_in_silence()

  claim every pub method except [write_numbered, cover_to] {
    @ledger.stand_ins == old @ledger.stand_ins
  }

  claim every pub method except [write_numbered] {
    @ledger.skipped == old @ledger.skipped and @ledger.overwriting == old @ledger.overwriting
  }

  // Reads and discards leave the numbering alone, and covering only moves the buffer's end.
  claim every pub method except [write, write_numbered, cover_to, forget_numbering] {
    @numbering == old @numbering
  }

  claim every pub method except [write, write_numbered, forget_numbering] {
    @numbering?.start == old @numbering?.start
      and @numbering?.next == old @numbering?.next
      and @numbering?.far_behind == old @numbering?.far_behind
  }

  // So the ratio holds while the consumer is paused, and covering doesn't change its goal.
  claim every pub method except [convert, schedule, expect_drift] { @ratio == old @ratio }
  claim every pub method except [convert, schedule] { @last_read == old @last_read }
  claim every pub method except [write, write_numbered, convert, schedule, expect_drift] {
    @goal == old @goal
  }

  // The expected drift lasts until another is given.
  claim every pub method except [expect_drift] {
    identical(@clocks.expected_drift, old @clocks.expected_drift)
  }

  // There's no estimate before the first read.
  claim @last_read is not none or @clocks.consumer.slowness is none

  // A stream's measurement changes only when that stream reports.
  claim every pub method except [write, write_numbered] {
    identical(@clocks.producer, old @clocks.producer) and @last_write == old @last_write
  }

  claim every pub method except [convert, schedule] {
    identical(@clocks.consumer, old @clocks.consumer)
  }

  // Only the two kinds of read use up fractions, and only `schedule` repeats anything.
  claim every pub method except [convert] { @phase == old @phase }
  claim every pub method except [schedule] {
    (@debt.units - old @debt.units) % units_per_item == 0
      and @ledger.repeated == old @ledger.repeated
  }

  claim every pub method except [convert, schedule] { @debt.converted == old @debt.converted }

  // An item that's in the middle of a repeat is remembered for just as long as it's at the front.
  claim every pub method except [schedule] {
    @debt.is_front_repeated
      == (old @debt.is_front_repeated and @ledger.buffered >= old @ledger.buffered)
  }

pub fn Matcher.new(settings: Settings) -> Matcher {
  claim identical(result.settings, settings) and result.is_filling and result.underruns == 0
  claim result.ratio == 1 and result.goal == 1 and result.phase == 0 and result.debt.units == 0
  claim result.ledger.written == 0 and result.ledger.refused == 0 and result.ledger.buffered == 0
  claim result.ledger.read == 0 and result.ledger.dropped == 0 and result.ledger.repeated == 0
  claim result.ledger.stand_ins == 0 and result.ledger.skipped == 0
  claim result.ledger.overwriting == 0 and result.numbering is none
  claim result.clocks.expected_drift == 0.0

  level = Level(time_constant: settings.smoothing_seconds())
  Matcher { settings, ledger: Ledger(settings.capacity), level }
}

// How much faster the producer's clock is than the consumer's. It's none until both streams have
// run for about 0.7 of the response time, and made at least seven reports. An estimate that late
// reports leave in doubt is refused, so it may stay none, or stay as it was.
pub fn Matcher.drift_ppm(self) -> F64? { (try @clocks.drift()) * 1e6 }

// Gives the drift to steer by until there's an estimate, such as `drift_ppm` from an earlier call
// between the same devices. It replaces any earlier value, and counts for no more than `max_trim`.
// If no read has asked for items yet, the ratio starts there.
pub fn Matcher.expect_drift(edit self, ppm: F64) fails NotFinite {
  claim fails == not ppm.is_finite()
  claim if fails or (old self).drift_ppm() is not none { identical(self, old self) }
  claim @ledger == old @ledger and @numbering == old @numbering
  claim @debt == old @debt and @is_filling == old @is_filling and @underruns == old @underruns
  claim never allocates

  // Before any read, the ratio starts at the drift, to a millionth of a ppm.
  spec is_in_range = ppm.abs() <= F64(old @settings.max_trim)
  claim if is_in_range and old @last_read is none {
    (F64(@ratio.units - units_per_item) - ppm * 1e9).abs() <= 1000.0 and @goal == @ratio
  }

  // The ratio's limit holds from the first read on, and the next block or stand-in sets its goal.
  claim if old @last_read is not none { @ratio == old @ratio and @goal == old @goal }

  if not ppm.is_finite() { fail NotFinite { ppm } }
  if @clocks.drift() is not none { return }

  // The ratio couldn't follow any more, and the fill could never be steered back against it.
  most = F64(@settings.max_trim)
  drift = ppm.clamp(-most, most) / 1e6
  @clocks.expected_drift = drift
  if @last_read is none {
    @goal = steering.trimmed(@settings, drift)
    @ratio = @goal
  }
}

// The recent average fill, without the sawtooth, and as if the slips that are owed had been made
// and missing items had come on time. It holds while stand-ins cover past the newest item.
pub fn Matcher.smoothed_fill(self) -> F64 { @level.mean() }

// The drops that are owed and not yet made, or the repeats if it's negative. If this grows toward
// the target, too few items are being marked as harmless.
pub fn Matcher.slips_owed(self) -> F64 { @debt.items() }

// Reports that the producer has `count` more items, and returns how many of them to store. The rest
// don't fit, and are lost. If it has any items, the numbering is forgotten.
pub fn Matcher.write(edit self, at: Duration, count: Size) -> Size fails OutOfOrder {
  claim fails == (old @last_write is some(previous) and at < previous)
  claim if fails or count == 0 { identical(self, old self) }
  claim if succeeds {
    result == min(count, @settings.capacity - old @ledger.buffered)
      and @ledger.buffered == old @ledger.buffered + result
      and @ledger.written == old @ledger.written + result
      and @ledger.refused == old @ledger.refused + count - result
      and @ledger.dropped == old @ledger.dropped
  }

  // Refused items are ticks of the producer's clock too.
  claim if succeeds and count > 0 {
    @last_write == at
      and identical(@clocks.producer, (old @clocks.producer).after(@settings, at, count))
  }

  claim if succeeds and count > 0 { @numbering is none }
  claim @debt == old @debt and @is_filling == old @is_filling and @underruns == old @underruns
  claim never allocates

  _ = time_since(@last_write, at)
  if count == 0 { return 0 }
  @last_write = at
  @forget_numbering()
  @clocks.producer.record(@settings, at, count)
  stored = @ledger.store(count)
  @sawteeth.writes.record(@settings, at, stored)
  @level.record(at, @fill())
  @steer()
  stored
}

// Reports that the producer has `count` items from `position` on in its stream, and returns where
// they go. Blocks may be lost, repeated or reordered, but their timestamps have to be in order.
pub fn Matcher.write_numbered(edit self, at: Duration, count: Size, position: Int) -> Placement
    fails OutOfOrder {
  claim fails == (old @last_write is some(previous) and at < previous)
  claim if fails or count == 0 { identical(self, old self) }
  claim if succeeds and count == 0 { result == Placement {} }
  claim if succeeds { totals_follow(old @ledger, @ledger, count, result) }

  // Nothing is overwritten that isn't there, and no new item is skipped.
  claim if succeeds { result.place + result.overwriting <= old @ledger.buffered }
  claim if succeeds {
    result.skipped <= max((old self).first_new(position, count) - position, 0)
  }

  claim if succeeds and count > 0 { is_placed(old self, self, position, count, result) }
  claim if succeeds and count > 0 {
    is_underrun = (old self).is_pause(position, count) and not old @is_filling
    @underruns == old @underruns + Int(is_underrun)
      and @is_filling == (old @is_filling or is_underrun)
      and if is_underrun { is_written_off(old @debt, @debt) } else { @debt == old @debt }
  }

  // It's a report of its new items, and of those that are missing before them.
  spec advance = max(position + count - (old self).first_new(position, count), 0)
  spec new = min(count, advance)
  claim if succeeds and count > 0 {
    @last_write == at
      and identical(
        @clocks.producer,
        (old @clocks.producer).after(@settings, at, new, advance - new),
      )
  }

  claim if advance == 0 { @goal == old @goal }
  claim never allocates

  _ = time_since(@last_write, at)
  if count == 0 { return Placement {} }
  @last_write = at
  (placement, news) = @place_block(position, count)
  arrival = news else return placement
  due = @measure_block(at, arrival)
  @record_fill(at, arrival, due)
  @steer()
  placement
}

// What a block that has new items brought.
data Arrival {
  new: Size,
  // The items before those that haven't come.
  missing: Size,
  // The new items that weren't refused.
  kept: Size,
  // The stand-ins and items that went at the end of the buffer.
  appended: Size,
  // The last guess of the silence that it ended, if there was one.
  guess: Guess?,
}

// Gives a block its places. The arrival is none if it has no new items.
fn Matcher.place_block(edit self, position: Int, count: Size) -> (Placement, Arrival?) {
  if @numbering is some(last) and last.is_ended_by(@settings, position, count) {
    @forget_numbering()
  }

  var current = @numbering else Numbering(position)
  advance = current.advance(position, count)
  if current.break_if_paused(@ledger.buffered, position, count) and not @is_filling { @underrun() }
  most_fill = if @is_filling { @settings.target } else { @settings.capacity }
  placement = current.place(edit @ledger, position, count, most_fill)
  @numbering = current
  if advance == 0 { return (placement, none) }

  guess = @silence?.guess
  @silence = none
  new = min(count, advance)
  refused = count - placement.skipped - placement.overwriting - placement.stored
  appended = placement.stand_ins + placement.stored
  (placement, Arrival { new, missing: advance - new, kept: new - refused, appended, guess })
}

// Records a block's timing, and returns when the items before it were due.
fn Matcher.measure_block(edit self, at: Duration, arrival: Arrival) -> Due {
  (new, missing) = (arrival.new, arrival.missing)

  // The block is judged by what was known of the producer before it.
  occasion: Occasion = if missing > 0 { :gap(@last_read) } else { :block }
  slowness = @clocks.producer_slowness(@settings, occasion)
  @clocks.producer.record(@settings, at, new, missing)

  // What came before an underrun says nothing of when items are due after it.
  if @is_filling { @timetable = Timetable() }
  guess = if @is_filling { none } else { arrival.guess }
  @timetable.record(@settings, slowness, at, missing + new, new, guess)
}

// Records what a block did to the fill, with the missing items as if they had come when `due`.
fn Matcher.record_fill(edit self, at: Duration, arrival: Arrival, due: Due) {
  @sawteeth.writes.record(@settings, at, arrival.kept)
  @level.record_block(at, @fill(), arrival.kept, arrival.appended, @covered(), due)
}

// Sets the goal after a write. Reading real items doesn't change it, so it doesn't chase a buffer
// that a pause drains.
fn Matcher.steer(edit self) {
  surplus = if @is_filling { 0.0 } else { @level.mean() - F64(@settings.target) }
  @goal = steering.goal(@settings, @clocks.assumed_drift(), surplus)
}

// Call this before a read, so that missing items don't cause an underrun. It returns how many
// stand-ins to append for the buffer to hold `fill` items. They take the next positions, up to the
// longest gap past the newest item. There are none while reads are waiting, or without a numbering.
pub fn Matcher.cover_to(edit self, fill: Size) -> Size {
  claim result
    == if old @is_filling or old @numbering is none {
      0
    } else {
      reach = (@settings.longest_gap else @settings.capacity) - (old self).covered()
      max(min(min(fill, @settings.capacity) - old @ledger.buffered, reach), 0)
    }

  claim totals_follow(old @ledger, @ledger, 0, Placement { stand_ins: result })
  claim @covered() == (old self).covered() + result
  claim @debt == old @debt and @is_filling == old @is_filling and @underruns == old @underruns
  claim never allocates

  if @is_filling { return 0 }
  edit current = @numbering else return 0
  stand_ins = current.cover_to(@settings, edit @ledger, fill)
  @level.cover(stand_ins)
  stand_ins
}

// Lets the next numbered write start a new numbering, as for a new sender. The buffer and the drift
// stay as they are.
pub fn Matcher.forget_numbering(edit self) {
  claim @numbering is none and @ledger == old @ledger
  claim @debt == old @debt and @is_filling == old @is_filling and @underruns == old @underruns

  @numbering = none
  @timetable = Timetable()
  @silence = none
  @level.stop_covering()
}

// Reports that the consumer needs `count` items, and returns how to interpolate them. `lookahead`
// is how many items the interpolator reads after the one at an output's position, such as 1 for a
// straight line. While the buffer is filling, it returns none, and the consumer should take
// nothing.
pub fn Matcher.convert(edit self, at: Duration, count: Size, lookahead: Size = 0) -> Conversion?
    fails OutOfOrder {
  claim fails == (old @last_read is some(previous) and at < previous)
  claim if fails or count == 0 { identical(self, old self) }
  claim if succeeds and count > 0 {
    moved_gently(old self, self, at) and moved_promptly(old self, self, at)
  }

  claim @goal == old @goal or (succeeds and result is not none and has_only_cover(old self))

  claim if succeeds {
    identical(@clocks.consumer, (old @clocks.consumer).after(@settings, at, count))
  }

  claim never allocates

  // It delivers unless the buffer is filling, or lacks an item that the interpolator would need.
  claim if succeeds {
    (result is not none)
      == ((old self).is_ready() and can_convert(old self, @ratio, count, lookahead))
  }

  // Each conversion starts exactly where the last one ended.
  claim if succeeds and result is some(made) {
    made.outputs == count
      and made.ratio == @ratio
      and made.phase == old @phase
      and made.taken * units_per_item + @phase.units == made.phase.units + count * made.ratio.units
      and @ledger.buffered == old @ledger.buffered - made.taken
      and @ledger.read == old @ledger.read + made.taken
  }

  claim if succeeds and result is not none and count > 0 { lapses_on_time(old self, self, count) }
  claim if succeeds and result is not none and count > 0 {
    not @is_filling and @underruns == old @underruns
  }

  claim if succeeds and result is none { came_up_empty(old self, self) }

  if not @begin_read(at, count) { return none }
  if count == 0 { return conversion.empty(@phase, @ratio) }
  (planned, phase) = conversion.plan(@phase, @ratio, count, lookahead, @ledger.buffered) else {
    @underrun()
    return none
  }

  @sawteeth.reads.record(@settings, at, count)
  @phase = phase
  @ledger.remove(planned.taken)
  @debt.count_conversion(@settings, count)
  if planned.taken > 0 { @debt.forget_front() }
  @end_read(at)
  planned
}

// Reports that the consumer needs `count` items that can't be interpolated, and returns which to
// deliver. While a slip is due, it asks `is_harmless` about places, which count from the front of
// the buffer. While the buffer is filling, it returns none, and the consumer should take nothing.
pub fn Matcher.schedule(
  edit self,
  at: Duration,
  count: Size,
  is_harmless: pure fn(Size, Slip) -> Bool,
) -> Schedule? fails OutOfOrder {
  claim fails == (old @last_read is some(previous) and at < previous)
  claim if fails or count == 0 { identical(self, old self) }
  claim if succeeds and count > 0 {
    moved_gently(old self, self, at) and moved_promptly(old self, self, at)
  }

  claim @goal == old @goal or (succeeds and result is not none and has_only_cover(old self))

  claim if succeeds {
    identical(@clocks.consumer, (old @clocks.consumer).after(@settings, at, count))
  }

  claim if succeeds {
    (result is not none) == ((old self).is_ready() and count <= old @ledger.buffered)
  }

  claim if succeeds and result is some(made) {
    (every place in made.drops { is_harmless(place, :drop) })
      and every place in made.repeats { is_harmless(place, :repeat) }
  }

  // No slip carries the average fill past the target, by either way of telling what that is.
  claim if succeeds and result is some(made) {
    average = average_found(old self, self, at, count)
    (made.drops.is_empty() or average.least - made.drops.size >= @settings.target)
      and (made.repeats.is_empty() or average.most + made.repeats.size <= @settings.target)
  }

  // Slips are made just when they're due, and at the earliest harmless places.
  claim if succeeds and result is some(made) {
    slips_on_time(old self, self, at, made, :drop, is_harmless)
      and slips_on_time(old self, self, at, made, :repeat, is_harmless)
  }

  // An item that's in the middle of a repeat stays in the buffer, and doesn't slip again.
  claim if succeeds and result is some(made) and count > 0 {
    @debt.is_front_repeated == slips.has_place(made.repeats, made.taken)
  } else {
    @debt.is_front_repeated == old @debt.is_front_repeated
  }

  // Conversions that come now and then between schedules never add up to a lapse.
  claim @debt.converted
    == if succeeds and result is not none and count > 0 { 0 } else { old @debt.converted }

  // What the ratio asks for is either taken or still owed, exactly.
  claim if succeeds and result is some(made) {
    made.outputs == count
      and made.taken * units_per_item + @debt.units == old @debt.units + count * @ratio.units
  }

  claim if succeeds and result is some(made) {
    @ledger.buffered == old @ledger.buffered - made.taken
      and @ledger.read == old @ledger.read + count
      and @ledger.dropped == old @ledger.dropped + made.drops.size
      and @ledger.repeated == old @ledger.repeated + made.repeats.size
  }

  claim if succeeds and result is not none and count > 0 {
    not @is_filling and @underruns == old @underruns
  }

  claim if succeeds and result is none { came_up_empty(old self, self) }

  // This comes first, since `begin_read` moves the filter on, and restarts it at the target if
  // reads were waiting. Slips are limited by the fill that it had measured, as the user could read
  // it.
  smoothed = @smoothed_fill() + @slips_owed()
  if not @begin_read(at, count) { return none }
  if count == 0 { return slips.empty() }
  if count > @ledger.buffered {
    @underrun()
    return none
  }

  @sawteeth.reads.record(@settings, at, count)
  average = @average_fill(at, count, @ledger.buffered, smoothed)
  planned = @debt.pay(@settings, @ratio, count, @ledger.buffered, average, is_harmless)
  @ledger.remove(planned.taken, dropped: planned.drops.size, repeated: planned.repeats.size)
  @end_read(at)
  planned
}

// Drops the oldest items until at most `keep` are left, and returns how many to throw away. Keep
// the target to catch up at once after the consumer has paused, or keep 0 to start afresh.
pub fn Matcher.discard_to(edit self, keep: Size) -> Size {
  claim @ledger.buffered == min(keep, old @ledger.buffered)
  claim result == old @ledger.buffered - @ledger.buffered
  claim @ledger.dropped == old @ledger.dropped + result and @underruns == old @underruns
  claim if result > 0 or keep < @settings.target {
    is_written_off(old @debt, @debt) and @is_filling == (old @is_filling or keep < @settings.target)
  } else {
    identical(self, old self)
  }

  surplus = max(@ledger.buffered - keep, 0)
  if surplus == 0 and keep >= @settings.target { return 0 }
  @ledger.remove(surplus, dropped: surplus)
  @debt.write_off()
  if surplus > 0 { @debt.forget_front() }
  @level.restart(@fill(), mean: @fill())
  if keep < @settings.target { @is_filling = true }
  surplus
}

// Records the consumer's report and moves the ratio. Returns whether the consumer may read.
fn Matcher.begin_read(edit self, at: Duration, count: Size) -> Bool {
  elapsed = time_since(@last_read, at)
  may_read = not @is_filling or @ledger.buffered >= @settings.target
  if count == 0 { return may_read }
  @last_read = at
  @clocks.consumer.record(@settings, at, count)
  @level.record(at, @fill())
  if not may_read { return false }
  if @is_in_silence() { @guess_until(at, count) }
  if @is_filling {
    @is_filling = false

    // The filter remembers an empty buffer, which needs no correcting now that it has refilled.
    @level.restart(@fill(), mean: F64(@settings.target))
    return true
  }

  time = steering.slewing_time(@settings, elapsed)
  @ratio = exact.approach(@ratio, @goal, @settings.max_slew, time)
  true
}

// Brings the guess at a silent producer up to a read of `count` items.
fn Matcher.guess_until(edit self, at: Duration, count: Size) {
  proved require @is_in_silence()

  if @silence is none { @silence = silence.begin(@settings, @clocks, @timetable, at) }
  if edit @silence is some(current) { current.record(@settings, @clocks, @timetable, at, count) }
}

// Records a read that got its items. In a silence no block will set the goal, so the guess does.
fn Matcher.end_read(edit self, at: Duration) {
  @level.record(at, @fill())
  guess = @silence?.guess else return
  surplus = @level.mean_with(guess, @covered()) - F64(@settings.target)
  @goal = steering.goal(@settings, @clocks.assumed_drift(), surplus)
}

// Slips that are owed count as made, so a long wait for a harmless place doesn't ask for more.
fn Matcher.fill(self) -> F64 { F64(@ledger.buffered) - F64(@phase) - @debt.items() }

// The stand-ins that have been appended past the newest item.
fn Matcher.covered(self) -> Size { @numbering?.covered else 0 }

// Only stand-ins for what comes after the newest item are left to read.
fn Matcher.is_in_silence(self) -> Bool { @covered() >= max(@ledger.buffered, 1) }

// The average that limits the slips of a read that has begun, and found `buffered` items.
fn Matcher.average_fill(self, at: Duration, count: Size, buffered: Size, smoothed: F64) -> Average {
  fill = Fill { buffered, covered: @covered(), smoothed, guess: @silence?.guess }
  @sawteeth.average(@settings, at, count, @ratio, fill)
}

// One gap while the buffer refills is better than a stutter in every block.
fn Matcher.underrun(edit self) {
  @is_filling = true
  @underruns += 1
  @level.stop_covering()
  @debt.write_off()
}

fn time_since(last_report: Duration?, at: Duration) -> Duration {
  previous = last_report else return 0s
  if at < previous { fail OutOfOrder { at, previous } }
  at - previous
}

// For the laws in proved.stet.
internal fn Matcher.current_numbering(self) -> Numbering? { @numbering }

// The claims above use these definitions, which are never compiled.

internal spec fn Matcher.has_measured(self, producer: Pace, consumer: Pace) -> Bool {
  identical(@clocks.producer, producer) and identical(@clocks.consumer, consumer)
}

// The totals change by just what the user is told to do, and items are refused only for lack of
// room.
spec fn totals_follow(before: Ledger, after: Ledger, count: Int, made: Placement) -> Bool {
  refused = count - made.skipped - made.overwriting - made.stored
  after.buffered == before.buffered + made.stand_ins + made.stored
    and after.written == before.written + made.stand_ins + made.stored
    and after.stand_ins == before.stand_ins + made.stand_ins
    and after.skipped == before.skipped + made.skipped
    and after.overwriting == before.overwriting + made.overwriting
    and after.refused == before.refused + refused
    and after.dropped == before.dropped
    and (refused == 0 or (refused > 0 and after.buffered == after.capacity))
}

// The numbering that a block is part of. It's none if the block starts a new one.
spec fn Matcher.continued(self, position: Int, count: Int) -> Numbering? {
  current = try @numbering
  if position - current.next > (@settings.longest_gap else @settings.capacity) { return none }
  if @is_far_behind(position, count) and current.far_behind >= @settings.capacity { return none }
  current
}

spec fn Matcher.is_far_behind(self, position: Int, count: Int) -> Bool {
  current = @numbering else return false
  (last, newest) = (position + count - 1, current.next - 1)
  newest - last - 1 > @settings.capacity
}

// A new item or a new numbering clears the count, and only a block that's far behind adds to it.
spec fn Matcher.far_behind_after(self, position: Int, count: Int) -> Int {
  current = @continued(position, count) else return 0
  if position + count > current.next { return 0 }
  if not @is_far_behind(position, count) { return current.far_behind }
  min(current.far_behind + count, @settings.capacity)
}

// Items are new from this position on.
spec fn Matcher.first_new(self, position: Int, count: Int) -> Int {
  if @continued(position, count) is some(current) { current.next } else { position }
}

// The block has new items, and the first one's place has left the buffer.
spec fn Matcher.is_pause(self, position: Int, count: Int) -> Bool {
  current = @continued(position, count) else return false
  first = max(position, current.next)
  first < position + count and first < current.next + current.covered - @ledger.buffered
}

// Where a block with items goes, and the numbering that it leaves.
spec fn is_placed(
  before: Matcher,
  after: Matcher,
  first: Int,
  count: Int,
  made: Placement,
) -> Bool {
  now = after.numbering else return false
  (buffered, first_new) = (before.ledger.buffered, before.first_new(first, count))

  // In a new numbering or after a pause, the new items go at the end, after a break.
  (start, end) = if before.continued(first, count) is some(last)
      and not before.is_pause(first, count) {
    (last.start, last.next + last.covered)
  } else {
    (max(first, first_new), max(first, first_new))
  }

  most = if before.is_filling { before.settings.target } else { before.settings.capacity }
  is_cut_short = made.stand_ins < first - end
  is_refused = made.skipped + made.overwriting + made.stored < count
  made.stand_ins == max(min(first - end, most - buffered - count), 0)
    and made.skipped == max(min(max(start, end - buffered) - first, count), 0)
    and made.skipped + made.overwriting == max(min(end - first, count), 0)
    and made.place
      == (if made.overwriting == 0 { 0 } else { first + made.skipped - end + buffered })
    and now.far_behind == before.far_behind_after(first, count)
    and now.next == max(first_new, first + count)
    and now.next + now.covered == max(end, first + count)
    and now.start == if is_refused { first + count } else if is_cut_short { first } else { start }
}

spec fn Matcher.is_ready(self) -> Bool { not @is_filling or @ledger.buffered >= @settings.target }

// Everything in the buffer is a stand-in that's past the newest item.
spec fn has_only_cover(matcher: Matcher) -> Bool {
  numbering = matcher.numbering else return false
  numbering.covered > 0 and numbering.end() - matcher.ledger.buffered >= numbering.next
}

spec fn can_convert(matcher: Matcher, ratio: Ratio, count: Int, lookahead: Int) -> Bool {
  taken = (matcher.phase.units + count * ratio.units) / units_per_item
  last_item = (matcher.phase.units + (count - 1) * ratio.units) / units_per_item + lookahead
  taken <= matcher.ledger.buffered and (count == 0 or last_item < matcher.ledger.buffered)
}

spec fn average_found(before: Matcher, after: Matcher, at: Duration, count: Size) -> Average {
  smoothed = before.smoothed_fill() + before.slips_owed()
  after.average_fill(at, count, before.ledger.buffered, smoothed)
}

// How many slips of a kind a read should make, if it has enough harmless places.
spec fn slips_due(before: Matcher, after: Matcher, at: Duration, count: Size, slip: Slip) -> Int {
  owed = before.debt.units + count * (after.ratio.units - units_per_item)
  (target, buffered) = (before.settings.target, before.ledger.buffered)
  average = average_found(before, after, at, count)
  due = match slip {
    :drop => min(owed / units_per_item - target / 64, min(average.least - target, buffered - count))
    :repeat => min(-owed / units_per_item - target / 64, min(target - average.most, count))
  }

  max(due, 0)
}

spec fn slips_on_time(
  before: Matcher,
  after: Matcher,
  at: Duration,
  made: Schedule,
  slip: Slip,
  is_harmless: pure fn(Size, Slip) -> Bool,
) -> Bool {
  chosen = if slip is :drop { made.drops } else { made.repeats }
  due = slips_due(before, after, at, made.outputs, slip)
  first = if before.debt.is_front_repeated { 1 } else { 0 }
  chosen.size <= due
    and (every place in chosen { place >= first })
    and every place in first..made.taken {
      slips.is_chosen_in_turn(place, chosen, due) or not is_harmless(place, slip)
    }
}

// A read that returns none takes nothing, and the next has to wait for the target. If it wasn't
// already waiting, it's an underrun.
spec fn came_up_empty(before: Matcher, after: Matcher) -> Bool {
  if after.ledger != before.ledger or after.phase != before.phase { return false }
  if not after.is_filling or after.debt.converted != before.debt.converted { return false }
  if before.is_ready() {
    after.underruns == before.underruns + 1 and is_written_off(before.debt, after.debt)
  } else {
    after.underruns == before.underruns and after.debt == before.debt
  }
}

// The debt stands until conversions have delivered the target since the last schedule.
spec fn lapses_on_time(before: Matcher, after: Matcher, count: Int) -> Bool {
  converted = before.debt.converted + count
  if converted < before.settings.target {
    after.debt.converted == converted and after.debt.units == before.debt.units
  } else {
    after.debt.converted == before.settings.target and is_written_off(before.debt, after.debt)
  }
}

// No whole slip is owed any more, and the fraction of one is the same, in the same direction.
spec fn is_written_off(before: Debt, after: Debt) -> Bool {
  after.units == before.units.sign() * (before.units.abs() % units_per_item)
}

// A read moves the ratio only toward its goal, within its limit, and not at all while filling.
spec fn moved_gently(before: Matcher, after: Matcher, at: Duration) -> Bool {
  micros = (at - (before.last_read else at)).micros()
  after.last_read == at
    and (after.ratio.units - before.ratio.units).abs() <= before.settings.max_slew.units * micros
    and min(before.ratio, before.goal) <= after.ratio <= max(before.ratio, before.goal)
    and (not before.is_filling or after.ratio == before.ratio)
}

// Otherwise it moves as far as that limit allows, in as much of the time as it may use.
spec fn moved_promptly(before: Matcher, after: Matcher, at: Duration) -> Bool {
  if before.is_filling { return true }
  time = steering.slewing_time(before.settings, at - (before.last_read else at))
  (after.ratio.units - before.ratio.units).abs() == min(
    (before.goal.units - before.ratio.units).abs(),
    before.settings.max_slew.units * time.micros(),
  )
}

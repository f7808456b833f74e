// The two kinds of read: conversions, and schedules of whole items.

part of ratematch

// Reports that the consumer needs `count` items, and returns how to interpolate them. `lookahead`
// is how many items the interpolator reads after the one at an output's position, such as 1 for a
// straight line. While the buffer is filling, it returns none, and the consumer should take
// nothing.
pub fn Matcher.convert(edit self, at: Duration, count: Size, lookahead: Size = 0) -> Conversion?
    fails OutOfOrder {
  claim fails == (old @last_read is some(previous) and at < previous)
  claim if fails or count == 0 { identical(self, old self) }
  claim if succeeds and count > 0 {
    moved_gently(old self, self, at) and moved_promptly(old self, self, at)
  }

  claim @goal == old @goal or (succeeds and result is not none and has_only_cover(old self))

  claim if succeeds {
    identical(@clocks.consumer, (old @clocks.consumer).after(@settings, at, count))
  }

  claim never allocates

  // It delivers unless the buffer is filling, or lacks an item that the interpolator would need.
  claim if succeeds {
    (result is not none)
      == ((old self).is_ready() and can_convert(old self, @ratio, count, lookahead))
  }

  // Each conversion starts exactly where the last one ended.
  claim if succeeds and result is some(made) {
    made.outputs == count
      and made.ratio == @ratio
      and made.phase == old @phase
      and made.taken * units_per_item + @phase.units == made.phase.units + count * made.ratio.units
      and @ledger.buffered == old @ledger.buffered - made.taken
      and @ledger.read == old @ledger.read + made.taken
  }

  claim if succeeds and result is not none and count > 0 { lapses_on_time(old self, self, count) }
  claim if succeeds and result is not none and count > 0 {
    not @is_filling and @underruns == old @underruns
  }

  claim if succeeds and result is none { came_up_empty(old self, self) }

  if not @begin_read(at, count) { return none }
  if count == 0 { return conversion.empty(@phase, @ratio) }
  (planned, phase) = conversion.plan(@phase, @ratio, count, lookahead, @ledger.buffered) else {
    @underrun()
    return none
  }

  @sawteeth.reads.record(@settings, at, count)
  @phase = phase
  @ledger.remove(planned.taken)
  @debt.count_conversion(@settings, count)
  if planned.taken > 0 { @debt.forget_front() }
  @end_read(at)
  planned
}

// Reports that the consumer needs `count` items that can't be interpolated, and returns which to
// deliver. While a slip is due, it asks `is_harmless` about places, which count from the front of
// the buffer. While the buffer is filling, it returns none, and the consumer should take nothing.
pub fn Matcher.schedule(
  edit self,
  at: Duration,
  count: Size,
  is_harmless: pure fn(Size, Slip) -> Bool,
) -> Schedule? fails OutOfOrder {
  claim fails == (old @last_read is some(previous) and at < previous)
  claim if fails or count == 0 { identical(self, old self) }
  claim if succeeds and count > 0 {
    moved_gently(old self, self, at) and moved_promptly(old self, self, at)
  }

  claim @goal == old @goal or (succeeds and result is not none and has_only_cover(old self))

  claim if succeeds {
    identical(@clocks.consumer, (old @clocks.consumer).after(@settings, at, count))
  }

  claim if succeeds {
    (result is not none) == ((old self).is_ready() and count <= old @ledger.buffered)
  }

  claim if succeeds and result is some(made) {
    (every place in made.drops { is_harmless(place, :drop) })
      and every place in made.repeats { is_harmless(place, :repeat) }
  }

  // No slip carries the average fill past the target, by either way of telling what that is.
  claim if succeeds and result is some(made) {
    average = average_found(old self, self, at, count)
    (made.drops.is_empty() or average.least - made.drops.size >= @settings.target)
      and (made.repeats.is_empty() or average.most + made.repeats.size <= @settings.target)
  }

  // Slips are made just when they're due, and at the earliest harmless places.
  claim if succeeds and result is some(made) {
    slips_on_time(old self, self, at, made, :drop, is_harmless)
      and slips_on_time(old self, self, at, made, :repeat, is_harmless)
  }

  // An item that's in the middle of a repeat stays in the buffer, and doesn't slip again.
  claim if succeeds and result is some(made) and count > 0 {
    @debt.is_front_repeated == slips.has_place(made.repeats, made.taken)
  } else {
    @debt.is_front_repeated == old @debt.is_front_repeated
  }

  // Conversions that come now and then between schedules never add up to a lapse.
  claim @debt.converted
    == if succeeds and result is not none and count > 0 { 0 } else { old @debt.converted }

  // What the ratio asks for is either taken or still owed, exactly.
  claim if succeeds and result is some(made) {
    made.outputs == count
      and made.taken * units_per_item + @debt.units == old @debt.units + count * @ratio.units
  }

  claim if succeeds and result is some(made) {
    @ledger.buffered == old @ledger.buffered - made.taken
      and @ledger.read == old @ledger.read + count
      and @ledger.dropped == old @ledger.dropped + made.drops.size
      and @ledger.repeated == old @ledger.repeated + made.repeats.size
  }

  claim if succeeds and result is not none and count > 0 {
    not @is_filling and @underruns == old @underruns
  }

  claim if succeeds and result is none { came_up_empty(old self, self) }

  // This comes first, since `begin_read` moves the filter on, and restarts it at the target if
  // reads were waiting. Slips are limited by the fill that it had measured, as the user could read
  // it.
  smoothed = @smoothed_fill() + @slips_owed()
  if not @begin_read(at, count) { return none }
  if count == 0 { return slips.empty() }
  if count > @ledger.buffered {
    @underrun()
    return none
  }

  @sawteeth.reads.record(@settings, at, count)
  average = @average_fill(at, count, @ledger.buffered, smoothed)
  planned = @debt.pay(@settings, @ratio, count, @ledger.buffered, average, is_harmless)
  @ledger.remove(planned.taken, dropped: planned.drops.size, repeated: planned.repeats.size)
  @end_read(at)
  planned
}

// Records the consumer's report and moves the ratio. Returns whether the consumer may read.
fn Matcher.begin_read(edit self, at: Duration, count: Size) -> Bool {
  elapsed = time_since(@last_read, at)
  may_read = not @is_filling or @ledger.buffered >= @settings.target
  if count == 0 { return may_read }
  @last_read = at
  @clocks.consumer.record(@settings, at, count)
  @level.record(at, @fill())
  if not may_read { return false }
  if @is_in_silence() { @guess_until(at, count) }
  if @is_filling {
    @is_filling = false

    // The filter remembers an empty buffer, which needs no correcting now that it has refilled.
    @level.restart(@fill(), mean: F64(@settings.target))
    return true
  }

  time = steering.slewing_time(@settings, elapsed)
  @ratio = exact.approach(@ratio, @goal, @settings.max_slew, time)
  true
}

// Brings the guess at a silent producer up to a read of `count` items.
fn Matcher.guess_until(edit self, at: Duration, count: Size) {
  proved require @is_in_silence()

  if @silence is none { @silence = silence.begin(@settings, @clocks, @timetable, at) }
  if edit @silence is some(current) { current.record(@settings, @clocks, @timetable, at, count) }
}

// Records a read that got its items. In a silence no block will set the goal, so the guess does.
fn Matcher.end_read(edit self, at: Duration) {
  @level.record(at, @fill())
  guess = @silence?.guess else return
  surplus = @level.mean_with(guess, @covered()) - F64(@settings.target)
  @goal = steering.goal(@settings, @clocks.assumed_drift(), surplus)
}

// The average that limits the slips of a read that has begun, and found `buffered` items.
fn Matcher.average_fill(self, at: Duration, count: Size, buffered: Size, smoothed: F64) -> Average {
  fill = Fill { buffered, covered: @covered(), smoothed, guess: @silence?.guess }
  @sawteeth.average(@settings, at, count, @ratio, fill)
}

// The calls that put items in the buffer: plain writes, numbered blocks and covering.

part of ratematch

// Reports that the producer has `count` more items, and returns how many of them to store. The rest
// don't fit, and are lost. If it has any items, the numbering is forgotten.
pub inline fn Matcher.write(edit self, at: Duration, count: Size) -> Size fails OutOfOrder {
  claim fails == (old @last_write is some(previous) and at < previous)
  claim if fails or count == 0 { identical(self, old self) }
  claim if succeeds {
    result == min(count, @settings.capacity - old @ledger.buffered)
      and @ledger.buffered == old @ledger.buffered + result
      and @ledger.written == old @ledger.written + result
      and @ledger.refused == old @ledger.refused + count - result
      and @ledger.dropped == old @ledger.dropped
  }

  // Refused items are ticks of the producer's clock too.
  claim if succeeds and count > 0 {
    @last_write == at
      and identical(@clocks.producer, (old @clocks.producer).after(@settings, at, count))
  }

  claim if succeeds and count > 0 { @numbering is none }
  claim @debt == old @debt and @is_filling == old @is_filling and @underruns == old @underruns
  claim never allocates

  _ = time_since(@last_write, at)
  if count == 0 { return 0 }
  @last_write = at
  @forget_numbering()
  @clocks.producer.record(@settings, at, count)
  stored = @ledger.store(count)
  @sawteeth.writes.record(@settings, at, stored)
  @level.record(at, @fill())
  @steer()
  stored
}

// Reports that the producer has `count` items from `position` on in its stream, and returns where
// they go. Blocks may be lost, repeated or reordered, but their timestamps have to be in order.
pub fn Matcher.write_numbered(edit self, at: Duration, count: Size, position: Int) -> Placement
    fails OutOfOrder {
  claim fails == (old @last_write is some(previous) and at < previous)
  claim if fails or count == 0 { identical(self, old self) }
  claim if succeeds and count == 0 { result == Placement {} }
  claim if succeeds { totals_follow(old @ledger, @ledger, count, result) }

  // Nothing is overwritten that isn't there, and no new item is skipped.
  claim if succeeds { result.place + result.overwriting <= old @ledger.buffered }
  claim if succeeds {
    result.skipped <= max((old self).first_new(position, count) - position, 0)
  }

  claim if succeeds and count > 0 { is_placed(old self, self, position, count, result) }
  claim if succeeds and count > 0 {
    is_underrun = (old self).is_pause(position, count) and not old @is_filling
    @underruns == old @underruns + Int(is_underrun)
      and @is_filling == (old @is_filling or is_underrun)
      and if is_underrun { is_written_off(old @debt, @debt) } else { @debt == old @debt }
  }

  // It's a report of its new items, and of those that are missing before them.
  spec advance = max(position + count - (old self).first_new(position, count), 0)
  spec new = min(count, advance)
  claim if succeeds and count > 0 {
    @last_write == at
      and identical(
        @clocks.producer,
        (old @clocks.producer).after(@settings, at, new, advance - new),
      )
  }

  claim if advance == 0 { @goal == old @goal }
  claim never allocates

  _ = time_since(@last_write, at)
  if count == 0 { return Placement {} }
  @last_write = at
  (placement, news) = @place_block(position, count)
  arrival = news else return placement
  due = @measure_block(at, arrival)
  @record_fill(at, arrival, due)
  @steer()
  placement
}

// What a block that has new items brought.
data Arrival {
  new: Size,
  // The items before those that haven't come.
  missing: Size,
  // The new items that weren't refused.
  kept: Size,
  // The stand-ins and items that went at the end of the buffer.
  appended: Size,
  // The last guess of the silence that it ended, if there was one.
  guess: Guess?,
}

// Gives a block its places. The arrival is none if it has no new items.
fn Matcher.place_block(edit self, position: Int, count: Size) -> (Placement, Arrival?) {
  if @numbering is some(last) and last.is_ended_by(@settings, position, count) {
    @forget_numbering()
  }

  var current = @numbering else Numbering(position)
  advance = current.advance(position, count)
  if current.break_if_paused(@ledger.buffered, position, count) and not @is_filling { @underrun() }
  most_fill = if @is_filling { @settings.target } else { @settings.capacity }
  placement = current.place(edit @ledger, position, count, most_fill)
  @numbering = current
  if advance == 0 { return (placement, none) }

  guess = @silence?.guess
  @silence = none
  new = min(count, advance)
  refused = count - placement.skipped - placement.overwriting - placement.stored
  appended = placement.stand_ins + placement.stored
  (placement, Arrival { new, missing: advance - new, kept: new - refused, appended, guess })
}

// Records a block's timing, and returns when the items before it were due.
inline fn Matcher.measure_block(edit self, at: Duration, arrival: Arrival) -> Due {
  (new, missing) = (arrival.new, arrival.missing)

  // The block is judged by what was known of the producer before it.
  occasion: Occasion = if missing > 0 { :gap(@last_read) } else { :block }
  slowness = @clocks.producer_slowness(@settings, occasion)
  @clocks.producer.record(@settings, at, new, missing)

  // What came before an underrun says nothing of when items are due after it.
  if @is_filling { @timetable = Timetable() }
  guess = if @is_filling { none } else { arrival.guess }
  @timetable.record(@settings, slowness, at, missing + new, new, guess)
}

// Records what a block did to the fill, with the missing items as if they had come when `due`.
fn Matcher.record_fill(edit self, at: Duration, arrival: Arrival, due: Due) {
  @sawteeth.writes.record(@settings, at, arrival.kept)
  @level.record_block(at, @fill(), arrival.kept, arrival.appended, @covered(), due)
}

// Sets the goal after a write. Reading real items doesn't change it, so it doesn't chase a buffer
// that a pause drains.
inline fn Matcher.steer(edit self) {
  surplus = if @is_filling { 0.0 } else { @level.mean() - F64(@settings.target) }
  @goal = steering.goal(@settings, @clocks.assumed_drift(), surplus)
}

// Call this before a read, so that missing items don't cause an underrun. It returns how many
// stand-ins to append for the buffer to hold `fill` items. They take the next positions, up to the
// longest gap past the newest item. There are none while reads are waiting, or without a numbering.
pub fn Matcher.cover_to(edit self, fill: Size) -> Size {
  claim result
    == if old @is_filling or old @numbering is none {
      0
    } else {
      reach = (@settings.longest_gap else @settings.capacity) - (old self).covered()
      max(min(min(fill, @settings.capacity) - old @ledger.buffered, reach), 0)
    }

  claim totals_follow(old @ledger, @ledger, 0, Placement { stand_ins: result })
  claim @covered() == (old self).covered() + result
  claim @debt == old @debt and @is_filling == old @is_filling and @underruns == old @underruns
  claim never allocates

  if @is_filling { return 0 }
  edit current = @numbering else return 0
  stand_ins = current.cover_to(@settings, edit @ledger, fill)
  @level.cover(stand_ins)
  stand_ins
}

// Lets the next numbered write start a new numbering, as for a new sender. The buffer and the drift
// stay as they are.
pub fn Matcher.forget_numbering(edit self) {
  claim @numbering is none and @ledger == old @ledger
  claim @debt == old @debt and @is_filling == old @is_filling and @underruns == old @underruns

  @numbering = none
  @timetable = Timetable()
  @silence = none
  @level.stop_covering()
}

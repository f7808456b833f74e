// The definitions that Matcher's claims use, which are never compiled. They say the rules again in
// other words, so keep them apart from the code that they check.

part of ratematch

internal spec fn Matcher.has_measured(self, producer: Pace, consumer: Pace) -> Bool {
  identical(@clocks.producer, producer) and identical(@clocks.consumer, consumer)
}

// The totals change by just what the user is told to do, and items are refused only for lack of
// room.
spec fn totals_follow(before: Ledger, after: Ledger, count: Int, made: Placement) -> Bool {
  refused = count - made.skipped - made.overwriting - made.stored
  after.buffered == before.buffered + made.stand_ins + made.stored
    and after.written == before.written + made.stand_ins + made.stored
    and after.stand_ins == before.stand_ins + made.stand_ins
    and after.skipped == before.skipped + made.skipped
    and after.overwriting == before.overwriting + made.overwriting
    and after.refused == before.refused + refused
    and after.dropped == before.dropped
    and (refused == 0 or (refused > 0 and after.buffered == after.capacity))
}

// The numbering that a block is part of. It's none if the block starts a new one.
spec fn Matcher.continued(self, position: Int, count: Int) -> Numbering? {
  current = try @numbering
  if position - current.next > (@settings.longest_gap else @settings.capacity) { return none }
  if @is_far_behind(position, count) and current.far_behind >= @settings.capacity { return none }
  current
}

spec fn Matcher.is_far_behind(self, position: Int, count: Int) -> Bool {
  current = @numbering else return false
  (last, newest) = (position + count - 1, current.next - 1)
  newest - last - 1 > @settings.capacity
}

// A new item or a new numbering clears the count, and only a block that's far behind adds to it.
spec fn Matcher.far_behind_after(self, position: Int, count: Int) -> Int {
  current = @continued(position, count) else return 0
  if position + count > current.next { return 0 }
  if not @is_far_behind(position, count) { return current.far_behind }
  min(current.far_behind + count, @settings.capacity)
}

// Items are new from this position on.
spec fn Matcher.first_new(self, position: Int, count: Int) -> Int {
  if @continued(position, count) is some(current) { current.next } else { position }
}

// The block has new items, and the first one's place has left the buffer.
spec fn Matcher.is_pause(self, position: Int, count: Int) -> Bool {
  current = @continued(position, count) else return false
  first = max(position, current.next)
  first < position + count and first < current.next + current.covered - @ledger.buffered
}

// Where a block with items goes, and the numbering that it leaves.
spec fn is_placed(
  before: Matcher,
  after: Matcher,
  first: Int,
  count: Int,
  made: Placement,
) -> Bool {
  now = after.numbering else return false
  (buffered, first_new) = (before.ledger.buffered, before.first_new(first, count))

  // In a new numbering or after a pause, the new items go at the end, after a break.
  (start, end) = if before.continued(first, count) is some(last)
      and not before.is_pause(first, count) {
    (last.start, last.next + last.covered)
  } else {
    (max(first, first_new), max(first, first_new))
  }

  most = if before.is_filling { before.settings.target } else { before.settings.capacity }
  is_cut_short = made.stand_ins < first - end
  is_refused = made.skipped + made.overwriting + made.stored < count
  made.stand_ins == max(min(first - end, most - buffered - count), 0)
    and made.skipped == max(min(max(start, end - buffered) - first, count), 0)
    and made.skipped + made.overwriting == max(min(end - first, count), 0)
    and made.place
      == (if made.overwriting == 0 { 0 } else { first + made.skipped - end + buffered })
    and now.far_behind == before.far_behind_after(first, count)
    and now.next == max(first_new, first + count)
    and now.next + now.covered == max(end, first + count)
    and now.start == if is_refused { first + count } else if is_cut_short { first } else { start }
}

spec fn Matcher.is_ready(self) -> Bool { not @is_filling or @ledger.buffered >= @settings.target }

// Everything in the buffer is a stand-in that's past the newest item.
spec fn has_only_cover(matcher: Matcher) -> Bool {
  numbering = matcher.numbering else return false
  numbering.covered > 0 and numbering.end() - matcher.ledger.buffered >= numbering.next
}

spec fn can_convert(matcher: Matcher, ratio: Ratio, count: Int, lookahead: Int) -> Bool {
  taken = (matcher.phase.units + count * ratio.units) / units_per_item
  last_item = (matcher.phase.units + (count - 1) * ratio.units) / units_per_item + lookahead
  taken <= matcher.ledger.buffered and (count == 0 or last_item < matcher.ledger.buffered)
}

spec fn average_found(before: Matcher, after: Matcher, at: Duration, count: Size) -> Average {
  smoothed = before.smoothed_fill() + before.slips_owed()
  after.average_fill(at, count, before.ledger.buffered, smoothed)
}

// How many slips of a kind a read should make, if it has enough harmless places.
spec fn slips_due(before: Matcher, after: Matcher, at: Duration, count: Size, slip: Slip) -> Int {
  owed = before.debt.units + count * (after.ratio.units - units_per_item)
  (target, buffered) = (before.settings.target, before.ledger.buffered)
  average = average_found(before, after, at, count)
  due = match slip {
    :drop => min(owed / units_per_item - target / 64, min(average.least - target, buffered - count))
    :repeat => min(-owed / units_per_item - target / 64, min(target - average.most, count))
  }

  max(due, 0)
}

spec fn slips_on_time(
  before: Matcher,
  after: Matcher,
  at: Duration,
  made: Schedule,
  slip: Slip,
  is_harmless: pure fn(Size, Slip) -> Bool,
) -> Bool {
  chosen = if slip is :drop { made.drops } else { made.repeats }
  due = slips_due(before, after, at, made.outputs, slip)
  first = if before.debt.is_front_repeated { 1 } else { 0 }
  chosen.size <= due
    and (every place in chosen { place >= first })
    and every place in first..made.taken {
      slips.is_chosen_in_turn(place, chosen, due) or not is_harmless(place, slip)
    }
}

// A read that returns none takes nothing, and the next has to wait for the target. If it wasn't
// already waiting, it's an underrun.
spec fn came_up_empty(before: Matcher, after: Matcher) -> Bool {
  if after.ledger != before.ledger or after.phase != before.phase { return false }
  if not after.is_filling or after.debt.converted != before.debt.converted { return false }
  if before.is_ready() {
    after.underruns == before.underruns + 1 and is_written_off(before.debt, after.debt)
  } else {
    after.underruns == before.underruns and after.debt == before.debt
  }
}

// The debt stands until conversions have delivered the target since the last schedule.
spec fn lapses_on_time(before: Matcher, after: Matcher, count: Int) -> Bool {
  converted = before.debt.converted + count
  if converted < before.settings.target {
    after.debt.converted == converted and after.debt.units == before.debt.units
  } else {
    after.debt.converted == before.settings.target and is_written_off(before.debt, after.debt)
  }
}

// No whole slip is owed any more, and the fraction of one is the same, in the same direction.
spec fn is_written_off(before: Debt, after: Debt) -> Bool {
  after.units == before.units.sign() * (before.units.abs() % units_per_item)
}

// A read moves the ratio only toward its goal, within its limit, and not at all while filling.
spec fn moved_gently(before: Matcher, after: Matcher, at: Duration) -> Bool {
  micros = (at - (before.last_read else at)).micros()
  after.last_read == at
    and (after.ratio.units - before.ratio.units).abs() <= before.settings.max_slew.units * micros
    and min(before.ratio, before.goal) <= after.ratio <= max(before.ratio, before.goal)
    and (not before.is_filling or after.ratio == before.ratio)
}

// Otherwise it moves as far as that limit allows, in as much of the time as it may use.
spec fn moved_promptly(before: Matcher, after: Matcher, at: Duration) -> Bool {
  if before.is_filling { return true }
  time = steering.slewing_time(before.settings, at - (before.last_read else at))
  (after.ratio.units - before.ratio.units).abs() == min(
    (before.goal.units - before.ratio.units).abs(),
    before.settings.max_slew.units * time.micros(),
  )
}

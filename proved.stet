// Laws about many calls in a row. This file is only here for its proofs, and users can't import it.
import ./exact { Phase, Ratio, advance }
import ./pace { Pace }
import ./ratematch { Matcher, Schedule, Settings, Slip }
import ./slips

pub data Marks { drop: Set<Int>, repeat: Set<Int> }

pub type Call =
  | write(Duration, Size)
  | write_numbered(Duration, Size, Int)
  | cover_to(Size)
  | forget_numbering
  | convert(Duration, Size, Size)
  | schedule(Duration, Size, Marks)
  | discard_to(Size)
  | expect_drift(F64)

// Over any stretch of time, and whatever is called, the ratio moves no faster than its limit.
pub fn ratio_is_gentle(edit matcher: Matcher, start: Duration, calls: [Call]) {
  require matcher.last_read == start

  claim matcher.last_read is some(end)
    and (matcher.ratio.units - old matcher.ratio.units).abs()
      <= old matcher.settings.max_slew.units * (end.micros() - start.micros())

  for call in calls {
    invariant matcher.last_read is some(end)
      and (matcher.ratio.units - old matcher.ratio.units).abs()
        <= old matcher.settings.max_slew.units * (end.micros() - start.micros())

    make(edit matcher, call)
  }
}

// However long a silence that isn't covered lasts, the ratio does no more than finish the move that
// it had begun. Before the first read, an expected drift may still say where it starts.
pub fn ratio_ignores_silence(edit matcher: Matcher, calls: [Call]) {
  proved require is_uncovered(matcher)
  require calls.all(call => not call.ends_silence() and not call.covers())
  require calls.all(call => not call.may_start_ratio(matcher))

  spec low = min(old matcher.ratio, old matcher.goal)
  spec high = max(old matcher.ratio, old matcher.goal)
  claim low <= matcher.ratio <= high

  for call in calls {
    invariant matcher.goal == old matcher.goal and low <= matcher.ratio <= high
    invariant is_uncovered(matcher)
    invariant old matcher.last_read is none or matcher.last_read is not none

    make(edit matcher, call)
  }
}

spec fn is_uncovered(matcher: Matcher) -> Bool {
  (matcher.current_numbering()?.covered else 0) == 0
}

fn Call.ends_silence(self) -> Bool {
  match self {
    :write(_, count) | :write_numbered(_, count, _) => count > 0
    else => false
  }
}

fn Call.covers(self) -> Bool { self is :cover_to(_) }

// It's an expected drift, for a matcher that no read has asked for items yet.
fn Call.may_start_ratio(self, matcher: Matcher) -> Bool {
  self is :expect_drift(_) and matcher.last_read is none
}

// The drift depends on the timestamps, counts and positions alone. After any calls, it's what two
// Paces find when they're given each stream's reports, and know nothing of the buffer or of what a
// call did.
pub fn drift_ignores_the_buffer(settings: Settings, calls: [Call]) -> ProofOnly<Bool> {
  claim result

  var matcher = Matcher(settings), producer = Stream {}, consumer = Stream {}
  for call in calls {
    invariant matcher.last_write == producer.last and matcher.last_read == consumer.last
    invariant matcher.has_measured(producer.pace, consumer.pace)
    invariant matcher.current_numbering()?.next == producer.next
    invariant if matcher.current_numbering() is some(now) { now.far_behind == producer.far_behind }

    make(edit matcher, call)
    match call {
      :write(at, count) => producer.report(settings, at, count)
      :write_numbered(at, count, position) => producer.report_block(settings, at, count, position)
      :forget_numbering => producer.next = none
      :convert(at, count, _) | :schedule(at, count, _) => consumer.report(settings, at, count)
      :cover_to(_) | :discard_to(_) | :expect_drift(_) => {}
    }
  }

  proof_only(identical(matcher.drift_ppm(), ppm_between(producer.pace, consumer.pace)))
}

type Stream {
  last: Duration? = none,
  pace: Pace = Pace(),
  next: i128? = none,
  far_behind: Size = 0,
}

fn Stream.report(edit self, settings: Settings, at: Duration, count: Size) {
  if count == 0 or (@last is some(previous) and at < previous) { return }
  @last = at
  @next = none
  @pace.record(settings, at, count)
}

fn Stream.report_block(edit self, settings: Settings, at: Duration, count: Size, position: Int) {
  if count == 0 or (@last is some(previous) and at < previous) { return }
  @last = at
  var next = @next else position
  if next < i128(position) - (settings.longest_gap else settings.capacity) { next = position }
  is_far_behind = next > i128(position) + count + 1 + settings.capacity
  if is_far_behind and @far_behind >= settings.capacity { next = position }
  if is_far_behind { @far_behind = min(@far_behind + count, settings.capacity) }
  end = max(next, i128(position) + count)
  if end > next { @far_behind = 0 }
  @next = end
  first_new = max(next, i128(position))
  @pace.record(settings, at, Int(end - first_new), missing: Int(first_new - next))
}

spec fn ppm_between(producer: Pace, consumer: Pace) -> F64? {
  ((try consumer.slowness) / (try producer.slowness) - 1.0) * 1e6
}

// One of the items of a numbered block.
pub data Item { at: Duration, count: Size, first: Int, nth: Size } where nth < count

// Take any two items of one numbering that get a place, with any calls between their blocks.
// They're in the order of their positions, and an item that comes twice gets the same place. With
// no break between them, they're as far apart as their positions are.
pub fn items_keep_their_places(
  edit matcher: Matcher,
  one: Item,
  calls: [Call],
  other: Item,
) -> (i128, i128)? {
  require calls.all(call => call is not :forget_numbering)
  require calls.all(call => not (call is :write(_, count) and count > 0))

  spec position = one.first + one.nth
  spec apart = other.first + other.nth - position
  claim if succeeds and result is some((early, late)) {
    (late - early).sign() == apart.sign()
      and matcher.current_numbering() is some(numbering)
      and (position < numbering.start or late - early == apart)
  }

  early = try write_item(edit matcher, one)
  for call in calls {
    invariant has_placed(matcher, position, early)

    if call is :write_numbered(_, count, first) and starts_again(matcher, count, first) {
      return none
    }

    make(edit matcher, call)
  }

  if starts_again(matcher, other.count, other.first) { return none }
  (early, try write_item(edit matcher, other))
}

// The block starts a new numbering by being far behind.
fn starts_again(matcher: Matcher, count: Size, first: Int) -> Bool {
  numbering = matcher.current_numbering() else return false
  capacity = matcher.settings.capacity
  numbering.far_behind >= capacity and numbering.next > i128(first) + count + 1 + capacity
}

// Writes an item's block. If the item gets a place, this returns how many items were ever written
// before that place, which stays the same as the front of the buffer is read.
fn write_item(edit matcher: Matcher, item: Item) -> i128? {
  end = i128(matcher.ledger.written)
  front = end - matcher.ledger.buffered
  made = matcher.write_numbered(item.at, item.count, item.first)
  nth = item.nth - made.skipped
  if nth < 0 or nth >= made.overwriting + made.stored { return none }
  if nth < made.overwriting { return front + made.place + nth }
  end + made.stand_ins + nth - made.overwriting
}

spec fn has_placed(matcher: Matcher, position: Int, slot: Int) -> Bool {
  numbering = matcher.current_numbering() else return false
  offset = matcher.ledger.written - numbering.next - numbering.covered
  position < numbering.next
    and if position < numbering.start {
      slot < numbering.start + offset
    } else {
      slot == position + offset
    }
}

// Whatever positions came before, such as a stray one, a stream that's in order is soon heard. Its
// blocks have up to `largest` items, and may go missing, with any other calls between them.
pub fn ordered_blocks_are_heard(edit matcher: Matcher, calls: [Call], largest: Size) {
  spec most = 2 * old matcher.settings.capacity + 2 * largest
  claim matcher.ledger.skipped - old matcher.ledger.skipped <= most

  var sent = i128(Int.min_value())
  for call in calls {
    invariant is_catching_up(
      matcher,
      matcher.ledger.skipped - old matcher.ledger.skipped,
      sent,
      largest,
    )

    if call is :write_numbered(_, count, position) {
      if position < sent or count > largest { return }
      sent = i128(position) + count
    }

    make(edit matcher, call)
  }
}

// Either every item that was skipped has been counted as far behind, or few are left to skip.
spec fn is_catching_up(matcher: Matcher, skipped: Int, sent: Int, largest: Int) -> Bool {
  capacity = matcher.settings.capacity
  numbering = matcher.current_numbering() else return skipped <= 2 * capacity + 2 * largest
  (min(skipped, capacity) <= numbering.far_behind and skipped < capacity + largest)
    or skipped + max(numbering.next - sent, 0) <= 2 * capacity + 2 * largest
}

// Cutting a read in two changes neither the items that it takes nor the fraction that it leaves.
pub fn blocks_add_up(phase: Phase, ratio: Ratio, first: Size, second: Size) -> Bool {
  require first + second <= 1 << 56

  claim result

  (early, between) = advance(phase, ratio, first)
  (late, end) = advance(between, ratio, second)
  (early + late, end) == advance(phase, ratio, first + second)
}

// The item at any output's position is in the buffer, and so are those that it looks ahead to.
pub fn interpolated_item(
  edit matcher: Matcher,
  at: Duration,
  count: Size,
  lookahead: Size,
  output: Size,
) -> Int? {
  require output < count

  claim if succeeds and result is some(item) {
    item >= 0 and item + lookahead < old matcher.ledger.buffered
  }

  made = try matcher.convert(at, count, lookahead)
  made.position(output).0
}

// What the consumer gets from a schedule, as places in the buffer. It's a full read, in order, of
// items that are there. Each item that leaves the buffer is in it just once, unless it was marked.
pub fn delivered(edit matcher: Matcher, at: Duration, count: Size, marks: Marks) -> List<Int>? {
  claim if succeeds and result is some(places) {
    places.size == count
      and (every i in 1..count { places[i - 1] <= places[i] })
      and every place in places { 0 <= place < old matcher.ledger.buffered }
  }

  // An item that stays in the buffer has a copy there, so to deliver it now is a repeat.
  claim if succeeds and result is some(places) {
    every place in 0..old matcher.ledger.buffered {
      stays = place >= old matcher.ledger.buffered - matcher.ledger.buffered
      marks.allow(place, copies: places.count_of(place) + Int(stays))
    }
  }

  made = try schedule(edit matcher, at, count, marks)
  places = List.filled_by(count, output => made.source(output))
  proof slips.walk_fills_the_read(made)
  proof slips.walk_is_in_order(made, made.taken + 1)
  prove places == made.walk(made.taken + 1)[..count]
  prove every place in 0..old matcher.ledger.buffered {
    marks.allow(place, copies: places.count_of(place) + Int(place >= made.taken))
  } by {
    slips.copies_in_walk(made, made.taken, place)
  }

  places
}

spec fn Marks.allow(self, place: Int, copies: Int) -> Bool {
  copies == 1 or (copies == 0 and @drop.has(place)) or (copies == 2 and @repeat.has(place))
}

// A claim about a closure is proved for those that are passed, and this one can mark any places.
pub fn schedule(edit matcher: Matcher, at: Duration, count: Size, marks: Marks) -> Schedule? {
  // It's only asked about items that are in the buffer, so a user's closure can look them up.
  claim before is_marked(_, place, _) { place < old matcher.ledger.buffered }

  matcher.schedule(at, count, (place, slip) => is_marked(marks, place, slip))
}

fn is_marked(marks: Marks, place: Size, slip: Slip) -> Bool {
  match slip {
    :drop => marks.drop.has(place)
    :repeat => marks.repeat.has(place)
  }
}

// A report that's out of order is refused, and the laws cover that too.
fn make(edit matcher: Matcher, call: Call) {
  match call {
    :write(at, count) => _ = matcher.write(at, count) catch _ { return }
    :write_numbered(at, count, position) => {
      _ = matcher.write_numbered(at, count, position) catch _ { return }
    }
    :cover_to(fill) => _ = matcher.cover_to(fill)
    :forget_numbering => matcher.forget_numbering()
    :convert(at, count, lookahead) => _ = matcher.convert(at, count, lookahead) catch _ { return }
    :schedule(at, count, marks) => _ = schedule(edit matcher, at, count, marks) catch _ { return }
    :discard_to(keep) => _ = matcher.discard_to(keep)
    :expect_drift(ppm) => matcher.expect_drift(ppm) catch _ { return }
  }
}

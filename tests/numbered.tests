// Numbered writes and covering, a few calls at a time.

import ratematch { Matcher, OutOfOrder, Placement, Settings }

const small = Settings { rate: 1000.0, target: 8, capacity: 16 }

// Makes calls that are 1 ms apart.
type Caller { matcher: Matcher, now: Duration = 0s }

fn Caller.new(settings: Settings = small) -> Caller { Caller { matcher: Matcher(settings) } }

fn Caller.block(edit self, position: Int, count: Size) -> Placement {
  @now += 1ms
  @matcher.write_numbered(@now, count, position)
}

// Returns whether it got its items.
fn Caller.read(edit self, count: Size) -> Bool {
  @now += 1ms
  @matcher.schedule(@now, count, (_, _) => false) is not none
}

// Positions 104 to 107 are buffered, and reads aren't waiting.
fn started(settings: Settings = small) -> Caller {
  var caller = Caller(settings)
  expect caller.block(100, 4) == Placement { stored: 4 }
  expect caller.block(104, 4) == Placement { stored: 4 }
  expect caller.read(4) and caller.matcher.ledger.buffered == 4
  caller
}

test "a gap gets stand-ins, and late items overwrite the places that are still buffered" {
  var caller = started()
  expect caller.block(112, 4) == Placement { stand_ins: 4, stored: 4 }
  expect caller.block(108, 4) == Placement { overwriting: 4, place: 4 }
  expect caller.block(108, 4) == Placement { overwriting: 4, place: 4 }
  expect caller.read(6)
  expect caller.block(108, 4) == Placement { skipped: 2, overwriting: 2, place: 0 }
  expect caller.block(114, 4) == Placement { overwriting: 2, place: 4, stored: 2 }
  totals = caller.matcher.ledger
  expect totals.buffered == 8 and totals.written == 18 and totals.stand_ins == 4
  expect totals.skipped == 2 and totals.overwriting == 12
}

test "covering takes the next positions, and their items overwrite it if they come in time" {
  var caller = started()
  expect caller.matcher.cover_to(6) == 2
  expect caller.read(5)
  expect caller.matcher.cover_to(6) == 5
  expect caller.block(112, 4) == Placement { overwriting: 3, place: 3, stored: 1 }
  expect caller.read(2)
  expect caller.block(108, 4) == Placement { skipped: 3, overwriting: 1, place: 0 }
  totals = caller.matcher.ledger
  expect totals.buffered == 5 and totals.written == 16 and totals.stand_ins == 7
  expect caller.matcher.underruns == 0
}

test "new items whose place has left the buffer go at the end, and that's an underrun" {
  var caller = started()
  expect caller.matcher.cover_to(6) == 2
  expect caller.read(5)
  expect caller.block(108, 4) == Placement { stored: 4 }
  expect caller.matcher.ledger.buffered == 5 and caller.matcher.underruns == 1
  expect caller.matcher.cover_to(8) == 0
  expect not caller.read(2)
  expect caller.block(112, 4) == Placement { stored: 4 }
  expect caller.read(2) and caller.matcher.underruns == 1
}

test "a pause isn't another underrun if reads were already waiting" {
  var caller = started()
  expect caller.matcher.cover_to(6) == 2
  expect caller.read(5) and not caller.read(2)
  expect caller.block(106, 4) == Placement { skipped: 2, stored: 2 }
  expect caller.matcher.underruns == 1
}

test "there's a break after a gap that's cut short, and after refused items" {
  var caller = started()
  expect caller.block(118, 4) == Placement { stand_ins: 8, stored: 4 }
  expect caller.block(114, 4) == Placement { skipped: 4 }
  expect caller.read(2)
  expect caller.block(122, 4) == Placement { stored: 2 }
  expect caller.read(4)
  expect caller.block(122, 4) == Placement { skipped: 4 }
  expect caller.block(126, 4) == Placement { stored: 4 }
  totals = caller.matcher.ledger
  expect totals.buffered == 16 and totals.written == 26
  expect totals.skipped == 8 and totals.refused == 2
}

test "while reads are waiting, nothing is covered, and a gap is only filled up to the target" {
  var caller = Caller()
  expect caller.matcher.cover_to(8) == 0
  expect caller.block(100, 2) == Placement { stored: 2 }
  expect caller.matcher.cover_to(8) == 0
  expect caller.block(112, 2) == Placement { stand_ins: 4, stored: 2 }
  expect caller.read(2)

  before = caller.matcher
  expect caller.block(500, 0) == Placement {}
  expect caller.matcher.write_numbered(1ms, 2, 114) fails OutOfOrder { at: 1ms, previous: 2ms }
  expect caller.matcher.ledger == before.ledger and caller.matcher.last_write == before.last_write
  expect caller.block(112, 4) == Placement { overwriting: 2, place: 4, stored: 2 }
}

test "reads are still waiting until one of them finds the buffer at its target" {
  var caller = Caller()
  expect caller.block(100, 8) == Placement { stored: 8 }
  expect caller.matcher.cover_to(12) == 0
  expect caller.block(110, 2) == Placement { stored: 2 }
  expect caller.read(2) and caller.matcher.cover_to(12) == 4
}

test "covering stops at the longest gap, and a jump or a new sender starts at the end" {
  var caller = started(Settings { ..small, longest_gap: 6 })
  expect caller.matcher.cover_to(16) == 6
  expect caller.matcher.cover_to(16) == 0
  expect caller.block(115, 2) == Placement { stored: 2 } and caller.matcher.ledger.buffered == 12
  expect caller.block(0, 2) == Placement { skipped: 2 }
  caller.matcher.forget_numbering()
  expect caller.block(0, 2) == Placement { stored: 2 }
  expect caller.matcher.write(caller.now, 1) == 1
  expect caller.matcher.cover_to(16) == 0
  expect caller.block(5, 1) == Placement { stored: 1 }
  expect caller.matcher.underruns == 0
}

test "the longest gap is the capacity by default, and one more is a jump" {
  var within = started(), beyond = started()
  expect within.block(124, 4) == Placement { stand_ins: 8, stored: 4 }
  expect beyond.block(125, 4) == Placement { stored: 4 }
  expect beyond.block(104, 4) == Placement { skipped: 4 }
}

test "positions don't wrap at either end of an Int" {
  (lowest, highest) = (Int.min_value(), Int.max_value())
  var caller = Caller()
  expect caller.block(lowest, 2) == Placement { stored: 2 }
  expect caller.block(highest, 4) == Placement { stored: 4 }
  expect caller.block(lowest, 2) == Placement { skipped: 2 }
  expect caller.block(highest - 1, 6)
    == Placement { skipped: 1, overwriting: 4, place: 2, stored: 1 }
}

test "numbered and plain writes share one order of timestamps" {
  var matcher = Matcher(small)
  expect matcher.write(5ms, 2) == 2
  expect matcher.write_numbered(4ms, 2, 100) fails OutOfOrder { at: 4ms, previous: 5ms }
  expect matcher.write_numbered(6ms, 2, 100) == Placement { stored: 2 }
  expect matcher.write_numbered(7ms, 2, 0) == Placement { skipped: 2 }
  expect matcher.write(6ms, 2) fails OutOfOrder { at: 6ms, previous: 7ms }

  // Neither that write nor an empty one has forgotten the numbering.
  expect matcher.write(7ms, 0) == 0
  expect matcher.write_numbered(7ms, 2, 100) == Placement { overwriting: 2, place: 2 }
  expect matcher.write(7ms, 1) == 1
  expect matcher.write_numbered(7ms, 2, 100) == Placement { stored: 2 }
}

test "the largest block can follow the longest gap" {
  most = 1 << 56
  var caller = started(Settings { ..small, capacity: most })
  expect caller.matcher.cover_to(most) == most - 4
  expect caller.block(108 + most, most) == Placement {}
  expect caller.read(most)
  expect caller.block(107 + 3 * most, 1) == Placement { stand_ins: most - 1, stored: 1 }
  expect caller.matcher.ledger.refused == most and caller.matcher.smoothed_fill().is_finite()
}

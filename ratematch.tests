fn small_matcher() -> Matcher { Matcher(Settings { rate: 1000.0, target: 20, capacity: 40 }) }

test "reads wait until the buffer first reaches its target" {
  var matcher = small_matcher()
  expect matcher.write(0ms, 19) == 19
  expect matcher.convert(1ms, 5) is none
  expect matcher.write(2ms, 1) == 1
  expect matcher.convert(3ms, 5)?.taken == 5
  expect matcher.convert(8ms, 5)?.taken == 5
  expect matcher.ledger.buffered == 10 and matcher.underruns == 0
}

test "after an underrun, reads wait for the target again" {
  var matcher = small_matcher()
  _ = matcher.write(0ms, 20)
  expect matcher.convert(0ms, 15) is not none
  expect matcher.convert(15ms, 15) is none
  _ = matcher.write(20ms, 10)
  expect matcher.convert(30ms, 15) is none
  _ = matcher.write(40ms, 10)
  expect matcher.convert(45ms, 15) is not none
  expect matcher.underruns == 1
}

test "a conversion leaves room for the interpolator to look ahead" {
  lookahead = each(0, 1, 2, 3)
  var matcher = small_matcher()
  _ = matcher.write(0ms, 20)
  expect (matcher.convert(0ms, 18, lookahead) is not none) == (lookahead <= 2)
}

test "outputs lie one ratio apart, from where the last conversion ended" {
  settings = Settings { rate: 1000.0, target: 20, capacity: 40, max_trim: 250_000 }
  var matcher = Matcher { ..Matcher(settings), ratio: 1.25, phase: 0.5 }
  _ = matcher.write(0ms, 20)
  made = matcher.convert(0ms, 3) else panic("the buffer is at its target")
  expect [0, 1, 2].map(output => made.position(output)) == [(0, 0.5), (1, 0.75), (3, 0.0)]
  expect made.taken == 4 and matcher.phase == 0.25
}

test "a write that overflows says how much fits" {
  var matcher = small_matcher()
  expect matcher.write(0ms, 30) == 30
  expect matcher.write(30ms, 30) == 10
  expect matcher.ledger.written == 40 and matcher.ledger.refused == 20
}

test "each stream's reports have to be in order, but the two streams may cross" {
  var matcher = small_matcher()
  _ = matcher.write(10ms, 30)
  expect matcher.convert(9ms, 5) is not none
  expect matcher.write(9ms, 5) fails OutOfOrder { at: 9ms, previous: 10ms }
  expect matcher.convert(8ms, 5) fails OutOfOrder { at: 8ms, previous: 9ms }
  expect matcher.write(10ms, 5) == 5
  expect "{OutOfOrder { at: 8ms, previous: 9ms }}" == "a report at 8ms came after one at 9ms"
}

test "discarding below the target makes reads wait" {
  var matcher = small_matcher()
  _ = matcher.write(0ms, 40)
  expect matcher.discard_to(50) == 0 and matcher.discard_to(20) == 20
  expect matcher.convert(0ms, 5) is not none
  expect matcher.discard_to(10) == 5
  expect matcher.convert(5ms, 5) is none
  expect matcher.ledger.dropped == 25 and matcher.underruns == 0
}

// Its buffer is full, and it owes two and a half drops, or repeats if `direction` is -1.
fn matcher_in_debt(direction: Int) -> Matcher {
  settings = Settings { rate: 1000.0, target: 20, capacity: 40, max_trim: 250_000 }
  var matcher = Matcher(settings)
  _ = matcher.write(0ms, 20)
  matcher.ratio = if direction > 0 { 1.25 } else { 0.75 }
  _ = matcher.schedule(0ms, 10, (_, _) => false)
  _ = matcher.write(0ms, 30)
  expect matcher.slips_owed() == 2.5 * F64(direction) and matcher.ledger.buffered == 40
  matcher
}

test "a discard cancels the whole slips that are owed, and keeps the fraction" {
  direction = each(-1, 1)
  var matcher = matcher_in_debt(direction)
  expect matcher.discard_to(40) == 0 and matcher.slips_owed() == 2.5 * F64(direction)
  _ = matcher.discard_to(each(0, 20, 39))
  expect matcher.slips_owed() == 0.5 * F64(direction)
}

test "an underrun of either kind cancels the whole slips that are owed, and keeps the fraction" {
  direction = each(-1, 1)
  var matcher = matcher_in_debt(direction)
  if each(true, false) {
    expect matcher.convert(0ms, 100) is none
  } else {
    expect matcher.schedule(0ms, 41, (_, _) => true) is none
  }

  expect matcher.slips_owed() == 0.5 * F64(direction) and matcher.underruns == 1
}

test "the whole slips that are owed lapse once conversions alone have delivered the target" {
  direction = each(-1, 1)
  var matcher = matcher_in_debt(direction)
  matcher.ratio = 1
  expect matcher.convert(0ms, 10) is not none
  expect matcher.schedule(0ms, 1, (_, _) => false) is not none
  expect matcher.convert(0ms, 19) is not none and matcher.slips_owed() == 2.5 * F64(direction)
  expect matcher.convert(0ms, 1) is not none and matcher.slips_owed() == 0.5 * F64(direction)
}

// It has had a block of 10 every 10 ms, and reads of 10 between them, so its fill averages 60. Then
// `missing` blocks don't come. It owes 9 slips, and the next read is at 60,005 ms.
fn matcher_with_old_debt(direction: Int, cover: Size, missing: Int) -> Matcher {
  target = 60 - 2 * direction
  settings = Settings { rate: 1000.0, target, capacity: 120, max_trim: 0, longest_gap: 9000 }
  var matcher = Matcher { ..Matcher(settings), is_filling: false }
  _ = matcher.debt.pay(
    settings,
    if direction > 0 { 1.5 } else { 0.5 },
    18,
    18,
    Average(0.0, 0.0),
    (_, _) => false,
  )
  _ = matcher.write_numbered(0s, 55, position: -55)
  for n in 0..=6000 {
    if n <= 6000 - missing { _ = matcher.write_numbered(n * 10ms, 10, position: 10 * n) }
    _ = matcher.cover_to(cover)
    if n < 6000 { _ = matcher.schedule(n * 10ms + 5ms, 10, (_, _) => false) }
  }

  matcher
}

test "an old debt stops at the target however far the consumer covers, and in a silence too" {
  direction = each(-1, 1)
  var matcher = matcher_with_old_debt(direction, cover: each(20, 120), missing: each(0, 50))
  expect matcher.schedule(60_005ms, 10, (_, _) => true)?.taken == 10 + 2 * direction
}

test "a silence lasts from the first read of only stand-ins until a new item or a new sender" {
  var matcher = small_matcher()
  _ = matcher.write_numbered(0ms, 20, position: 0)
  expect matcher.convert(0ms, 20) is not none and matcher.silence is none
  _ = matcher.cover_to(10)
  expect matcher.convert(20ms, 5) is not none and matcher.silence is not none
  _ = matcher.write_numbered(21ms, 20, position: 0)
  expect matcher.silence is not none
  if each(true, false) {
    _ = matcher.write_numbered(30ms, 10, position: 30)
  } else {
    matcher.forget_numbering()
  }

  expect matcher.silence is none
}

// Its last read began to repeat the item at the front, and at least one more repeat is due.
fn matcher_in_mid_repeat() -> Matcher {
  var matcher = matcher_in_debt(-1)
  _ = matcher.schedule(0ms, 25, (_, _) => false)
  made = matcher.schedule(0ms, 1, (_, _) => true) else panic("there are items")
  expect made.repeats == [0] and made.taken == 0
  matcher
}

test "an item that's in the middle of a repeat doesn't slip again, even after an underrun" {
  var matcher = matcher_in_mid_repeat()
  expect matcher.schedule(0ms, 100, (_, _) => true) is none
  _ = matcher.write(0ms, 5)
  expect matcher.schedule(0ms, 8, (_, _) => true)?.repeats.first() == 1
}

test "nor does it after a read of 0 items" {
  var matcher = matcher_in_mid_repeat()
  expect matcher.schedule(0ms, 0, (_, _) => true)?.taken == 0
  expect matcher.schedule(0ms, 8, (_, _) => true)?.repeats.first() == 1
}

test "the next item can slip, once a discard or a conversion has taken one in mid-repeat" {
  var matcher = matcher_in_mid_repeat()
  if each(true, false) {
    expect matcher.discard_to(14) == 1
  } else {
    expect matcher.convert(0ms, 2)?.taken == 1
  }

  _ = matcher.write(0ms, 6)
  expect matcher.schedule(0ms, 8, (_, _) => true)?.repeats.first() == 0
}

test "starting afresh makes reads wait, even if the last read happened to empty the buffer" {
  var matcher = small_matcher()
  _ = matcher.write(0ms, 20)
  expect matcher.convert(0ms, each(19, 20)) is not none
  _ = matcher.discard_to(0)
  _ = matcher.write(20ms, 5)
  expect matcher.convert(20ms, 5) is none and matcher.underruns == 0
}

test "a report of 0 items has to be in order, but its own time isn't remembered" {
  var matcher = Matcher(Settings { rate: 48_000.0, target: 960, capacity: 1920 })
  expect matcher.convert(0ms, 0, lookahead: 1) is none
  _ = matcher.write(1ms, 960)
  expect matcher.convert(2ms, 0, lookahead: 1) is some(made)
    and made.outputs == 0
    and made.taken == 0
  expect matcher.is_filling
  expect matcher.convert(5ms, 480, lookahead: 1)?.taken == 480
  expect matcher.convert(4ms, 0, lookahead: 1) fails OutOfOrder { at: 4ms, previous: 5ms }
  expect matcher.convert(9ms, 0, lookahead: 1) is not none
  expect matcher.convert(8ms, 240, lookahead: 1) is not none
  expect matcher.write(20ms, 0) == 0
  expect matcher.write(11ms, 480) == 480
}

test "a sawtooth of 480 items leaves less than a tenth of an item" {
  var level = Level(0.625)
  for block in 0..2000 {
    level.record(block * 10ms, 1480.0)
    if block > 1000 { expect level.mean().is_near(1120.0, 0.1) }
    level.record(block * 10ms + 2500us, 1000.0)
    if block > 1000 { expect level.mean().is_near(1120.0, 0.1) }
  }
}

type Change { millis: u8, items: i8 }

// The plain version steps both filters every 10 microseconds, and sees the changes in order.
test "changes in any order give what two plain filters do" (changes: [Change; 4]) {
  var level = Level(0.1), fill = 0.0
  for change in changes {
    fill += F64(change.items)
    level.record(Int(change.millis) * 1ms, fill)
  }

  level.record(300ms, fill)

  var first = 0.0, second = 0.0
  for millis in 0..300 {
    input = F64(changes.sum(change => if change.millis <= millis { Int(change.items) } else { 0 }))
    for _ in 0..100 {
      first += (input - first) / 10_000.0
      second += (first - second) / 10_000.0
    }
  }

  expect level.mean().is_near(second, 0.05)
}

test "a restart forgets the past" {
  var level = Level(1.0)
  level.record(0s, 900.0)
  level.restart(100.0, mean: 80.0)
  expect level.mean() == 80.0
  level.record(1h, 100.0)
  expect level.mean() == 100.0
}

test "missing items count as if each had come when it was due" (missing: u8, covered: u8) {
  var lossy = Level(0.1), whole = Level(0.1)
  for item in 1..=Int(missing) { whole.record(item * 1ms - 500us, F64(item)) }
  at = Int(missing) * 1ms + 5ms
  whole.record(at, F64(missing) + 10.0)

  // The consumer's report may be dated after the block's.
  lossy.cover(covered)
  lossy.record(each(0s, at + 20ms), F64(covered))
  end = max(Int(missing) + 10, Int(covered))
  (appended, ahead) = (end - covered, end - missing - 10)
  due = Due { age: 0.005, spacing: 0.001 }
  lossy.record_block(at, F64(end), kept: 10, appended, covered: ahead, due)

  // Another block brings the rest, so that nothing is left out.
  whole.record(at + 50ms, 300.0)
  lossy.record_block(
    at + 50ms,
    300.0,
    kept: 290 - Int(missing),
    appended: 300 - end,
    covered: 0,
    due,
  )
  expect lossy.mean().is_near(whole.mean(), 0.01)
}

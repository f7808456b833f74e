const blocks = Settings { rate: 1000.0, target: 100, capacity: 200 }

// It has had a block of 20 items every 20 ms, and the last was at 2 s.
fn steady() -> Timetable {
  var timetable = Timetable()
  for n in 0..=100 { _ = timetable.record(blocks, none, n * 20ms, 20, 20) }
  timetable
}

test "the items before a punctual block were due until half a block before it" {
  var timetable = steady()
  expect timetable.record(blocks, none, 3s, advance: 1000, new: 20).age.is_near(0.010, 1e-9)
}

test "a late block hardly moves the time when they were due" {
  var timetable = steady()
  expect timetable.record(blocks, none, 3040ms, advance: 1000, new: 20).age.is_near(0.050, 0.002)
}

test "a slow clock's items are due later" {
  var timetable = steady()
  expect timetable.record(blocks, 1.001, 12_010ms, 10_000, 20).age.is_near(0.010, 1e-4)
}

test "after a pause, items are due by the blocks that follow it" {
  var timetable = steady()
  _ = timetable.record(blocks, none, 10m, advance: 20, new: 20)
  expect timetable.record(blocks, none, 10m + 1s, advance: 1000, new: 20).age.is_near(0.010, 1e-9)
}

test "a guess goes at the latest slowness for all of a silence" {
  var timetable = steady()
  timetable.guess_until(blocks, 2.0, 4010ms)
  expect timetable.guess is some(first) and first.items.is_near(1000.0, 1e-6)
  timetable.guess_until(blocks, 0.5, 5010ms)
  expect timetable.guess is some(later) and later.items.is_near(6000.0, 1e-6)
}

test "the block after a silence is judged by the guess, and ends it" {
  var timetable = steady()
  timetable.guess_until(blocks, 1.001, 12_000ms)
  expect timetable.record(blocks, none, 12_010ms, 10_000, 20).age.is_near(0.010, 1e-4)
  expect timetable.guess is none
}

test "after a long guess, a late block hardly moves the past, and the next few outweigh it" {
  var timetable = steady()
  timetable.guess_until(blocks, 1.0, 302s)
  expect timetable.record(blocks, none, 302_040ms, 300_000, 20).age.is_near(0.050, 0.002)
  for n in 0..19 {
    _ = timetable.record(blocks, none, 302_040ms + max(n - 1, 0) * 20ms, 20, 20)
  }

  timetable.guess_until(blocks, 1.0, 303_390ms)
  expect timetable.guess is some(guess) and guess.items.is_near(1000.0, 4.0)
}

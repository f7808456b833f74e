// Tells a matcher the drift to expect. long_silences.tests has what that does in a silence.

import ratematch { Matcher, NotFinite }
import ./call { Call, Consumer, Producer, Receiver, voice }

test "a new matcher makes its first read at the drift that it was told" {
  var matcher = Matcher(voice)
  matcher.expect_drift(250.0)
  _ = matcher.write(0ms, 4800)
  expect matcher.convert(1ms, 4000, lookahead: 1)?.taken == 4001
  expect matcher.ratio == 1.00025 and matcher.phase == 0 and matcher.drift_ppm() is none
}

test "telling it again replaces the earlier drift" {
  var matcher = Matcher(voice)
  matcher.expect_drift(250.0)
  matcher.expect_drift(-500.0)
  _ = matcher.write(0ms, 4800)
  expect matcher.convert(1ms, 4000, lookahead: 1)?.taken == 3998
  expect matcher.ratio == 0.9995 and matcher.phase == 0 and matcher.drift_ppm() is none
}

test "writes and reads of 0 items don't make it too late to start there, to the last digit" {
  var matcher = Matcher(voice)
  _ = matcher.write(0ms, 4800)
  _ = matcher.convert(0ms, 0)
  matcher.expect_drift(99.123_456_789)
  for at in [1ms, 11ms] {
    expect matcher.schedule(at, 480, (_, _) => true) is not none
    expect matcher.ratio == 1.000_099_123_456_789
  }
}

test "once a read has asked for items, even in vain, the ratio goes there at its limit" {
  var matcher = Matcher(voice)
  _ = matcher.write(0ms, each(960, 4800))
  _ = matcher.convert(5ms, 480)
  matcher.expect_drift(250.0)
  expect matcher.ratio == 1 and matcher.goal == 1
  _ = matcher.write(5ms, 4800 - matcher.ledger.buffered)
  expect matcher.goal == 1.00025
  steps = if matcher.is_filling { 1 } else { 2 }
  for at in [15ms, 25ms] { _ = matcher.convert(at, 480) }
  expect F64(matcher.ratio).is_near(1.0 + F64(steps) * 1e-6, 1e-12)
}

test "a drift that isn't a finite number is refused, and the earlier one stands" {
  var matcher = Matcher(voice)
  matcher.expect_drift(250.0)
  ppm = each(0.0 / 0.0, F64.infinity(), -F64.infinity())
  expect matcher.expect_drift(ppm) fails NotFinite { .. }
  _ = matcher.write(0ms, 4800)
  expect matcher.ratio == 1.00025 and matcher.goal == 1.00025
  expect "{NotFinite { ppm: F64.infinity() }}" == "a drift of Infinity ppm isn't a finite number"
}

test "the expected drift lasts through underruns, discards and new numberings" {
  var matcher = Matcher(voice)
  matcher.expect_drift(250.0)
  _ = matcher.write_numbered(0ms, 4800, position: 0)
  expect matcher.convert(1ms, 9000) is none and matcher.underruns == 1
  _ = matcher.discard_to(0)
  matcher.forget_numbering()
  _ = matcher.write_numbered(2ms, 4800, position: 77)
  expect matcher.convert(3ms, 4000, lookahead: 1)?.taken == 4001 and matcher.goal == 1.00025
}

// The timestamps' clock is 0.5% fast, so both streams seem too slow to be measured.
fn unmeasurable(drift_ppm: F64, is_scheduled: Bool = false) -> Call {
  Call {
    producer: Producer { ppm: (1e6 + drift_ppm) / 1.005 - 1e6 },
    consumer: Consumer { ppm: 1e6 / 1.005 - 1e6, is_scheduled },
  }
}

test "on a link that never gets an estimate, the fill is steered around the expected drift" {
  var told = Receiver(unmeasurable(400.0, is_scheduled: each(false, true)))
  var untold = copy told
  told_at = each(5ms, 1m + 5ms)
  while told.now() < 10m {
    if told.now() == told_at { told.matcher.expect_drift(400.0) }
    told.read()
    untold.read()
    expect told.matcher.drift_ppm() is none
    if told.now() >= 4m { expect told.matcher.smoothed_fill().is_near(4800.0, 24.0) }
  }

  expect untold.matcher.smoothed_fill().is_near(5030.0, 1.0)
  told.expect_nothing_lost()
  untold.expect_nothing_lost()
}

test "a wrong drift never shows in the reading, and gives way to the estimate" {
  var told = Receiver(Call { consumer: Consumer { is_scheduled: each(false, true) } })
  var untold = copy told
  told.matcher.expect_drift(each(-300.0, F64.max_value()))
  while told.now() < 10m {
    told.read()
    untold.read()
    expect told.matcher.drift_ppm() == untold.matcher.drift_ppm()
    if told.now() < 4m { continue }
    expect F64(told.matcher.ratio).is_near(1.0001, 25e-6)
    expect told.matcher.smoothed_fill().is_near(4800.0, 24.0)
  }

  told.expect_nothing_lost()
  untold.expect_nothing_lost()
}

test "once there's an estimate, telling it a drift changes no answer" {
  var untold = Receiver(Call { consumer: Consumer { is_scheduled: each(false, true) } })
  untold.read_until(1m)
  expect untold.matcher.drift_ppm() is not none
  var told = copy untold
  told.matcher.expect_drift(-300.0)
  while told.now() < 10m {
    told.read()
    untold.read()
    (a, b) = (told.matcher, untold.matcher)
    expect a.ratio == b.ratio and a.goal == b.goal and a.phase == b.phase and a.ledger == b.ledger
    expect a.drift_ppm() == b.drift_ppm() and a.smoothed_fill() == b.smoothed_fill()
    expect a.slips_owed() == b.slips_owed()
  }

  told.expect_nothing_lost()
  untold.expect_nothing_lost()
}

test "a drift beyond the ratio's range counts as its limit, so the fill can still be steered" {
  direction = each(-1.0, 1.0)
  var receiver = Receiver(unmeasurable(direction * 900.0))
  receiver.matcher.expect_drift(direction * each(1500.0, 1e6, F64.max_value()))
  expect receiver.matcher.ratio == if direction > 0.0 { 1.001 } else { 0.999 }
  receiver.read_until(4m)
  receiver.expect_nothing_lost()

  // That's an error of 100 ppm, which takes 1 ms of fill to make up for.
  expect receiver.matcher.smoothed_fill().is_near(4800.0 - direction * 48.0, 4.0)
}

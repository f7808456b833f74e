// Reports of 0 items, such as those from the callback of a stream that's paused.

import random
import ratematch { Matcher, OutOfOrder, Settings }
import ./twitchy { twitchy }

// What a user can read from a matcher.
fn expect_same_readings(a: Matcher, b: Matcher) {
  expect a.ratio == b.ratio and a.goal == b.goal and a.phase == b.phase
  expect a.ledger == b.ledger and a.underruns == b.underruns and a.is_filling == b.is_filling
  expect a.last_write == b.last_write and a.last_read == b.last_read
  expect a.drift_ppm() == b.drift_ppm() and a.smoothed_fill() == b.smoothed_fill()
  expect a.slips_owed() == b.slips_owed()
}

test "a paused consumer that asks for 0 items comes back to the ratio that it left" {
  is_schedule = each(false, true)
  settings = Settings { rate: 48_000.0, target: 1440, capacity: 2880 }
  var polling = Matcher(settings), silent = Matcher(settings)
  for block in 0..14_000 {
    expect polling.write(block * 10ms, 480) == silent.write(block * 10ms, 480)
    at = block * 10ms + 5ms
    if 100s <= at < 120s {
      if is_schedule {
        expect polling.schedule(at, 0, (_, _) => true)?.taken == 0
      } else {
        expect polling.convert(at, 0, lookahead: 1)?.taken == 0
      }

      expect 0.999_999 < polling.ratio < 1.000_001
    } else {
      expect polling.convert(at, 480, lookahead: 1) == silent.convert(at, 480, lookahead: 1)
      expect_same_readings(polling, silent)
    }

    if at == 120_005ms { expect 1.000_002 < polling.ratio < 1.000_004 }
  }
}

type Kind = write | convert | schedule

// Makes a report of 0 items, and checks its answer.
fn report_nothing(edit matcher: Matcher, kind: Kind, at: Duration) {
  is_waiting = matcher.is_filling and matcher.ledger.buffered < matcher.settings.target
  match kind {
    :write => {
      stored = matcher.write(at, 0)
      expect stored == 0
    }
    :convert => {
      made = matcher.convert(at, 0, lookahead: 1000)
      expect made.map(it => (it.outputs, it.taken)) == if is_waiting { none } else { (0, 0) }
    }
    :schedule => {
      made = matcher.schedule(at, 0, (_, _) => true)
      expect made.map(it => (it.outputs, it.taken)) == if is_waiting { none } else { (0, 0) }
      expect made is none or (made?.drops == [] and made?.repeats == [])
    }
  }
}

test "reports of 0 items make no difference, wherever they come among other calls" (seed: u16) {
  var rng = random.new(seed), plain = Matcher(twitchy), polled = Matcher(twitchy), now = 0s
  for _ in 0..500 {
    kind = Kind.all[rng.below(3)]
    at = now + rng.between(-5000, 20_000) * 1us
    last = if kind is :write { plain.last_write } else { plain.last_read }
    if last is some(previous) and at < previous {
      expect report_nothing(edit polled, kind, at) fails OutOfOrder { .. }
    } else {
      report_nothing(edit polled, kind, at)
    }

    expect_same_readings(polled, plain)
    now += rng.below(4000) * 1us
    count = rng.between(1, 6)
    match rng.below(41) {
      0 => expect polled.discard_to(4 * count) == plain.discard_to(4 * count)
      1..=20 => expect polled.write(now, count) == plain.write(now, count)
      21..=25 => expect polled.convert(now, count) == plain.convert(now, count)
      else => {
        expect polled.schedule(now, count, (place, _) => place == 2)
          == plain.schedule(now, count, (place, _) => place == 2)
      }
    }
  }
}

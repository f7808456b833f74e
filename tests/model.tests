// Runs a real buffer of numbered items by the matcher's word, and counts what happens to them.

import random
import ratematch { Jitter, Matcher, Rate, ResponseTime, Settings, Slew, Slip, Trim }
import ./twitchy { twitchy }

fn is_marked(item: Int, slip: Slip) -> Bool {
  item % (if slip is :drop { 3 } else { 2 }) == 0
}

test "the consumer gets each item in order, apart from marked ones, and the totals agree" (
  seed: u8,
) {
  var rng = random.new(seed), matcher = Matcher(twitchy), now = 0s
  var buffer = List<Int>(), written = 0, delivered = List<Int>(), discarded = Set<Int>()
  var offered = 0
  for _ in 0..1000 {
    now += rng.below(4000) * 1us
    count = rng.below(7)
    match rng.below(41) {
      0 => for _ in 0..matcher.discard_to(4 * count) { discarded.add(buffer.remove(0)) }
      1..=20 => {
        offered += count
        for _ in 0..matcher.write(now, count) {
          buffer.push(written)
          written += 1
        }
      }
      else => {
        made = matcher.schedule(now, count, (place, slip) => is_marked(buffer[place], slip))
          else continue
        for output in 0..count { delivered.push(buffer[made.source(output)]) }
        buffer.remove_range(0, made.taken)
      }
    }

    expect matcher.ledger.buffered == buffer.size and buffer.size <= 24
    expect matcher.ledger.refused == offered - written
  }

  var dropped = 0, repeated = 0
  for item in 0..written {
    copies =
      delivered.count(each => each == item) + Int(buffer.has(item)) + Int(discarded.has(item))
    expect copies <= 2
    if copies == 0 {
      expect is_marked(item, :drop)
      dropped += 1
    } else if copies == 2 {
      expect is_marked(item, :repeat)
      repeated += 1
    }
  }

  expect delivered.is_sorted() and dropped > 0 and repeated > 0
  expect matcher.ledger.written == written and matcher.ledger.read == delivered.size
  expect matcher.ledger.dropped == dropped + discarded.size and matcher.ledger.repeated == repeated
}

// An item's value is its number, so an interpolated output is its own position in the stream.
test "an interpolated ramp has no seam between blocks" (seed: u8) {
  var rng = random.new(seed), matcher = Matcher(twitchy), now = 0s
  var buffer = List<F64>(), written = 0, expected = 0.0
  for _ in 0..1000 {
    now += rng.below(4000) * 1us
    count = rng.below(7)
    if rng.chance(0.5) {
      for _ in 0..matcher.write(now, count) {
        buffer.push(F64(written))
        written += 1
      }
    } else if matcher.convert(now, count, lookahead: 1) is some(made) {
      for output in 0..count {
        (item, fraction) = made.position(output)
        expect (buffer[item] + (buffer[item + 1] - buffer[item]) * fraction).is_near(expected, 1e-8)
        expected += F64(made.ratio)
      }

      buffer.remove_range(0, made.taken)
    }
  }

  expect matcher.ledger.read == written - buffer.size and matcher.ledger.read > 500
}

data Tuning { rate: Rate, trim: Trim, slew: Slew, jitter: Jitter, response: ResponseTime? }
type Kind = write | write_numbered | cover | forget | convert | schedule | discard | expect_drift
data Call { kind: Kind, wait: Duration, count: Size, position: Int, ppm: F64 }

// The ledger's totals would overflow after 128 writes that each fill the largest buffer.
type Calls = List<Call> where it.size <= 100

test "no setting or report causes a panic, or a reading that isn't a number" (
  tuning: Tuning,
  sizes: (Size, Size),
  longest_gap: Size?,
  start: Duration,
  calls: Calls,
) {
  target = max(min(sizes.0, sizes.1), 1)
  var now = start
  var matcher = Matcher(Settings {
    rate: tuning.rate,
    target,
    capacity: max(max(sizes.0, sizes.1), target),
    max_trim: tuning.trim,
    max_slew: tuning.slew,
    jitter: tuning.jitter,
    response_time: tuning.response,
    longest_gap,
  })

  for call in calls {
    now += call.wait.abs()
    match call.kind {
      :write => _ = matcher.write(now, call.count)
      :write_numbered => _ = matcher.write_numbered(now, call.count, call.position)
      :cover => _ = matcher.cover_to(call.count)
      :forget => matcher.forget_numbering()
      :convert => _ = matcher.convert(now, call.count)
      // This looks at every item while a slip is due, so the largest counts would take years.
      :schedule => _ = matcher.schedule(now, call.count % 1000, (place, _) => place % 3 == 0)
      :discard => _ = matcher.discard_to(call.count)
      :expect_drift => matcher.expect_drift(call.ppm) catch _ { expect not call.ppm.is_finite() }
    }

    expect matcher.smoothed_fill().is_finite() and matcher.slips_owed().is_finite()
    if matcher.drift_ppm() is some(ppm) { expect ppm.is_finite() }
  }
}

// Generated calls are seldom regular enough for there to be a drift, and these are.
test "whatever the settings, punctual streams are found not to drift" (
  tuning: Tuning,
  start: Duration,
  count: Size,
  seconds: u16,
) {
  (block, period) = (count % (1 << 49) + 1, Int(seconds) + 1)
  var matcher = Matcher(Settings {
    rate: F64(block) / F64(period),
    target: block,
    capacity: 2 * block,
    max_trim: tuning.trim,
    max_slew: tuning.slew,
    jitter: tuning.jitter,
    response_time: min(tuning.response else 1h, period * 10s),
  })

  for n in 0..30 {
    at = start / 2 + n * period * 1s
    _ = matcher.write(at, block)
    _ = matcher.convert(at, block)
  }

  expect matcher.drift_ppm() is some(ppm) and ppm.abs() < 0.001
}

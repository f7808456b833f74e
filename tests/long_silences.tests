// Covers for long silences, beside a matcher that gets every block.

import random
import ratematch { Jitter, Settings }
import ./call { Call, Consumer, Producer, Stretch, listed, voice }
import ./comparison { Comparison, Pair, compare }

const wide = Settings { ..voice, max_trim: 100_000 }

fn expect_slight(comparison: Comparison) {
  expect comparison.shift() <= 96.0 and comparison.ratio_error() <= 25.0
}

fn expect_steered_back(call: Call) {
  // A backlog takes longer to drain on top of a large drift.
  comparison = compare(Call { ..call, length: call.length + 2m })
  ending = comparison.since(call.length + 110s)

  // Beside the allowance for a backlog, a wrong drift sets the two ratios apart, for as long as it
  // moves both at their limit. That's up to 20 s, from one end of their range to the other.
  missed = call.consumer.missed
  has_backlog = missed.end > missed.first
  error = (call.producer.ppm - call.consumer.ppm - (call.expected_ppm else 0.0)).abs() / 1e6
  var most = if has_backlog and missed.first < 700 { 240.0 } else { 96.0 }
  if has_backlog { most += error * 48_000.0 * 20.0 }
  expect comparison.once_paid().unexplained_shift() <= most

  // With every block, their sawtooth lets a schedule slip up to half a block sooner.
  expect comparison.unexplained_shift()
    <= most + if call.consumer.is_scheduled { 480.0 } else { 0.0 }

  // Each matcher may leave a 64th of the target owed, in either direction.
  expect ending.shift() <= F64(2 * (4800 / 64 + 1))
  expect ending.once_paid().shift() <= 24.0 and ending.ratio_error() <= 25.0
}

// The producer doesn't send the blocks from `first` up to `end`.
fn mute(first: Int, end: Int, cover: Size = 482) -> Call {
  Call { producer: Producer { silences: [Stretch { first, end }] }, consumer: Consumer { cover } }
}

// It mutes for five minutes, before there's an estimate.
fn early_mute(expected_ppm: F64?, is_scheduled: Bool = false) -> Call {
  Call { ..mute(150, 15_000), consumer: Consumer { is_scheduled }, expected_ppm }
}

// After the first minute, there are two seconds of talk in every two minutes.
fn listener(cover: Size) -> Call {
  later = List.filled_by(9, n => Stretch { first: 6000 * n + 6100, end: 6000 * n + 12_000 })
  producer = Producer { silences: [Stretch { first: 3000, end: 6000 }] + later }
  Call { producer, consumer: Consumer { cover }, length: 20m }
}

test "nine minutes of silence after a hello don't shift the delay, for either kind of read" {
  var call = mute(500, 27_000, cover: each(482, 4800))
  call.consumer.is_scheduled = each(false, true)
  expect_slight(compare(call).since(4m))
}

test "the delay and the ratio are steady for someone who mostly listens" {
  expect_slight(compare(listener(each(482, 4800))).since(4m))
}

test "a backlog from just before a silence is steered away, and no further" {
  var call = mute(3250, 18_250, cover: each(482, 4800))
  call.consumer.missed = Stretch { first: 6000, end: 6005 }
  expect_slight(compare(call).since(4m))
}

test "a silence that begins before there's an estimate doesn't shift the delay if clocks agree" {
  var call = mute(150, 27_000, cover: each(482, 4800))
  call.producer.ppm = 0.0
  expect_slight(compare(call).since(4m))
}

test "a drift that isn't known shifts the delay by no more than its error, and is steered back" {
  comparison = compare(mute(150, 15_000, cover: each(482, 4800)))
  expect comparison.since(4m).shift() <= 1600.0
  expect_slight(comparison.since(8m))
}

test "a drift that's expected doesn't shift the delay, for either kind of read" {
  expect compare(early_mute(100.0, is_scheduled: each(false, true))).shift() <= 96.0
  expect 1420.0 <= compare(early_mute(none)).shift() <= 1440.0
}

test "an expected drift that's off shifts the delay by its error, and is steered back" {
  comparison = compare(early_mute(60.0))
  expect 500.0 <= comparison.shift() <= 650.0
  expect_slight(comparison.since(8m))
}

// At 5 s, the consumer hasn't been measured yet.
test "a drift that's given during a silence goes for all of it" {
  var pair = Pair(early_mute(none, is_scheduled: each(false, true)))
  pair.read_until(each(5s, 150s))
  pair.expect_drift(100.0)
  comparison = pair.finish()
  expect comparison.shift() <= 720.0 + 96.0
  expect_slight(comparison.since(4m))
}

test "a drift that's given just as a silence ends does no harm" {
  var pair = Pair(early_mute(none))
  pair.read_until(each(299_900ms, 299_970ms))
  pair.expect_drift(each(100.0, -1e6, 1e300))
  comparison = pair.finish()
  expect comparison.shift() <= 1430.0 + 480.0
  expect_slight(comparison.since(8m))
}

test "once there's an estimate, a silent producer goes at that and not at the expected drift" {
  expect_slight(compare(Call { ..listener(482), expected_ppm: -300.0 }).since(4m))
}

test "late blocks hardly shift the delay of someone who mostly listens" {
  var call = Call { ..listener(each(482, 4800)), seed: each(1..=4) }
  call.producer.lateness = 8ms
  settled = compare(call).since(4m)
  expect settled.shift() <= 480.0 and settled.ratio_error() <= 400.0
}

test "with no estimate, a silent producer keeps in step with reads that are too late to measure" {
  var call = mute(each(150, 3000), 27_000)
  call.producer.ppm = each(-500.0, 500.0)
  missed = Stretch { first: 9000, end: each(9000, 9005) }
  call.consumer = Consumer { ppm: call.producer.ppm, lateness: 30ms, missed }
  expect compare(call).since(4m).shift() <= 480.0
}

test "a silent producer goes at the expected drift beside reads that are too late to measure" {
  call = Call { ..early_mute(400.0), consumer: Consumer { ppm: -300.0, lateness: 30ms } }
  expect compare(call).since(4m).shift() <= 480.0
}

// Blocks this rare give no estimate for minutes, so each silence's guess is 288 items out.
test "one silence's error is steered back in the next, even with just a block between them" {
  silences = List.filled_by(6, n => Stretch { first: 3000 * n + 150, end: 3000 * n + 3149 })
  expect compare(Call { producer: Producer { silences }, length: 6m }).shift() <= 288.0 + 96.0
}

// Its timestamps are rounded down to 10 ms, and the jitter is set to match.
fn on_coarse_clock(take call: Call, producer_ppm: F64, consumer_ppm: F64) -> Call {
  call.settings.jitter = 10ms
  call.resolution = 10ms
  call.producer.ppm = producer_ppm
  call.consumer.ppm = consumer_ppm
  call
}

test "a coarse clock shifts the delay by about its resolution, for either kind of read" {
  call = on_coarse_clock(early_mute(99.96, is_scheduled: each(false, true)), 500.0, 400.0)
  expect compare(call).shift() <= 600.0
}

// The clock misleads both measurements alike, so the estimate is right.
test "a coarse clock's errors don't add up in a mute that has an estimate either" {
  expect compare(on_coarse_clock(mute(3000, 27_000), 400.0, 400.0)).shift() <= 600.0
}

// The lateness is up to 20 ms, from a Lehmer sequence.
test "late reads don't shift the delay by getting the consumer measured wrongly" {
  var call = early_mute(100.0), x = each(115, 181), delays = List<Duration>()
  for _ in 0..=call.reads() {
    x = x * 48_271 % 2_147_483_647
    delays.push(x * 1us % 20ms)
  }

  call.consumer.delay = listed(_, delays)
  expect compare(call).shift() <= 480.0
}

test "an early mute doesn't shift the delay of a source at another rate, if that's expected" {
  ppm = each(-81_250.0, 88_435.0)
  var call = Call { ..early_mute(ppm), settings: wide, consumer: Consumer { cover: 530 } }
  call.producer.ppm = ppm
  expect compare(call).shift() <= 96.0
}

// From `least` to `most`, and as often in each decade as in any other.
fn spread(edit rng: random.Rng, least: Int, most: Int) -> Int {
  (F64(least) * (F64(most) / F64(least)).pow(rng.float())).to_int() else panic("it's small")
}

// There are up to three silences, of up to five minutes. The first may begin as soon as reads do.
fn any_call(edit rng: random.Rng) -> Call {
  var silences = List<Stretch>(), end = 5
  for _ in 0..rng.between(1, 3) {
    first = end + spread(edit rng, 1, 3000)
    end = first + if rng.chance(0.5) { rng.between(1, 15_000) } else { spread(edit rng, 1, 15_000) }
    silences.push(Stretch { first, end })
  }

  // A drift that may not be known mustn't add up to more than the buffer has room for.
  most_drift = if silences[0].first > 500 { 500.0 } else { 1000.0 / (960.0 * F64(end)) * 1e6 }
  drift = if rng.chance(0.3) { 0.0 } else { min(most_drift, 500.0) * (2.0 * rng.float() - 1.0) }
  consumer_ppm = F64(rng.between(-450, 450))

  // The consumer may miss some reads just before a silence, or during it.
  missed = max(2 * silences[rng.below(silences.size)].first + rng.between(-600, 600), 20)
  Call {
    producer: Producer { ppm: consumer_ppm + drift, silences },
    consumer: Consumer {
      ppm: consumer_ppm,
      cover: if rng.chance(0.5) { 482 } else { rng.between(482, 9600) },
      missed: Stretch { first: missed, end: missed + rng.below(5) },
      is_scheduled: rng.chance(0.5),
    },
    length: end * 20ms + 2m,
    seed: rng.below(1 << 32),
  }
}

// A mute of up to ten minutes, from before there's an estimate, with the right drift expected.
fn any_mute(edit rng: random.Rng, most_ppm: Int = 450) -> Call {
  producer_ppm = F64(rng.between(-most_ppm, most_ppm))
  consumer_ppm = F64(rng.between(-most_ppm, most_ppm))
  end = rng.between(1000, 30_000)
  call = Call {
    producer: Producer {
      ppm: producer_ppm,
      silences: [Stretch { first: rng.between(20, 250), end }],
    },
    consumer: Consumer { ppm: consumer_ppm, is_scheduled: rng.chance(0.5) },
    length: end * 20ms + 1s,
    seed: rng.below(1 << 32),
  }

  Call { ..call, expected_ppm: call.drift_ppm() }
}

test "no covered silence shifts the delay by more than the error in the drift" (seed: u32) {
  set_time_limit(120s)
  var rng = random.new(seed)
  call = any_call(edit rng)
  comparison = compare(call)

  // A backlog may drain a little sooner or later than with every block: for a schedule, since the
  // blocks' sawtooth lets it slip earlier, and in the first 7 s, since the consumer isn't measured.
  missed = call.consumer.missed
  is_rough = missed.end > missed.first and (call.consumer.is_scheduled or missed.first < 700)
  expect comparison.unexplained_shift() <= if is_rough { 240.0 } else { 96.0 }
  expect_slight(comparison.since(call.length - 10s))
}

test "nor does one with an expected drift" (seed: u32) {
  set_time_limit(120s)
  var rng = random.new(seed), call = any_call(edit rng)

  // The drift that was drawn becomes the error in the expected one, so there's still room for it.
  error = call.producer.ppm - call.consumer.ppm
  drift = F64(rng.between(-500, 500))
  call.producer.ppm = call.consumer.ppm + drift
  call.expected_ppm = drift - error
  expect_steered_back(call)
}

test "errors in the timestamps don't add up, however long the mute" (seed: u32) {
  set_time_limit(120s)
  var rng = random.new(seed), call = any_mute(edit rng)
  if rng.chance(0.5) {
    call.consumer.lateness = rng.between(1, 30) * 1ms
  } else {
    resolutions: [Jitter; 5] = [1ms, 2ms, 5ms, 10ms, 15_625us]
    call.settings.jitter = resolutions[rng.below(5)]
    call.resolution = call.settings.jitter
  }

  // A coarse clock could put off the estimate of the matcher that gets every block.
  var pair = Pair(call)
  pair.whole.call.resolution = 1us

  // Each stream's timestamps may be off by the resolution.
  most = 48_000.0 * (call.consumer.lateness + 2 * call.resolution).float_seconds()
  expect pair.finish().once_paid().shift() <= most + 24.0
}

// The first is at 20 s.
fn pause_each_minute(read: Int, pause: Duration) -> Duration { (read + 4000) / 6000 * pause }

test "a consumer's pauses in a mute are steered back, if they stand out from its lateness" (
  seed: u32,
) {
  set_time_limit(120s)
  var rng = random.new(seed), call = any_mute(edit rng, most_ppm: 200)
  lateness = [0ms, 0ms, 2ms, 8ms, 20ms][rng.below(5)]
  call.consumer.lateness = lateness
  call.consumer.delay = pause_each_minute(_, max(4ms, lateness) + rng.below(5) * 1ms)
  expect compare(call).once_paid().shift() <= 48_000.0 * lateness.float_seconds() + 48.0
}

test "a large drift that's expected doesn't shift the delay, whichever clock it's in" (seed: u32) {
  set_time_limit(120s)
  var rng = random.new(seed)
  first = spread(edit rng, 8, 1000)
  end = first + spread(edit rng, 1, 5000)
  var call = Call {
    ..any_mute(edit rng, most_ppm: 45_000),
    settings: wide,
    length: end * 20ms + 30s,
  }

  call.producer.silences = [Stretch { first, end }]
  call.consumer.cover = 530
  expect compare(call).once_paid().shift() <= 24.0
}

test "nor does an early second of silence, or early losses, if it's the consumer that's slow" {
  lost = List.filled_by(30, n => Stretch { first: 10 * n + 17, end: 10 * n + 18 })
  call = Call {
    settings: wide,
    producer: Producer {
      ppm: -12_914.0,
      silences: if each(true, false) { lost } else { [Stretch { first: 38, end: 94 }] },
    },
    consumer: Consumer { ppm: -44_764.0, cover: 530 },
    length: 30s,
    expected_ppm: 33_342.5,
  }

  expect compare(call).shift() <= 24.0
}

fn stretches(bounds: [(Int, Int)]) -> List<Stretch> {
  bounds.map(((first, end)) => Stretch { first, end })
}

test "a backlog drains slowly if a large drift leaves the ratio little room" {
  expect_steered_back(Call {
    producer: Producer { ppm: 189.0, silences: stretches([(7, 9307), (9683, 10_280)]) },
    consumer: Consumer { ppm: -402.0, missed: Stretch { first: 19_334, end: 19_337 }, cover: 9322 },
    length: 325_600ms,
    expected_ppm: 503.0,
  })
}

test "expecting too much of a slight drift leaves repeats owed, where there would be drops" {
  call = Call {
    producer: Producer { ppm: 10.0, silences: stretches([(150, 15_000)]) },
    consumer: Consumer { is_scheduled: true },
    length: 7m,
    expected_ppm: 30.0,
  }

  expect 96.0 < compare(call).since(6m).shift() <= F64(2 * (4800 / 64 + 1))
  expect_steered_back(call)
}

test "a backlog drains later from a ratio that a wrong expected drift has held back" {
  call = Call {
    producer: Producer { ppm: -171.0, silences: stretches([(31, 185), (195, 426), (427, 434)]) },
    consumer: Consumer { ppm: 165.0, missed: Stretch { first: 1264, end: 1268 } },
    length: 2m,
    expected_ppm: -687.0,
  }

  expect_steered_back(call)

  // It takes both the backlog and the error.
  expect compare(Call { ..call, expected_ppm: -336.0 }).unexplained_shift() <= 24.0
  expect compare(Call { ..call, consumer: Consumer { ppm: 165.0 } }).unexplained_shift() <= 24.0
}

test "one missed read before the consumer is measured is noticed, whatever is expected" {
  call = Call {
    producer: Producer { ppm: 312.0, silences: stretches([(12, 408), (411, 2644)]) },
    consumer: Consumer { ppm: 312.0, missed: Stretch { first: 280, end: 281 } },
    length: 3m,
    expected_ppm: each(none, 0.0),
  }

  expect compare(call).shift() <= 24.0
  expect_steered_back(call)
}

test "a schedule's backlog drains as it would with every block, apart from the slips that it owes" {
  expect_steered_back(Call {
    producer: Producer { ppm: -298.0, silences: stretches([(6, 990)]) },
    consumer: Consumer { ppm: 195.0, missed: Stretch { first: 540, end: 542 }, is_scheduled: true },
    length: 140s,
    expected_ppm: -493.0,
  })
}

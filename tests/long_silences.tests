// Chosen calls with long silences, each beside a matcher that gets every block. any_silences.tests
// draws them at random.

import ./allowances {
  coarse_clock_shift, expect_slight, lateness_ratio_error, lateness_shift, ripple_shift,
  slight_shift,
}
import ./call { Call, Consumer, Producer, Stretch, listed, wide }
import ./comparison { Pair, compare }

// The producer doesn't send the blocks from `first` up to `end`.
fn mute(first: Int, end: Int, cover: Size = 482) -> Call {
  Call { producer: Producer { silences: [Stretch { first, end }] }, consumer: Consumer { cover } }
}

// It mutes for five minutes, before there's an estimate.
fn early_mute(expected_ppm: F64?, is_scheduled: Bool = false) -> Call {
  Call { ..mute(150, 15_000), consumer: Consumer { is_scheduled }, expected_ppm }
}

// After the first minute, there are two seconds of talk in every two minutes.
fn listener(cover: Size) -> Call {
  later = List.filled_by(9, n => Stretch { first: 6000 * n + 6100, end: 6000 * n + 12_000 })
  producer = Producer { silences: [Stretch { first: 3000, end: 6000 }] + later }
  Call { producer, consumer: Consumer { cover }, length: 20m }
}

// Its timestamps are rounded down to 10 ms, and the jitter is set to match.
fn on_coarse_clock(take call: Call, producer_ppm: F64, consumer_ppm: F64) -> Call {
  call.settings.jitter = 10ms
  call.resolution = 10ms
  call.producer.ppm = producer_ppm
  call.consumer.ppm = consumer_ppm
  call
}

fn pause_at_one_minute(block: Int) -> Duration {
  if block >= 3000 { 95ms } else { 0s }
}

test "nine minutes of silence after a hello don't shift the delay, for either kind of read" {
  var call = mute(500, 27_000, cover: each(482, 4800))
  call.consumer.is_scheduled = each(false, true)
  expect_slight(compare(call).since(4m))
}

test "the delay and the ratio are steady for someone who mostly listens" {
  expect_slight(compare(listener(each(482, 4800))).since(4m))
}

test "a backlog from just before a silence is steered away, and no further" {
  var call = mute(3250, 18_250, cover: each(482, 4800))
  call.consumer.missed = Stretch { first: 6000, end: 6005 }
  expect_slight(compare(call).since(4m))
}

test "a silence that begins before there's an estimate doesn't shift the delay if clocks agree" {
  var call = mute(150, 27_000, cover: each(482, 4800))
  call.producer.ppm = 0.0
  expect_slight(compare(call).since(4m))
}

test "a drift that isn't known shifts the delay by no more than its error, and is steered back" {
  // 100 ppm of the mute is 1,426 items. The rest is for the blocks before it, and turning around.
  unknown_drift_shift = 1600.0
  comparison = compare(mute(150, 15_000, cover: each(482, 4800)))
  expect comparison.since(4m).shift() <= unknown_drift_shift
  expect_slight(comparison.since(8m))
}

test "a drift that's expected doesn't shift the delay, for either kind of read" {
  expect compare(early_mute(100.0, is_scheduled: each(false, true))).shift() <= slight_shift

  // Without it, the delay shifts by 100 ppm of the five minutes.
  (drift_shift, tolerance) = (1430.0, 10.0)
  expect (compare(early_mute(none)).shift() - drift_shift).abs() <= tolerance
}

test "an expected drift that's off shifts the delay by its error, and is steered back" {
  // That's 40 ppm of the five minutes, give or take 1.6 ms.
  (error_shift, tolerance) = (575.0, 75.0)
  comparison = compare(early_mute(60.0))
  expect (comparison.shift() - error_shift).abs() <= tolerance
  expect_slight(comparison.since(8m))
}

// At 5 s, the consumer hasn't been measured yet.
test "a drift that's given during a silence goes for all of it" {
  var pair = Pair(early_mute(none, is_scheduled: each(false, true)))
  pair.read_until(each(5s, 150s))
  pair.expect_drift(100.0)
  comparison = pair.finish()

  // That's 100 ppm of the 150 s until it's told.
  untold_shift = 720.0
  expect comparison.shift() <= untold_shift + slight_shift
  expect_slight(comparison.since(4m))
}

test "a drift that's given just as a silence ends does no harm" {
  var pair = Pair(early_mute(none))
  pair.read_until(each(299_900ms, 299_970ms))
  pair.expect_drift(each(100.0, -1e6, 1e300))
  comparison = pair.finish()

  // To 100 ppm of the five minutes, a wild drift may add one read before the estimate replaces it.
  (untold_shift, wild_drift_shift) = (1430.0, 480.0)
  expect comparison.shift() <= untold_shift + wild_drift_shift
  expect_slight(comparison.since(8m))
}

test "once there's an estimate, a silent producer goes at that and not at the expected drift" {
  expect_slight(compare(Call { ..listener(482), expected_ppm: -300.0 }).since(4m))
}

test "late blocks hardly shift the delay of someone who mostly listens" {
  var call = Call { ..listener(each(482, 4800)), seed: each(1..=4) }
  call.producer.lateness = 8ms
  settled = compare(call).since(4m)
  expect settled.shift() <= lateness_shift and settled.ratio_error() <= lateness_ratio_error
}

test "with no estimate, a silent producer keeps in step with reads that are too late to measure" {
  var call = mute(each(150, 3000), 27_000)
  call.producer.ppm = each(-500.0, 500.0)
  missed = Stretch { first: 9000, end: each(9000, 9005) }
  call.consumer = Consumer { ppm: call.producer.ppm, lateness: 30ms, missed }
  expect compare(call).since(4m).shift() <= lateness_shift
}

test "a silent producer goes at the expected drift beside reads that are too late to measure" {
  call = Call { ..early_mute(400.0), consumer: Consumer { ppm: -300.0, lateness: 30ms } }
  expect compare(call).since(4m).shift() <= lateness_shift
}

test "one silence's error is steered back in the next, even with just a block between them" {
  silences = List.filled_by(6, n => Stretch { first: 3000 * n + 150, end: 3000 * n + 3149 })
  call = Call { producer: Producer { silences }, length: 6m }

  // Blocks this rare give no estimate for minutes, so each guess is out by 100 ppm of a minute.
  one_silence_shift = 288.0
  expect compare(call).shift() <= one_silence_shift + slight_shift
}

test "a coarse clock shifts the delay by about its resolution, for either kind of read" {
  call = on_coarse_clock(early_mute(99.96, is_scheduled: each(false, true)), 500.0, 400.0)
  expect compare(call).shift() <= coarse_clock_shift
}

// The clock misleads both measurements alike, so the estimate is right.
test "a coarse clock's errors don't add up in a mute that has an estimate either" {
  expect compare(on_coarse_clock(mute(3000, 27_000), 400.0, 400.0)).shift() <= coarse_clock_shift
}

// The lateness is up to 20 ms, from a Lehmer sequence.
test "late reads don't shift the delay by getting the consumer measured wrongly" {
  var call = early_mute(100.0), x = each(115, 181), delays = List<Duration>()
  for _ in 0..=call.reads() {
    x = x * 48_271 % 2_147_483_647
    delays.push(x * 1us % 20ms)
  }

  call.consumer.delay = listed(_, delays)
  expect compare(call).shift() <= lateness_shift
}

test "an early mute doesn't shift the delay of a source at another rate, if that's expected" {
  ppm = each(-81_250.0, 88_435.0)
  var call = Call { ..early_mute(ppm), settings: wide, consumer: Consumer { cover: 530 } }
  call.producer.ppm = ppm
  expect compare(call).shift() <= slight_shift
}

// Even the slower producer has 30 s of blocks.
test "short, frequent silences don't shift the delay at a large drift, in either clock" {
  (producer_ppm, consumer_ppm, expected_ppm) =
    each((-81_250.0, 0.0, -81_250.0), (0.0, -50_000.0, 52_631.579))
  call = Call {
    settings: wide,
    producer: Producer { ppm: producer_ppm, silences: [Stretch { first: 16, end: 20, cycle: 20 }] },
    consumer: Consumer { ppm: consumer_ppm, cover: 530 },
    length: 33s,
    expected_ppm,
  }

  expect compare(call).shift() <= ripple_shift
}

test "a producer's pause just before a mute is one underrun, and doesn't shift the delay" {
  var call = Call { ..mute(3008, 9000), length: 4m }
  call.producer.delay = pause_at_one_minute
  var pair = Pair(call)
  pair.read_until(call.length)
  expect pair.quiet.matcher.underruns == 1 and pair.quiet.matcher.ledger.refused == 0
  expect pair.comparison.shift() <= ripple_shift
}

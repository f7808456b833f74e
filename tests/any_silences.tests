// Calls with long silences that are drawn at random, each beside a matcher that gets every block.
// After those come chosen calls, which keep the corners that drawing has found.

import random
import ratematch { Jitter }
import ./allowances {
  expect_steered_back, expect_steered_back_from_expected, noticed_pause_shift, ripple_shift,
  slight_shift, unpaid_shift,
}
import ./call { Call, Consumer, Producer, Stretch, voice, wide }
import ./comparison { Pair, compare }

// From `least` to `most`, and as often in each decade as in any other.
fn spread(edit rng: random.Rng, least: Int, most: Int) -> Int {
  (F64(least) * (F64(most) / F64(least)).pow(rng.float())).to_int() else panic("it's small")
}

// There are up to three silences, of up to five minutes. The first may begin as soon as reads do.
fn any_call(edit rng: random.Rng) -> Call {
  var silences = List<Stretch>(), end = 5
  for _ in 0..rng.between(1, 3) {
    first = end + spread(edit rng, 1, 3000)
    end = first + if rng.chance(0.5) { rng.between(1, 15_000) } else { spread(edit rng, 1, 15_000) }
    silences.push(Stretch { first, end })
  }

  // A drift that may not be known mustn't add up to more than the buffer has room for.
  most_drift = if silences[0].first > 500 { 500.0 } else { 1000.0 / (960.0 * F64(end)) * 1e6 }
  drift = if rng.chance(0.3) { 0.0 } else { min(most_drift, 500.0) * (2.0 * rng.float() - 1.0) }
  consumer_ppm = F64(rng.between(-450, 450))

  // The consumer may miss some reads just before a silence, or during it.
  missed = max(2 * silences[rng.below(silences.size)].first + rng.between(-600, 600), 20)
  Call {
    producer: Producer { ppm: consumer_ppm + drift, silences },
    consumer: Consumer {
      ppm: consumer_ppm,
      cover: if rng.chance(0.5) { 482 } else { rng.between(482, 9600) },
      missed: Stretch { first: missed, end: missed + rng.below(5) },
      is_scheduled: rng.chance(0.5),
    },
    length: end * 20ms + 2m,
    seed: rng.below(1 << 32),
  }
}

// A mute of up to ten minutes, from before there's an estimate, with the right drift expected.
fn any_mute(edit rng: random.Rng, most_ppm: Int = 450) -> Call {
  producer_ppm = F64(rng.between(-most_ppm, most_ppm))
  consumer_ppm = F64(rng.between(-most_ppm, most_ppm))
  end = rng.between(1000, 30_000)
  call = Call {
    producer: Producer {
      ppm: producer_ppm,
      silences: [Stretch { first: rng.between(20, 250), end }],
    },
    consumer: Consumer { ppm: consumer_ppm, is_scheduled: rng.chance(0.5) },
    length: end * 20ms + 1s,
    seed: rng.below(1 << 32),
  }

  Call { ..call, expected_ppm: call.drift_ppm() }
}

// The first is at 20 s.
fn pause_each_minute(read: Int, pause: Duration) -> Duration { (read + 4000) / 6000 * pause }

fn stretches(bounds: [(Int, Int)]) -> List<Stretch> {
  bounds.map(((first, end)) => Stretch { first, end })
}

test "no covered silence shifts the delay by more than the error in the drift" (seed: u32) {
  set_time_limit(120s)
  var rng = random.new(seed)
  expect_steered_back(any_call(edit rng))
}

test "nor does one with an expected drift" (seed: u32) {
  set_time_limit(120s)
  var rng = random.new(seed), call = any_call(edit rng)

  // The drift that was drawn becomes the error in the expected one, so there's still room for it.
  error = call.producer.ppm - call.consumer.ppm
  drift = F64(rng.between(-500, 500))
  call.producer.ppm = call.consumer.ppm + drift
  call.expected_ppm = drift - error
  expect_steered_back_from_expected(call)
}

test "errors in the timestamps don't add up, however long the mute" (seed: u32) {
  set_time_limit(120s)
  var rng = random.new(seed), call = any_mute(edit rng)
  if rng.chance(0.5) {
    call.consumer.lateness = rng.between(1, 30) * 1ms
  } else {
    resolutions: [Jitter; 5] = [1ms, 2ms, 5ms, 10ms, 15_625us]
    call.settings.jitter = resolutions[rng.below(5)]
    call.resolution = call.settings.jitter
  }

  // A coarse clock could put off the estimate of the matcher that gets every block.
  var pair = Pair(call)
  pair.whole.call.resolution = 1us

  // Each stream's timestamps may be off by the resolution.
  most = voice.rate * (call.consumer.lateness + 2 * call.resolution).float_seconds()
  expect pair.finish().once_paid().shift() <= most + ripple_shift
}

test "a consumer's pauses in a mute are steered back, if they stand out from its lateness" (
  seed: u32,
) {
  set_time_limit(120s)
  var rng = random.new(seed), call = any_mute(edit rng, most_ppm: 200)
  lateness = [0ms, 0ms, 2ms, 8ms, 20ms][rng.below(5)]
  call.consumer.lateness = lateness
  call.consumer.delay = pause_each_minute(_, max(4ms, lateness) + rng.below(5) * 1ms)
  expect compare(call).once_paid().shift()
    <= voice.rate * lateness.float_seconds() + noticed_pause_shift
}

test "a large drift that's expected doesn't shift the delay, whichever clock it's in" (seed: u32) {
  set_time_limit(120s)
  var rng = random.new(seed)
  first = spread(edit rng, 8, 1000)
  end = first + spread(edit rng, 1, 5000)
  var call = Call {
    ..any_mute(edit rng, most_ppm: 45_000),
    settings: wide,
    length: end * 20ms + 30s,
  }

  call.producer.silences = [Stretch { first, end }]
  call.consumer.cover = 530
  expect compare(call).once_paid().shift() <= ripple_shift
}

test "nor does an early second of silence, or early losses, if it's the consumer that's slow" {
  lost = List.filled_by(30, n => Stretch { first: 10 * n + 17, end: 10 * n + 18 })
  call = Call {
    settings: wide,
    producer: Producer {
      ppm: -12_914.0,
      silences: if each(true, false) { lost } else { [Stretch { first: 38, end: 94 }] },
    },
    consumer: Consumer { ppm: -44_764.0, cover: 530 },
    length: 30s,
    expected_ppm: 33_342.5,
  }

  expect compare(call).shift() <= ripple_shift
}

test "a backlog drains slowly if a large drift leaves the ratio little room" {
  expect_steered_back_from_expected(Call {
    producer: Producer { ppm: 189.0, silences: stretches([(7, 9307), (9683, 10_280)]) },
    consumer: Consumer { ppm: -402.0, missed: Stretch { first: 19_334, end: 19_337 }, cover: 9322 },
    length: 325_600ms,
    expected_ppm: 503.0,
  })
}

test "expecting too much of a slight drift leaves repeats owed, where there would be drops" {
  call = Call {
    producer: Producer { ppm: 10.0, silences: stretches([(150, 15_000)]) },
    consumer: Consumer { is_scheduled: true },
    length: 7m,
    expected_ppm: 30.0,
  }

  expect slight_shift < compare(call).since(6m).shift() <= unpaid_shift
  expect_steered_back_from_expected(call)
}

test "a backlog drains later from a ratio that a wrong expected drift has held back" {
  call = Call {
    producer: Producer { ppm: -171.0, silences: stretches([(31, 185), (195, 426), (427, 434)]) },
    consumer: Consumer { ppm: 165.0, missed: Stretch { first: 1264, end: 1268 } },
    length: 2m,
    expected_ppm: -687.0,
  }

  expect_steered_back_from_expected(call)

  // It takes both the backlog and the error.
  expect compare(Call { ..call, expected_ppm: -336.0 }).unexplained_shift() <= ripple_shift
  expect compare(Call { ..call, consumer: Consumer { ppm: 165.0 } }).unexplained_shift()
    <= ripple_shift
}

test "one missed read before the consumer is measured is noticed, whatever is expected" {
  call = Call {
    producer: Producer { ppm: 312.0, silences: stretches([(12, 408), (411, 2644)]) },
    consumer: Consumer { ppm: 312.0, missed: Stretch { first: 280, end: 281 } },
    length: 3m,
    expected_ppm: each(none, 0.0),
  }

  expect compare(call).shift() <= ripple_shift
  expect_steered_back_from_expected(call)
}

test "a schedule's backlog drains as it would with every block, apart from the slips that it owes" {
  expect_steered_back_from_expected(Call {
    producer: Producer { ppm: -298.0, silences: stretches([(6, 990)]) },
    consumer: Consumer { ppm: 195.0, missed: Stretch { first: 540, end: 542 }, is_scheduled: true },
    length: 140s,
    expected_ppm: -493.0,
  })
}

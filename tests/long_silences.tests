// Covers for long silences, beside a matcher that gets every block.

import random
import ratematch { Jitter, Matcher, Settings }
import ./call { on_clock, voice }

// The blocks or reads from `first` up to `end`. They're counted from 0.
data Stretch { first: Int, end: Int }

fn Stretch.has(self, n: Int) -> Bool { @first <= n < @end }

// A producer of 20 ms blocks, and a consumer that covers and then reads every 10 ms, from 5 ms.
data Call {
  silences: List<Stretch>,
  cover: Size,
  settings: Settings = voice,
  length: Duration = 10m,
  producer_ppm: F64 = 100.0,
  consumer_ppm: F64 = 0.0,
  missed_reads: Stretch = Stretch { first: 0, end: 0 },
  // The consumer pauses for this long in each minute, from 20 s on.
  pause: Duration = 0s,
  // Each block is late by up to this.
  lateness: Duration = 0s,
  // And each read by up to this.
  read_lateness: Duration = 0s,
  // With this, the reads' lateness is the Lehmer sequence that follows it.
  lehmer: Int? = none,
  // Every timestamp is rounded down to this.
  resolution: Duration = 1us,
  // Or to this for the matcher that gets every block, whose estimate a coarse clock can put off.
  whole_resolution: Duration? = none,
  // Reads are of whole items, and any of them may slip.
  is_scheduled: Bool = false,
  // The drift that both matchers are told to expect, and how many reads are due before that.
  expected_ppm: F64? = none,
  told_after: Int = 0,
  seed: Int = 1,
}

// The furthest that the delay was from that with every block, and the ratio from the true drift.
data Shift {
  items: Int = 0,
  ppm: F64 = 0.0,
  // The most items, at any time in the call, that the error in the drift so far doesn't explain.
  unexplained: F64 = 0.0,
  // `items` and `unexplained`, had both matchers made the slips that they owe.
  items_once_paid: F64 = 0.0,
  unexplained_once_paid: F64 = 0.0,
}

fn Shift.expect_slight(self) { expect @items <= 96 and @ppm <= 25.0 }

// Returns the shift after the reads from a time on. No item may be lost on the way.
fn Call.shift(self, from: Duration) -> Shift {
  var quiet = Matcher(@settings), whole = Matcher(@settings), rng = random.new(@seed)
  var shift = Shift {}, block = 0, next_write = 0s, at = 0s, error = 0.0
  drift_ppm = ((1e6 + @producer_ppm) / (1e6 + @consumer_ppm) - 1.0) * 1e6
  var told_ppm = 0.0, lehmer = @lehmer
  whole_resolution = @whole_resolution else @resolution
  for tick in 0..@length.ms() / 10 {
    if tick == @told_after and @expected_ppm is some(ppm) {
      quiet.expect_drift(ppm)
      whole.expect_drift(ppm)
      told_ppm = ppm
    }

    due = on_clock(tick * 10ms + 5ms, @consumer_ppm) + (tick + 4000) / 6000 * @pause
    lehmer = lehmer.map(x => x * 48_271 % 2_147_483_647)
    scattered = @read_lateness * rng.below(1001) / 1000
    at = max(at, due + (lehmer.map(x => x * 1us % @read_lateness) else scattered))
    while next_write <= at {
      _ = whole.write_numbered(rounded(next_write, whole_resolution), 960, position: 960 * block)
      if not @silences.any(silence => silence.has(block)) {
        _ = quiet.write_numbered(rounded(next_write, @resolution), 960, position: 960 * block)
      }

      block += 1
      next_write = on_clock(block * 20ms, @producer_ppm) + @lateness * rng.below(1001) / 1000
    }

    if @missed_reads.has(tick) { continue }

    // The other matcher knows better during a silence, and once it has an estimate.
    if @silences.any(silence => silence.has(block)) or whole.drift_ppm() is not none {
      error += ((quiet.drift_ppm() else told_ppm) - drift_ppm).abs() / 1e6 * 480.0
    }

    extra_delay =
      @read(edit whole, rounded(at, whole_resolution)) - @read(edit quiet, rounded(at, @resolution))
    shift.unexplained = max(shift.unexplained, F64(extra_delay.abs()) - error)
    once_paid = (F64(extra_delay) - quiet.slips_owed() + whole.slips_owed()).abs()
    shift.unexplained_once_paid = max(shift.unexplained_once_paid, once_paid - error)
    if at < from { continue }
    shift.items = max(shift.items, extra_delay.abs())
    shift.items_once_paid = max(shift.items_once_paid, once_paid)
    shift.ppm = max(shift.ppm, ((F64(quiet.ratio) - 1.0) * 1e6 - drift_ppm).abs())
  }

  expect quiet.ledger.refused == 0 and quiet.ledger.skipped == 0 and quiet.underruns == 0
  shift
}

// Returns how many items have ever left the buffer.
fn Call.read(self, edit matcher: Matcher, at: Duration) -> Int {
  _ = matcher.cover_to(@cover)
  if @is_scheduled {
    _ = matcher.schedule(at, 480, (_, _) => true)
  } else {
    _ = matcher.convert(at, 480, lookahead: 1)
  }

  matcher.ledger.written - matcher.ledger.buffered
}

fn rounded(at: Duration, resolution: Duration) -> Duration { at - at % resolution }

// After the first minute, there are two seconds of talk in every two minutes.
fn listener(cover: Size) -> Call {
  later = List.filled_by(9, n => Stretch { first: 6000 * n + 6100, end: 6000 * n + 12_000 })
  Call { silences: [Stretch { first: 3000, end: 6000 }] + later, cover, length: 20m }
}

test "nine minutes of silence after a hello don't shift the delay, for either kind of read" {
  silences = [Stretch { first: 500, end: 27_000 }]
  call = Call { silences, cover: each(482, 4800), is_scheduled: each(false, true) }
  call.shift(from: 4m).expect_slight()
}

test "the delay and the ratio are steady for someone who mostly listens" {
  listener(each(482, 4800)).shift(from: 4m).expect_slight()
}

test "a backlog from just before a silence is steered away, and no further" {
  silences = [Stretch { first: 3250, end: 18_250 }]
  call = Call { silences, cover: each(482, 4800), missed_reads: Stretch { first: 6000, end: 6005 } }
  call.shift(from: 4m).expect_slight()
}

test "a silence that begins before there's an estimate doesn't shift the delay if clocks agree" {
  silences = [Stretch { first: 150, end: 27_000 }]
  Call { silences, cover: each(482, 4800), producer_ppm: 0.0 }.shift(from: 4m).expect_slight()
}

test "a drift that isn't known shifts the delay by no more than its error, and is steered back" {
  call = Call { silences: [Stretch { first: 150, end: 15_000 }], cover: each(482, 4800) }
  expect call.shift(from: 4m).items <= 1600
  call.shift(from: 8m).expect_slight()
}

// The producer mutes for five minutes, before there's an estimate.
fn early_mute(expected_ppm: F64?) -> Call {
  Call { silences: [Stretch { first: 150, end: 15_000 }], cover: 482, expected_ppm }
}

test "a drift that's expected doesn't shift the delay, for either kind of read" {
  expect Call { ..early_mute(100.0), is_scheduled: each(false, true) }.shift(from: 0s).items <= 96
  expect 1420 <= early_mute(none).shift(from: 0s).items <= 1440
}

test "an expected drift that's off shifts the delay by its error, and is steered back" {
  expect 500 <= early_mute(60.0).shift(from: 0s).items <= 650
  early_mute(60.0).shift(from: 8m).expect_slight()
}

// That's at 5 s, before the consumer has been measured, or at 150 s.
test "a drift that's given during a silence goes for all of it" {
  call = Call {
    ..early_mute(100.0),
    told_after: each(500, 15_000),
    is_scheduled: each(false, true),
  }

  expect call.shift(from: 0s).items <= 720 + 96
  call.shift(from: 4m).expect_slight()
}

test "a drift that's given just as a silence ends does no harm" {
  call = Call { ..early_mute(each(100.0, -1e6, 1e300)), told_after: each(29_990, 29_997) }
  expect call.shift(from: 0s).items <= 1430 + 480
  call.shift(from: 8m).expect_slight()
}

test "once there's an estimate, a silent producer goes at that and not at the expected drift" {
  Call { ..listener(482), expected_ppm: -300.0 }.shift(from: 4m).expect_slight()
}

test "late blocks hardly shift the delay of someone who mostly listens" {
  call = Call { ..listener(each(482, 4800)), lateness: 8ms, seed: each(1..=4) }
  shift = call.shift(from: 4m)
  expect shift.items <= 480 and shift.ppm <= 400.0
}

// From `least` to `most`, and as often in each decade as in any other.
fn spread(edit rng: random.Rng, least: Int, most: Int) -> Int {
  (F64(least) * (F64(most) / F64(least)).pow(rng.float())).to_int() else panic("it's small")
}

// There are up to three silences, of up to five minutes. The first may begin as soon as reads do.
fn any_call(edit rng: random.Rng) -> Call {
  var silences = List<Stretch>(), end = 5
  for _ in 0..rng.between(1, 3) {
    first = end + spread(edit rng, 1, 3000)
    end = first + if rng.chance(0.5) { rng.between(1, 15_000) } else { spread(edit rng, 1, 15_000) }
    silences.push(Stretch { first, end })
  }

  // A drift that may not be known mustn't add up to more than the buffer has room for.
  most_drift = if silences[0].first > 500 { 500.0 } else { 1000.0 / (960.0 * F64(end)) * 1e6 }
  drift = if rng.chance(0.3) { 0.0 } else { min(most_drift, 500.0) * (2.0 * rng.float() - 1.0) }
  consumer_ppm = F64(rng.between(-450, 450))

  // The consumer may miss some reads just before a silence, or during it.
  missed = max(2 * silences[rng.below(silences.size)].first + rng.between(-600, 600), 20)
  Call {
    silences,
    cover: if rng.chance(0.5) { 482 } else { rng.between(482, 9600) },
    length: end * 20ms + 2m,
    producer_ppm: consumer_ppm + drift,
    consumer_ppm,
    missed_reads: Stretch { first: missed, end: missed + rng.below(5) },
    is_scheduled: rng.chance(0.5),
    seed: rng.below(1 << 32),
  }
}

test "no covered silence shifts the delay by more than the error in the drift" (seed: u32) {
  set_time_limit(120s)
  var rng = random.new(seed)
  call = any_call(edit rng)
  shift = call.shift(from: call.length - 10s)

  // A backlog may drain a little sooner or later than with every block: for a schedule, since the
  // blocks' sawtooth lets it slip earlier, and in the first 7 s, since the consumer isn't measured.
  missed = call.missed_reads
  is_rough = missed.end > missed.first and (call.is_scheduled or missed.first < 700)
  expect shift.unexplained <= if is_rough { 240.0 } else { 96.0 }
  shift.expect_slight()
}

test "nor does one with an expected drift" (seed: u32) {
  set_time_limit(120s)
  var rng = random.new(seed), call = any_call(edit rng)

  // The drift that was drawn becomes the error in the expected one, so there's still room for it.
  error = call.producer_ppm - call.consumer_ppm
  drift = F64(rng.between(-500, 500))
  call.producer_ppm = call.consumer_ppm + drift
  call.expected_ppm = drift - error
  call.expect_steered_back()
}

test "a backlog drains slowly if a large drift leaves the ratio little room" {
  Call {
    silences: [Stretch { first: 7, end: 9307 }, Stretch { first: 9683, end: 10_280 }],
    cover: 9322,
    length: 325_600ms,
    producer_ppm: 189.0,
    consumer_ppm: -402.0,
    missed_reads: Stretch { first: 19_334, end: 19_337 },
    expected_ppm: 503.0,
  }.expect_steered_back()
}

test "expecting too much of a slight drift leaves repeats owed, where there would be drops" {
  call = Call { ..early_mute(30.0), producer_ppm: 10.0, length: 7m, is_scheduled: true }
  expect 96 < call.shift(from: 6m).items <= 2 * (4800 / 64 + 1)
  call.expect_steered_back()
}

test "a backlog drains later from a ratio that a wrong expected drift has held back" {
  call = Call {
    silences: [(31, 185), (195, 426), (427, 434)].map(((first, end)) => Stretch { first, end }),
    cover: 482,
    length: 2m,
    producer_ppm: -171.0,
    consumer_ppm: 165.0,
    missed_reads: Stretch { first: 1264, end: 1268 },
    expected_ppm: -687.0,
  }

  call.expect_steered_back()

  // It takes both the backlog and the error.
  expect Call { ..call, expected_ppm: -336.0 }.shift(from: 0s).unexplained <= 24.0
  expect Call { ..call, missed_reads: Stretch { first: 0, end: 0 } }.shift(from: 0s).unexplained
    <= 24.0
}

test "one missed read before the consumer is measured is noticed, whatever is expected" {
  call = Call {
    silences: [Stretch { first: 12, end: 408 }, Stretch { first: 411, end: 2644 }],
    cover: 482,
    length: 3m,
    producer_ppm: 312.0,
    consumer_ppm: 312.0,
    missed_reads: Stretch { first: 280, end: 281 },
    expected_ppm: each(none, 0.0),
  }

  expect call.shift(from: 0s).items <= 24
  call.expect_steered_back()
}

test "a schedule's backlog drains as it would with every block, apart from the slips that it owes" {
  Call {
    silences: [Stretch { first: 6, end: 990 }],
    cover: 482,
    length: 140s,
    producer_ppm: -298.0,
    consumer_ppm: 195.0,
    missed_reads: Stretch { first: 540, end: 542 },
    is_scheduled: true,
    expected_ppm: -493.0,
  }.expect_steered_back()
}

fn Call.expect_steered_back(self) {
  // A backlog takes longer to drain on top of a large drift.
  shift = Call { ..self, length: @length + 2m }.shift(from: @length + 110s)

  // Beside the allowance above, a wrong drift sets the two ratios apart, for as long as a backlog
  // moves both at their limit. That's up to 20 s, from one end of their range to the other.
  missed = @missed_reads.end - @missed_reads.first
  is_early = @missed_reads.first < 700
  error = (@producer_ppm - @consumer_ppm - (@expected_ppm else 0.0)).abs() / 1e6
  var most = if missed > 0 and is_early { 240.0 } else { 96.0 }
  if missed > 0 { most += error * 48_000.0 * 20.0 }
  expect shift.unexplained_once_paid <= most

  // With every block, their sawtooth lets a schedule slip up to half a block sooner.
  expect shift.unexplained <= most + if @is_scheduled { 480.0 } else { 0.0 }

  // Each matcher may leave a 64th of the target owed, in either direction.
  expect shift.items <= 2 * (4800 / 64 + 1) and shift.items_once_paid <= 24.0 and shift.ppm <= 25.0
}

test "with no estimate, a silent producer keeps in step with reads that are too late to measure" {
  ppm = each(-500.0, 500.0)
  call = Call {
    silences: [Stretch { first: each(150, 3000), end: 27_000 }],
    cover: 482,
    producer_ppm: ppm,
    consumer_ppm: ppm,
    read_lateness: 30ms,
    missed_reads: Stretch { first: 9000, end: each(9000, 9005) },
  }

  expect call.shift(from: 4m).items <= 480
}

test "a silent producer goes at the expected drift beside reads that are too late to measure" {
  call = Call { ..early_mute(400.0), producer_ppm: 100.0, consumer_ppm: -300.0 }
  expect Call { ..call, read_lateness: 30ms }.shift(from: 4m).items <= 480
}

// Blocks this rare give no estimate for minutes, so each silence's guess is 288 items out.
test "one silence's error is steered back in the next, even with just a block between them" {
  silences = List.filled_by(6, n => Stretch { first: 3000 * n + 150, end: 3000 * n + 3149 })
  expect Call { silences, cover: 482, length: 6m }.shift(from: 0s).items <= 288 + 96
}

test "a coarse clock shifts the delay by about its resolution, for either kind of read" {
  call = Call {
    ..early_mute(99.96),
    settings: Settings { ..voice, jitter: 10ms },
    producer_ppm: 500.0,
    consumer_ppm: 400.0,
    resolution: 10ms,
    is_scheduled: each(false, true),
  }

  expect call.shift(from: 0s).items <= 600
}

test "late reads don't shift the delay by getting the consumer measured wrongly" {
  call = Call { ..early_mute(100.0), read_lateness: 20ms, lehmer: each(115, 181) }
  expect call.shift(from: 0s).items <= 480
}

// A mute of up to ten minutes, from before there's an estimate, with the right drift expected.
fn any_mute(edit rng: random.Rng, most_ppm: Int = 450) -> Call {
  producer_ppm = F64(rng.between(-most_ppm, most_ppm))
  consumer_ppm = F64(rng.between(-most_ppm, most_ppm))
  end = rng.between(1000, 30_000)
  Call {
    silences: [Stretch { first: rng.between(20, 250), end }],
    cover: 482,
    length: end * 20ms + 1s,
    producer_ppm,
    consumer_ppm,
    is_scheduled: rng.chance(0.5),
    expected_ppm: ((1e6 + producer_ppm) / (1e6 + consumer_ppm) - 1.0) * 1e6,
    seed: rng.below(1 << 32),
  }
}

test "errors in the timestamps don't add up, however long the mute" (seed: u32) {
  set_time_limit(120s)
  var rng = random.new(seed), call = any_mute(edit rng)
  if rng.chance(0.5) {
    call.read_lateness = rng.between(1, 30) * 1ms
  } else {
    resolutions: [Jitter; 5] = [1ms, 2ms, 5ms, 10ms, 15_625us]
    call.settings.jitter = resolutions[rng.below(5)]
    call.resolution = call.settings.jitter
    call.whole_resolution = 1us
  }

  // Each stream's timestamps may be off by the resolution.
  most = 48_000.0 * (call.read_lateness + 2 * call.resolution).float_seconds()
  expect call.shift(from: 0s).items_once_paid <= most + 24.0
}

test "a consumer's pauses in a mute are steered back, if they stand out from its lateness" (
  seed: u32,
) {
  set_time_limit(120s)
  var rng = random.new(seed), call = any_mute(edit rng, most_ppm: 200)
  call.read_lateness = [0ms, 0ms, 2ms, 8ms, 20ms][rng.below(5)]
  call.pause = max(4ms, call.read_lateness) + rng.below(5) * 1ms
  expect call.shift(from: 0s).items_once_paid
    <= 48_000.0 * call.read_lateness.float_seconds() + 48.0
}

// The clock misleads both measurements alike, so the estimate is right.
test "a coarse clock's errors don't add up in a mute that has an estimate either" {
  call = Call {
    silences: [Stretch { first: 3000, end: 27_000 }],
    cover: 482,
    settings: Settings { ..voice, jitter: 10ms },
    producer_ppm: 400.0,
    consumer_ppm: 400.0,
    resolution: 10ms,
  }

  expect call.shift(from: 0s).items <= 600
}

const wide = Settings { ..voice, max_trim: 100_000 }

test "an early mute doesn't shift the delay of a source at another rate, if that's expected" {
  ppm = each(-81_250.0, 88_435.0)
  call = Call { ..early_mute(ppm), settings: wide, cover: 530, producer_ppm: ppm }
  expect call.shift(from: 0s).items <= 96
}

test "a large drift that's expected doesn't shift the delay, whichever clock it's in" (seed: u32) {
  set_time_limit(120s)
  var rng = random.new(seed)
  first = spread(edit rng, 8, 1000)
  end = first + spread(edit rng, 1, 5000)
  call = Call {
    ..any_mute(edit rng, most_ppm: 45_000),
    settings: wide,
    silences: [Stretch { first, end }],
    cover: 530,
    length: end * 20ms + 30s,
  }

  expect call.shift(from: 0s).items_once_paid <= 24.0
}

test "nor does an early second of silence, or early losses, if it's the consumer that's slow" {
  lost = List.filled_by(30, n => Stretch { first: 10 * n + 17, end: 10 * n + 18 })
  call = Call {
    silences: if each(true, false) { lost } else { [Stretch { first: 38, end: 94 }] },
    settings: wide,
    cover: 530,
    length: 30s,
    producer_ppm: -12_914.0,
    consumer_ppm: -44_764.0,
    expected_ppm: 33_342.5,
  }

  expect call.shift(from: 0s).items <= 24
}

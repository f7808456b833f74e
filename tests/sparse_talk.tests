// The drift of a producer that doesn't send its silences, and may pause during them.

import random
import ratematch { Jitter, Matcher, Settings }
import ./call { Call, Producer, Receiver, Stretch, on_clock, voice }

fn pause_in_each(block: Int, cycle: Int, pause: Duration) -> Duration { block / cycle * pause }

// It sends the first `talk` blocks of each `cycle`, and pauses before each. Returns the time of the
// first estimate. They all have to be right.
fn first_estimate(talk: Int, cycle: Int, pause: Duration) -> Duration? {
  silences = [Stretch { first: talk, end: cycle, cycle }]
  call = Call { producer: Producer { silences, delay: pause_in_each(_, cycle, pause) } }
  var receiver = Receiver(call), first: Duration? = none
  for _ in 0..call.blocks() {
    at = receiver.next_write
    if receiver.write() is none { continue }
    ppm = receiver.matcher.drift_ppm() else continue
    expect ppm.is_near(100.0, 5.0)
    first = first else at
  }

  first
}

test "pauses in the silences of someone who seldom talks aren't drift" {
  (cycle, pause) = each((1500, 20ms), (500, 5ms))
  _ = first_estimate(talk: 50, cycle, pause)
}

test "ordinary talk gets an estimate, with or without pauses in its silences" {
  expect first_estimate(talk: 250, cycle: 500, pause: each(0ms, 20ms)) is some(at) and at < 20s
}

test "a gap of over half a second is only measured across if the talk before it was as long" {
  (talk, longest_gap) = each((1, 25), (41, 40))
  expect first_estimate(talk, cycle: talk + longest_gap, pause: 0s) is not none
  expect first_estimate(talk, cycle: talk + longest_gap + 1, pause: 0s) is none
}

// Each gap is 580 ms.
test "a gap that's under twice the jitter is measured across, however short the talk" {
  producer = Producer { silences: [Stretch { first: 1, end: 30, cycle: 30 }] }
  var tolerant = Receiver(Call { producer, settings: Settings { ..voice, jitter: 300ms } })
  while tolerant.matcher.drift_ppm() is none and tolerant.now() < 10s { tolerant.read() }
  expect tolerant.matcher.drift_ppm() is some(ppm) and ppm.is_near(100.0, 1.0)

  // A reading never goes back to none, so there hasn't been one.
  var strict = Receiver(Call { producer })
  strict.read_until(2m)
  expect strict.matcher.drift_ppm() is none
}

// An item lasts a millisecond, and timestamps are exact.
data Talker { settings: Settings, block: Size, ppm: F64, pause: Duration }

fn any_talker(edit rng: random.Rng) -> Talker {
  jitters: [Jitter; 5] = [200us, 2ms, 2ms, 15ms, 800ms]
  settings = Settings {
    rate: 1000.0,
    target: 8000,
    capacity: 16_000,
    max_trim: if rng.chance(0.7) { 1000 } else { 50_000 },
    jitter: jitters[rng.below(5)],
    response_time: [2s, 10s, 10s, 17s, 60s, 300s][rng.below(6)],
    longest_gap: 1_000_000,
  }

  Talker {
    settings,
    block: rng.between(20, [20, 100, 1000, 4000][rng.below(4)]),
    ppm: F64(rng.between(-900, 900)),
    pause: settings.jitter * [0, 2, 2, 3, 10][rng.below(5)],
  }
}

// It sends `talk` blocks and leaves out `gap` in turn, and pauses in every `nth` gap. Returns
// whether it gets an estimate. They all have to be right.
fn Talker.is_measured(self, talk: Int, gap: Int, nth: Int = 1) -> Bool {
  var matcher = Matcher(@settings)
  response = @settings.response_time else panic("it was drawn")
  for n in 0..response.ms() / 100 { _ = matcher.convert(n * 100ms, 100) }
  for sent in 0..max(3 * response.ms() / @block, 30 * talk * nth) {
    n = sent + sent / talk * gap
    at = on_clock(n * @block * 1ms, @ppm) + sent / talk / nth * @pause
    _ = matcher.write_numbered(at, @block, position: n * @block)
    if matcher.drift_ppm() is some(ppm) { expect ppm.is_near(@ppm, 5.0) }
  }

  matcher.drift_ppm() is not none
}

test "no pause among missing items is drift, however short the talk or the gaps" (seed: u32) {
  var rng = random.new(seed)
  for _ in 0..10 {
    talker = any_talker(edit rng)
    talk = rng.between(1, [300, 3000, 10_000][rng.below(3)]).ceil_div(talker.block)
    gap = rng.between(1, [1000, 3000, 100_000][rng.below(3)]).ceil_div(talker.block)

    // Pauses in most seconds, or between most reports, would be a stutter.
    nth = max(2000 / ((talk + gap) * talker.block), 2 / talk) + 1
    is_measured = talker.is_measured(talk, gap, nth)
    if talk >= 3 and talk * talker.block >= 3000 { expect is_measured }
  }
}

test "a stream that loses a block or half a second at a time gets an estimate" (seed: u32) {
  var rng = random.new(seed)
  talker = Talker { ..any_talker(edit rng), pause: 0s }
  talk = rng.between(if talker.block <= 500 { 1 } else { 2 }, 10)
  expect talker.is_measured(talk, gap: rng.between(1, max(500 / talker.block, 1)))
}

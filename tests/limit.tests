// README.md's limit for pauses among late reports, on streams that are drawn from inside it. Each
// number is often at the edge of the limit.

import random
import ratematch { Jitter, Settings, Trim }
import ./rig { Pattern, Rig, Side, Stream }

// Half of the time it's `edge`, and otherwise up to `most` times that.
fn from(edit rng: random.Rng, edge: Duration, most: Int) -> Duration {
  if rng.chance(0.5) { edge } else { rng.between(edge.micros(), most * edge.micros()) * 1us }
}

fn up_to(edit rng: random.Rng, edge: Duration) -> Duration {
  if rng.chance(0.5) { edge } else { rng.between(0, edge.micros()) * 1us }
}

// An item lasts a millisecond, and blocks last from 20 ms to 4 s.
fn any_rig(edit rng: random.Rng) -> Rig {
  block = rng.between(20, [100, 500, 1200, 4000][rng.below(4)])
  jitters: [Jitter; 4] = [200us, 2ms, 2ms, 15ms]
  (max_trim, most_ppm): (Trim, Int) = if rng.chance(0.7) { (1000, 950) } else { (50_000, 47_000) }
  settings = Settings {
    rate: 1000.0,
    target: 2 * block,
    capacity: 4 * block,
    max_trim,
    jitter: jitters[rng.below(4)],
    response_time: from(edit rng, max(10s, 100 * block * 1ms), most: 5),
  }

  ppm = F64(if rng.chance(0.7) { rng.between(-950, 950) } else { rng.between(-most_ppm, most_ppm) })
  Rig(settings, Stream { block, ppm }, Stream { block, ppm }, seed: rng.below(1 << 32))
}

// One stream is late, and pauses after each run of at least `least_run` and three blocks.
fn expect_no_false_drift(
  edit rng: random.Rng,
  edit rig: Rig,
  pause: Duration,
  least_run: Duration,
  lateness: Duration,
  pattern: Pattern,
) {
  side = Side.all[rng.below(2)]
  edit stream = if side is :producer { rig.producer } else { rig.consumer }
  stream.lateness = lateness
  stream.pattern = pattern

  run = from(edit rng, max(least_run, 3 * rig.producer.block * 1ms), most: 10)
  longest_run = from(edit rng, run, most: 2)
  response = rig.matcher.settings.response_time else panic("it was drawn")

  // Pauses begin in the first run, or when there may already be an estimate.
  start = rng.between(1, if rng.chance(0.8) { run.ms() } else { response.ms() }) * 1ms
  before = rig.run(start).drift_error
  if side is :producer { rig.pause_producer(pause) } else { rig.pause_consumer(pause) }
  during = rig.run_with_pauses(max(3 * response, 1m), side, pause, () => {
    pause + rng.between(run.micros(), longest_run.micros()) * 1us
  })

  // The shortest pauses would come to twice the jitter in each run. Lateness alone can be half
  // that.
  jitter = rig.matcher.settings.jitter.float_seconds()
  allowed = 1.5 * jitter / min(run, response / 5).float_seconds()
  expect max(before, during) < 1e6 * allowed
}

test "pauses aren't drift if they're longer than scattered lateness by the jitter" (seed: u32) {
  var rng = random.new(seed)
  var rig = any_rig(edit rng)
  jitter = rig.matcher.settings.jitter
  pause = from(edit rng, 2 * jitter, most: 8)
  lateness = up_to(edit rng, pause - jitter)
  least_run = if rig.matcher.settings.response_time is some(time) and time >= 1m { 2s } else { 3s }
  expect_no_false_drift(edit rng, edit rig, pause, least_run, lateness, pattern: :scattered)
}

test "pauses aren't drift if reports are within a quarter of the jitter, in any pattern" (
  seed: u32,
) {
  var rng = random.new(seed)
  var rig = any_rig(edit rng)
  jitter = rig.matcher.settings.jitter
  pause = from(edit rng, 2 * jitter, most: 8)
  lateness = up_to(edit rng, jitter / 4)
  pattern: Pattern = match rng.below(3) {
    0 => :scattered
    1 => :all_or_nothing(rng.float())
    else => :creeping((2.0 * rng.float() - 1.0).powi(3))
  }

  expect_no_false_drift(edit rng, edit rig, pause, least_run: 3s, lateness, pattern)
}

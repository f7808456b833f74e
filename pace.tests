import random

const audio = Settings { rate: 48_000.0, target: 2400, capacity: 4800 }

// Returns the ppm that's measured for 10 ms blocks. Each is reported `delay` after it's due.
fn measure(ppm: F64, blocks: Int, delay: fn(Int) -> Duration, settings: Settings = audio) -> F64? {
  var pace = Pace(), at = 0s
  for block in 0..blocks {
    due = (F64(block) * 10_000.0 / (1.0 + ppm / 1e6)).round().to_int() else panic("it's small")
    at = max(at, due * 1us + delay(block))
    pace.record(settings, at, 480)
  }

  pace.slowness.map(slowness => (1.0 / slowness - 1.0) * 1e6)
}

fn is_within(measured: F64?, truth: F64, tolerance: F64) -> Bool {
  measured is some(ppm) and ppm.is_near(truth, tolerance)
}

test "a steady stream is measured within seconds, and not guessed before that" {
  ppm = each(-900.0, -3.0, 0.0, 120.0, 900.0)
  expect measure(ppm, 300, _ => 0s) is none
  expect is_within(measure(ppm, 700, _ => 0s), ppm, 0.5)
}

test "late reports hardly matter, as long as some are punctual" (seed: u8) {
  var rng = random.new(seed)
  expect is_within(measure(120.0, 7000, _ => rng.below(8000) * 1us), 120.0, 3.0)
}

test "a stall that the stream catches up from changes nothing" {
  stall = each(30ms, 700ms, 5s)
  expect is_within(measure(120.0, 2000, block => if block == 950 { stall } else { 0s }), 120.0, 0.1)
}

test "timestamps in whole milliseconds still show a small drift" {
  measured = measure(-50.0, 7000, block => (1ms - block * 1us / 2 % 1ms) % 1ms)
  expect is_within(measured, -50.0, 10.0)
}

type Block = Int where 0 <= it < 1500

test "a pause isn't drift, whenever it comes and however long it is" (start: Block) {
  ppm = each(-900.0, 0.0, 900.0)
  pause = each(2100us, 10ms, 1s, 1000h)
  measured = measure(ppm, 1500, block => if block >= start { pause } else { 0s })
  expect is_within(measured, ppm, 0.5)
}

// Block 301 is the first of its period, and the only one before the pause.
test "a late report at the start of a pause doesn't hide any of it" {
  late = each(1ms, 1900us, 2ms, 2100us, 3ms)
  measured = measure(0.0, 1200, block => {
    if block > 301 { 4ms } else if block == 301 { late } else { 0s }
  })

  expect is_within(measured, 0.0, 0.5)
}

test "pauses in every period give no estimate, and don't disturb an earlier one" {
  expect measure(120.0, 9000, block => block / 50 * 10ms) is none
  expect is_within(measure(120.0, 12_000, block => max(block - 2000, 0) / 50 * 10ms), 120.0, 0.5)
}

// The limit is 2 ms of jitter in each second, and 30 ms for the trim.
test "a stutter that's over the limit isn't drift when the response time is short" {
  settings = Settings { ..audio, max_trim: 30_000, response_time: 1s }
  expect measure(0.0, 3000, block => block / 10 * 4ms, settings) is none
}

test "a stream that comes in spurts of a few seconds is still measured" {
  expect is_within(measure(120.0, 6000, block => block / 370 * 1500ms), 120.0, 0.5)
}

test "precise timestamps let a much shorter pause be seen" {
  settings = Settings { ..audio, jitter: 10us }
  measured = measure(120.0, 2000, block => if block >= 950 { 21us } else { 0s }, settings)
  expect is_within(measured, 120.0, 0.1)
}

test "an old rate is forgotten" {
  measured = measure(0.0, 9000, block => max(block - 2000, 0) * 1us)
  expect is_within(measured, -100.0, 0.1)
}

// By default, the limit is 3000 ppm.
test "a stream is measured only if its rate is within the limit for a stutter" {
  direction = each(-1.0, 1.0)
  expect is_within(measure(direction * 2900.0, 2000, _ => 0s), direction * 2900.0, 0.5)
  expect measure(direction * each(3100.0, 50_000.0), 2000, _ => 0s) is none
}

test "the first estimate comes at about 0.7 of the response time" {
  seconds = each(2, 10, 100, 900)
  settings = Settings { ..audio, response_time: seconds * 1s }
  expect measure(120.0, 55 * seconds, _ => 0s, settings) is none
  expect measure(120.0, 75 * seconds, _ => 0s, settings) is not none
}

test "with blocks that outlast the response time, the first estimate comes at the seventh" {
  settings = Settings { ..audio, response_time: 5ms }
  expect measure(0.0, 6, _ => 0s, settings) is none
  expect measure(0.0, 7, _ => 0s, settings) == 0.0
}

// The clock slows by 200 ppm a minute. An estimate is of the last 64 s, so the newest spans miss
// it.
test "an estimate from exact timestamps keeps up with a changing rate, to within its window" {
  settings = Settings { ..audio, jitter: 200us }
  pause = each(0s, 10ms)
  measured =
    measure(0.0, 20_000, block => block * block * 1us / 6000 + block / 400 * pause, settings)
  expect measured is some(ppm) and -667.0 < ppm < -453.0
}

test "exact timestamps are measured when the jitter is barely more than their rounding" {
  settings = Settings { ..audio, jitter: 2us }
  ppm = each(-123.4, 77.0)
  expect is_within(measure(ppm, 700, _ => 0s, settings), ppm, 0.5)
}

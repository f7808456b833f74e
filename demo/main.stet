// A program that uses the package, with simulated clocks. It resamples sound from a microphone that
// runs fast, and repeats still frames from a camera that runs slow.
import math { tau }
import ratematch { Matcher, Settings }

// Fills `out` from the buffer by linear interpolation, or with silence while the buffer fills.
fn play(edit matcher: Matcher, now: Duration, edit buffer: List<F64>, edit out: [F64]) {
  conversion = matcher.convert(now, out.size, lookahead: 1) else {
    for edit sample in out { sample = 0.0 }
    return
  }

  for output in 0..out.size {
    (item, fraction) = conversion.position(output)
    out[output] = buffer[item] + (buffer[item + 1] - buffer[item]) * fraction
  }

  buffer.remove_range(0, conversion.taken)
}

fn sound() {
  Console.print("Sound: the microphone is 200 ppm fast, and is unplugged from 55 s to 75 s.")
  Console.print("  time   fill  drift ppm  ratio")
  var matcher = Matcher(Settings { rate: 48_000.0, target: 1440, capacity: 2880 })
  var buffer = List<F64>(), speaker = [0.0; 240]
  var next_write = 0s, next_read = 1ms, next_row = 10s
  tone = List.filled_by(480, n => (tau * F64(n) / 48.0).sin())
  while next_row <= 130s {
    if next_write <= next_read {
      is_unplugged = 55s <= next_write < 75s
      if not is_unplugged { buffer.extend(tone[..matcher.write(next_write, tone.size)]) }
      next_write += 9998us
    } else {
      play(edit matcher, next_read, edit buffer, edit speaker)
      next_read += 5ms
    }

    if next_read >= next_row {
      print_row(next_row, matcher)
      next_row += 10s
    }
  }
}

fn print_row(now: Duration, matcher: Matcher) {
  time = "{now}".pad_start(6)
  fill = matcher.smoothed_fill().to_fixed(0).pad_start(6)
  drift = (matcher.drift_ppm().map(ppm => ppm.to_fixed(1)) else "unknown").pad_start(10)
  Console.print("{time} {fill} {drift}  {F64(matcher.ratio).to_fixed(6)}")
}

data Frame { number: Int, is_still: Bool }

// Returns the frame to show, or none while the buffer fills.
fn next_frame(edit matcher: Matcher, now: Duration, edit buffer: List<Frame>) -> Frame? {
  schedule = try matcher.schedule(now, 1, (place, _) => buffer[place].is_still)
  frame = buffer[schedule.source(0)]
  buffer.remove_range(0, schedule.taken)
  frame
}

fn video() {
  Console.print("Video: the camera is 500 ppm slow, and every 100th frame is still.")
  var matcher = Matcher(Settings { rate: 25.0, target: 4, capacity: 8 })
  var buffer = List<Frame>(), shown: Frame? = none
  var number = 0, next_read = 1ms
  while next_read < 8m {
    next_write = number * 40_020us
    if next_write <= next_read {
      frame = Frame { number, is_still: number % 100 == 0 }
      if matcher.write(next_write, 1) == 1 { buffer.push(frame) }
      number += 1
    } else {
      if next_frame(edit matcher, next_read, edit buffer) is some(frame) {
        if shown == frame { Console.print("  frame {frame.number} is shown twice") }
        shown = frame
      }

      next_read += 40ms
    }
  }

  totals = matcher.ledger
  supply = "{totals.written} written + {totals.repeated} repeated"
  Console.print(
    "  {supply} = {totals.read} read + {totals.dropped} dropped + {totals.buffered} buffered"
  )
}

fn main() {
  sound()
  video()
}

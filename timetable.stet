// Works out when missing items would have come, from when the others did.
//
// The block after a gap can't say that by itself. If it's late, or longer than the others, a whole
// silence would seem late too. So this keeps a running average of when items come, which includes
// both their wait for the end of a block and the usual lateness.
//
// While reads deliver stand-ins for a silence, there's no block to go by, so it makes a guess.

import ./settings { Settings }

// The average is over about this many targets of the items that came.
const targets_remembered = 4.0

// When the items just before a block were due, in seconds.
pub data Due {
  // How long before the block the last of them was. It's negative if the block overtook them.
  age: F64,
  // The time from each to the next.
  spacing: F64,
}

// How many items past the newest a silent producer had made by the time of a read.
pub data Guess { at: Duration, items: F64, spacing: F64 }

pub type Timetable {
  last_block: Duration? = none,
  // The average item came this many seconds before that block, and this many positions before the
  // next item. They're kept apart, since the producer's rate may only be known later.
  age: F64 = 0.0,
  behind: F64 = 0.0,
  // How much of its usual weight the average has. A guess wears it down, and blocks restore it.
  weight: F64 = 1.0,
}

pub fn Timetable.new() -> Timetable { Timetable {} }

// Records a block that moves the newest position on by `advance`, and has the last `new` of those
// items. `slowness` is the producer's. If the block ends a silence, it's judged by the last `guess`
// instead.
pub inline fn Timetable.record(
  edit self,
  settings: Settings,
  slowness: F64,
  at: Duration,
  advance: Int,
  new: Int,
  guess: Guess? = none,
) -> Due {
  spacing = guess?.spacing else (slowness / settings.rate)

  // By this block alone, its middle item is due now.
  var behind = F64(new) / 2.0, wait = behind * spacing, past_wait = wait
  remembered = targets_remembered * F64(settings.target)
  if @last_block is some(last) {
    expected = @wait(spacing) + F64(advance) * spacing - (at - last).float_seconds()

    // A guess's error builds up, so the blocks after a long one soon take over the timetable.
    if guess is some(latest) {
      @weight *= (-(latest.at - last).float_seconds().abs() / settings.response_seconds()).exp()
    }

    // A block that's out by more than the buffer or its filter can absorb starts a new timetable.
    if (wait - expected).abs() <= min(settings.target_seconds(), settings.smoothing_seconds()) {
      // The missing items keep to the guess that they were steered by, however little it weighs.
      past_wait = expected + F64(new) / (F64(new) + remembered) * (wait - expected)
      share = F64(new) / (F64(new) + @weight * remembered)
      wait = expected + share * (wait - expected)

      // A silence keeps the length that it was guessed to have, whatever the rate turns out to be.
      passed = F64(if guess is none { advance } else { new })
      behind = share * behind + (1.0 - share) * (@behind + passed)
    }
  }

  weight = min(@weight + F64(new) / remembered, 1.0)
  self = Timetable { last_block: at, age: behind * spacing - wait, behind, weight }
  Due { age: F64(new) * spacing - past_wait, spacing }
}

// Guesses what a silent producer had made by the time of a read, if it went at `slowness` for all
// of the silence.
pub fn Timetable.guess(self, settings: Settings, slowness: F64, at: Duration) -> Guess? {
  last = try @last_block
  spacing = slowness / settings.rate
  Guess { at, items: ((at - last).float_seconds() - @wait(spacing)) / spacing, spacing }
}

// How many seconds after the last block the next item is due.
fn Timetable.wait(self, spacing: F64) -> F64 { @behind * spacing - @age }

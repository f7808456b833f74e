// Works out the average fill that limits slips, and how many of them it has room for.
//
// A debt can be out of date by the time that it's paid, as after an overflow. So no slip may carry
// the average fill past the target, where it would do more harm than good. The smoothed fill is
// slow to show such a change, so this also takes the sawtooth out of the fill as it is now.

import ./exact { Ratio }
import ./sawtooth { Sawtooth }
import ./settings { Settings }
import ./timetable { Guess }

// The least and the most that the fill may be averaging, by the ways that there are to tell.
pub data Average { least: Size, most: Size }

pub fn Average.new(one: F64, other: F64) -> Average {
  Average { least: whole_items(min(one, other)), most: whole_items(max(one, other)) }
}

// A fill that's short of missing items can be negative, and a guess can be past any capacity.
fn whole_items(fill: F64) -> Size { (fill + 0.5).to_int_clamped(0, 1 << 56) }

pub fn Average.room_for_drops(self, settings: Settings) -> Size { max(@least - settings.target, 0) }

pub fn Average.room_for_repeats(self, settings: Settings) -> Size {
  max(settings.target - @most, 0)
}

// What a read found. The average doesn't depend on how far the user has covered.
pub data Fill {
  buffered: Size,
  // The stand-ins that have been appended past the newest item.
  covered: Size,
  // The smoothed fill, with no slips counted as made.
  smoothed: F64,
  // What a silent producer has made since the newest item.
  guess: Guess?,
}

pub data Sawteeth { writes: Sawtooth = Sawtooth(), reads: Sawtooth = Sawtooth() }

// What the fill averages, to the nearest item, for a read of `count` that `reads` has recorded.
pub fn Sawteeth.average(
  self,
  settings: Settings,
  at: Duration,
  count: Size,
  ratio: Ratio,
  fill: Fill,
) -> Average {
  left = F64(fill.buffered - fill.covered - count) + @reads.lead(settings, at)

  // A guess has no sawtooth, and the smoothed fill holds while there is one.
  if fill.guess is some(guess) { return Average(left + guess.items, left + guess.items) }
  slow = fill.smoothed + F64(count) * (F64(ratio) - 1.0)
  quick = left - @writes.lead(settings, at)
  margin = @writes.unevenness + @reads.unevenness
  Average(slow, min(max(slow, quick - margin), quick + margin))
}

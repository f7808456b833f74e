// Fixed-point ratios and positions. Floats would round a little on every call, and these never do.

// Parts per million, to the nearest part per billion.
pub type Ppm = Decimal(3)

// With 15 places, one part per billion for one microsecond is exactly one unit. So even the
// slowest slew moves a ratio between two calls that are very close together.
pub type Exact = Decimal(15)
pub const units_per_item = 1_000_000_000_000_000

// Items taken from the buffer for each one that's delivered. Above 1, it drains the buffer. An item
// is repeated at most once, which is why it can't be under a half.
pub type Ratio = Exact where 0.5 <= it <= 1.5

// How far a position is past the start of an item.
pub type Phase = Exact where 0 <= it < 1

// Returns where `steps` steps of `ratio` lead from `phase`, as whole items and a fraction of one.
pub fn advance(phase: Phase, ratio: Ratio, steps: Size) -> (Int, Phase) {
  claim result.0 * units_per_item + result.1.units == phase.units + steps * ratio.units
  claim 0 <= result.0 <= 2 * steps

  total = i128(steps) * ratio.units + phase.units
  (Int(total / units_per_item), Exact.units(Int(total % units_per_item)))
}

// Moves a ratio as far toward its goal as `max_slew` per second allows.
pub fn approach(ratio: Ratio, goal: Ratio, max_slew: Ppm, elapsed: Duration) -> Ratio {
  require max_slew >= 0, elapsed >= 0s

  claim min(ratio, goal) <= result <= max(ratio, goal)
  claim (result.units - ratio.units).abs()
    == min((goal.units - ratio.units).abs(), max_slew.units * elapsed.micros())

  allowed = i128(max_slew.units) * elapsed.micros()
  Exact.units(ratio.units + Int(i128(goal.units - ratio.units).clamp(-allowed, allowed)))
}

// Tells a resampler where its outputs lie among the buffered items.

import ./exact { Phase, Ratio, advance, units_per_item }

// Output k lies `phase + k * ratio` items past the front of the buffer.
pub type Conversion {
  pub readonly outputs: Size,
  pub readonly phase: Phase,
  pub readonly ratio: Ratio,
  // How many items to remove from the front of the buffer, once the outputs are made.
  pub readonly taken: Size,
}

// Returns the item at or before an output, counted from the front of the buffer, and how far the
// output is from there to the next item.
pub fn Conversion.position(self, output: Size) -> (Int, F64) {
  require output < @outputs

  spec units = @phase.units + output * @ratio.units
  claim result.0 == units / units_per_item
  claim 0.0 <= result.1 < 1.0
  claim (result.1 - F64(units % units_per_item) / 1e15).abs() <= 1e-15

  (item, fraction) = advance(@phase, @ratio, output)
  (item, F64(fraction))
}

internal fn empty(phase: Phase, ratio: Ratio) -> Conversion {
  Conversion { outputs: 0, phase, ratio, taken: 0 }
}

// Returns a conversion and the phase that it leaves, or none if too few items are buffered.
internal fn plan(
  phase: Phase,
  ratio: Ratio,
  outputs: Size,
  lookahead: Size,
  buffered: Size,
) -> (Conversion, Phase)? {
  proved require outputs > 0

  (taken, next_phase) = advance(phase, ratio, outputs)
  if taken > buffered { return none }
  if advance(phase, ratio, outputs - 1).0 + lookahead >= buffered { return none }
  (Conversion { outputs, phase, ratio, taken }, next_phase)
}

// Chooses where to drop or repeat items that can't be interpolated.

pub type Slip = drop | repeat

// One read of whole items. It has drops or repeats, but never both. A place is an item's position,
// counted from the front of the buffer.
pub type Schedule {
  pub readonly outputs: Size,
  // The places to skip, in order.
  pub readonly drops: List<Size> = [],
  // The places to deliver twice, in order. If the last is at `taken`, there was room for just one
  // delivery, and the item stays in the buffer for the next read to make the other.
  pub readonly repeats: List<Size> = [],
  // How many items to remove from the front of the buffer, once the outputs are delivered.
  pub readonly taken: Size,
}
  claim @taken + @repeats.size == @outputs + @drops.size
  claim @drops.is_empty() or @repeats.is_empty()

// Returns the place of the item to deliver as an output.
pub fn Schedule.source(self, output: Size) -> Int {
  require output < @outputs

  skipped = @drops.size.partition_point(nth => @drops[nth] - nth <= output)
  doubled = @repeats.size.partition_point(nth => @repeats[nth] + nth < output)
  output + skipped - doubled
}

// Drops the earliest harmless items from `first` on, until there are `most` or the read is full.
internal fn with_drops(
  outputs: Size,
  first: Size,
  most: Size,
  is_harmless: pure fn(Size, Slip) -> Bool,
) -> Schedule {
  require outputs + most <= 1 << 56

  claim result.outputs == outputs and result.drops.size <= most and result.repeats.is_empty()
  claim every place in result.drops { first <= place < result.taken and is_harmless(place, :drop) }

  var drops = List<Size>()
  for place in first..outputs + most {
    if drops.size == most or place - drops.size >= outputs { break }
    if is_harmless(place, :drop) { drops.push(place) }
  }

  Schedule { outputs, taken: outputs + drops.size, drops }
}

// Repeats the earliest harmless items from `first` on, until there are `most` or the read is full.
internal fn with_repeats(
  outputs: Size,
  first: Size,
  most: Size,
  is_harmless: pure fn(Size, Slip) -> Bool,
) -> Schedule {
  claim result.outputs == outputs and result.repeats.size <= most and result.drops.is_empty()
  claim every place in result.repeats { first <= place < outputs and is_harmless(place, :repeat) }

  var repeats = List<Size>()
  for place in first..outputs {
    if repeats.size == most or place + repeats.size >= outputs { break }
    if is_harmless(place, :repeat) { repeats.push(place) }
  }

  Schedule { outputs, taken: outputs - repeats.size, repeats }
}

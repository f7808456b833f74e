// Chooses where to drop or repeat items that can't be interpolated.

part proofs/slips

pub type Slip = drop | repeat

// One read of whole items. It has drops or repeats, but never both. A place is an item's position,
// counted from the front of the buffer.
pub type Schedule {
  pub readonly outputs: Size,
  // The places to skip, in order.
  pub readonly drops: List<Size> = [],
  // The places to deliver twice, in order. If the last is at `taken`, there was room for just one
  // delivery, and the item stays in the buffer for the next read to make the other.
  pub readonly repeats: List<Size> = [],
  // How many items to remove from the front of the buffer, once the outputs are delivered.
  pub readonly taken: Size,
}
  claim @taken + @repeats.size == @outputs + @drops.size
  claim @drops.is_empty() or @repeats.is_empty()
  claim is_increasing(@drops) and is_increasing(@repeats)

  // Each slip comes before the read is full.
  claim every nth, place in @drops { place - nth < @outputs }
  claim every nth, place in @repeats { place + nth < @outputs }

// Returns the place of the item to deliver as an output.
pub fn Schedule.source(self, output: Size) -> Int {
  require output < @outputs

  claim @walk(@taken + 1).get(output) == result
  claim 0 <= result < max(@outputs, @taken)

  skipped = @drops.size.partition_point(nth => @drops[nth] - nth <= output)
  doubled = @repeats.size.partition_point(nth => @repeats[nth] + nth < output)
  proof finds_place(self, output, skipped, doubled)
  output + skipped - doubled
}

internal fn empty() -> Schedule { Schedule { outputs: 0, taken: 0 } }

// Drops the earliest harmless items from `first` on, until there are `most` or the read is full.
internal fn with_drops(
  outputs: Size,
  first: Size,
  most: Size,
  is_harmless: pure fn(Size, Slip) -> Bool,
) -> Schedule {
  require outputs + most <= 1 << 56

  claim result.outputs == outputs and result.drops.size <= most and result.repeats.is_empty()
  claim every place in result.drops { first <= place < result.taken and is_harmless(place, :drop) }
  claim every place in first..result.taken {
    is_chosen_in_turn(place, result.drops, most) or not is_harmless(place, :drop)
  }

  var drops = List<Size>()
  for place in first..outputs + most {
    if drops.size == most or place - drops.size >= outputs { break }
    if is_harmless(place, :drop) { drops.push(place) }
  }

  Schedule { outputs, taken: outputs + drops.size, drops }
}

// Repeats the earliest harmless items from `first` on, until there are `most` or the read is full.
internal fn with_repeats(
  outputs: Size,
  first: Size,
  most: Size,
  is_harmless: pure fn(Size, Slip) -> Bool,
) -> Schedule {
  claim result.outputs == outputs and result.repeats.size <= most and result.drops.is_empty()
  claim every place in result.repeats { first <= place < outputs and is_harmless(place, :repeat) }
  claim every place in first..result.taken {
    is_chosen_in_turn(place, result.repeats, most) or not is_harmless(place, :repeat)
  }

  var repeats = List<Size>()
  for place in first..outputs {
    if repeats.size == most or place + repeats.size >= outputs { break }
    if is_harmless(place, :repeat) { repeats.push(place) }
  }

  Schedule { outputs, taken: outputs - repeats.size, repeats }
}

// The claims above use these definitions, which are never compiled.

// What a walk through the first `places` items delivers, if it skips the drops and doubles the
// repeats.
pub spec fn Schedule.walk(self, places: Int) -> [Int] {
  if places <= 0 { return [] }
  place = places - 1
  if has_place(@drops, place) { return @walk(place) }
  if has_place(@repeats, place) { return @walk(place) + [place, place] }
  @walk(place) + [place]
}

pub spec fn has_place(places: [Size], place: Int) -> Bool { places.any(each => each == place) }

// A harmless place is passed over only if `most` earlier ones have been chosen.
pub spec fn is_chosen_in_turn(place: Int, chosen: [Size], most: Int) -> Bool {
  has_place(chosen, place) or (chosen.size == most and every each in chosen { each < place })
}

spec fn is_increasing(places: [Size]) -> Bool {
  every later in 0..places.size {
    every earlier in 0..later { places[earlier] < places[later] }
  }
}

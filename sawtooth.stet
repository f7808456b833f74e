// Says where one stream is in the sawtooth that its blocks make.
//
// The smoothed fill takes seconds to show a pause or an overflow. This needs just the last two
// blocks, though it's only exact if they're even and punctual.

import ./settings { Settings }

// Reports are a burst, which makes one tooth, if they come within this share of its time.
const share_for_burst = 1.0 / 32.0

// With this many, one pause or stall doesn't make a stream seem uneven.
const teeth_remembered = 256.0

pub type Sawtooth {
  start: Duration = 0s,
  items: F64 = 0.0,
  previous_items: F64 = 0.0,
  // About how many items `lead` may be off by, from how teeth differ in size and in timing.
  pub readonly unevenness: F64 = 0.0,
}

pub fn Sawtooth.new() -> Sawtooth { Sawtooth {} }

pub fn Sawtooth.record(edit self, settings: Settings, at: Duration, count: Size) {
  due = @items_due(settings, at)
  if due >= share_for_burst * @items {
    off = max((@items - @previous_items).abs(), min((due - @items).abs(), F64(settings.target)))
    unevenness = @unevenness + (off - @unevenness) / teeth_remembered
    self = Sawtooth { start: at, previous_items: @items, unevenness }
  }

  @items += F64(count)
}

// How many more items the stream has transferred than a smooth one with the same average would
// have. It falls from half a block to minus that, and stays there if the next block is overdue.
pub fn Sawtooth.lead(self, settings: Settings, at: Duration) -> F64 {
  // A burst may not have ended yet.
  height = max(@items, @previous_items)
  max(@items - @items_due(settings, at), 0.0) - height / 2.0
}

// How many items a smooth stream would have transferred since this tooth began.
fn Sawtooth.items_due(self, settings: Settings, at: Duration) -> F64 {
  max((at - @start).float_seconds() * settings.rate, 0.0)
}
